// Stores the random stations of stations.tests, and compares what the routes send with the model.
import json
import server/scenarios { TestClient }
import ../catalog { listing_of }
import ../main { with_server }
import ../model
import ../replies
import ../state { Order, State }
import ../stations
import ./requests { add_crate, add_tracks, texts_in, log_in }

with scenarios

type Few = Int where 1 <= it <= 3

// Stores a station through the routes. Returns it with the ids that the server gave its shows, and
// those ids in the order of the schedule.
fn store_station(director: TestClient, station: State) -> (State, List<Text>) {
  expect director.put("/rules", json.encode(station.policy else panic("no rules"))).status() == 200
  tracks = station.tracks.all().to_list().map(((id, facts)) => json.encode(listing_of(id, facts)))
  expect add_tracks(director, tracks).status() == 200
  for name in station.local_artists.all().values() {
    expect director.put("/local-artists/{name}", "").status() == 204
  }

  for id in station.withdrawn_tracks.all().keys() {
    expect director.put("/withdrawn-tracks/{id}", "").status() == 204
  }

  presenter_id = director.get("/presenters").text_at("presenters.0.id")
  var stored = copy station, ids = List<Text>()
  for (name, booked) in station.shows.all().to_list() {
    booking = json.object()
      .put("name", name)
      .put("presenter_id", presenter_id)
      .put("starts_at", Moment.from_seconds(booked.slot.start))
      .put("news_at", Moment.from_seconds(booked.slot.news))
    id = director.post("/shows", booking.finish()).text_at("id")
    entries = model.entries_of(station, name)
    expect director.put("/shows/{id}/order", json.object().put("items", entries).finish()).status()
      == 200

    stored.shows.remove(name)
    stored.orders.remove(name)
    stored.shows.put(id, booked)
    stored.orders.put(id, Order { entries })
    ids.push(id)
  }

  (stored, ids)
}

// Returns the replies' bodies.
fn check_suggestions(
  client: TestClient,
  state: State,
  id: Str,
  limit: Few,
  max_tracks: Few,
  query: Str = "",
) -> List<Text> {
  var bodies = List<Text>()
  for index, entry in model.entries_of(state, id) {
    if entry is :talk(_) { continue }
    reply = client.get("/shows/{id}/order/{index + 1}/replacements?limit={limit}{query}")
    replies.check_replacements(state, id, index + 1, limit, reply.body)
    bodies.push(reply.body)
  }

  fills_path = "/shows/{id}/fills?max_tracks={max_tracks}{query}"
  for position in 1..=model.entries_of(state, id).size + 1 {
    sets = client.get("{fills_path}&before={position}")
    replies.check_fills(state, id, position, max_tracks, sets.body)
    bodies.push(sets.body)
  }

  expect bodies.last() == client.get(fills_path).body
  bodies
}

test "every show's report and suggestions are sent as the model says" (
  seed: u64,
  limit: Few,
  max_tracks: Few,
) {
  set_time_limit(120s)
  with_server(() => {
    dee = log_in("dee")
    (state, ids) = store_station(dee, stations.some_station(seed))
    for id in ids {
      replies.check_report(state, id, dee.get("/shows/{id}/order").body)
      _ = check_suggestions(dee, state, id, limit, max_tracks)
    }
  })
}

type Room = Int where 0 <= it <= 2

test "the sets for an order that's nearly full are the best that it has room for" (
  seed: u64,
  room: Room,
) {
  set_time_limit(120s)
  with_server(() => {
    dee = log_in("dee")
    (state, ids) =
      store_station(dee, stations.with_long_order(stations.some_station(seed), 500 - room))
    replies.check_fills(state, ids[0], 501 - room, room, dee.get("/shows/{ids[0]}/fills").body)
    replies.check_fills(state, ids[0], 9, room, dee.get("/shows/{ids[0]}/fills?before=9").body)
  })
}

test "suggestions from a crate are just what they'd be with the other tracks withdrawn" (
  seed: u64,
  crate_seed: u64,
  limit: Few,
  max_tracks: Few,
) {
  set_time_limit(120s)
  with_server(() => {
    (dee, crate) = (log_in("dee"), stations.some_crate(crate_seed))
    (state, ids) = store_station(dee, stations.some_station(seed))
    query = "&crate={add_crate(dee, json.encode(crate))}"
    narrowed = model.with_the_rest_withdrawn(state, crate)
    from_crate = ids.map(id => check_suggestions(dee, narrowed, id, limit, max_tracks, query))

    for id in narrowed.withdrawn_tracks.all().keys() {
      expect dee.put("/withdrawn-tracks/{id}", "").status() == 204
    }

    expect from_crate == ids.map(id => check_suggestions(dee, narrowed, id, limit, max_tracks))
  })
}

// The ids on every page. Only the last may be short, and only the first may be empty.
fn browse_all(client: TestClient, query: Str, limit: Few) -> List<Text> {
  var ids = List<Text>(), cursor = ""
  loop {
    reply = client.get("/tracks?{query}&limit={limit}&cursor={cursor}")
    page = texts_in(reply, "tracks", "id")
    expect page.size <= limit and (cursor.is_empty() or not page.is_empty())
    ids.extend(page)
    cursor = json.parse(reply.body).at("next").opt_text() else return ids
    expect page.size == limit
  }
}

test "the pages of a crate have just the tracks that the model says, by any artist and tag" (
  seed: u64,
  crate_seed: u64,
  limit: Few,
) {
  set_time_limit(120s)
  with_server(() => {
    (dee, crate) = (log_in("dee"), stations.some_crate(crate_seed))
    (state, _) = store_station(dee, stations.some_station(seed))
    crate_id = add_crate(dee, json.encode(crate))
    for (artist, tag) in [("", ""), ("ash", ""), ("", "Jazz"), ("ash", "Jazz"), ("oak", "oak")] {
      expected = state.tracks.all().to_list().filter(((id, facts)) => {
        crate.has(id, facts)
          and (artist.is_empty() or model.is_among(artist, facts.artists))
          and (tag.is_empty() or model.is_among(tag, facts.tags))
      })

      expect browse_all(dee, "crate={crate_id}&artist={artist}&tag={tag}", limit)
        == expected.map(((id, _)) => copy id)
    }
  })
}
