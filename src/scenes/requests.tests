// The requests that the scenes share, and how they read the replies.
import json
import server/scenarios { Reply, TestClient, anonymous, as_user }

pub fn log_in(name: Str) -> TestClient {
  as_user(name)
    .with_login(anonymous().post("/login", "name={name}&password={name}+password", :form))
}

pub fn try_login(name: Str, password: Str) -> Reply {
  anonymous().post("/login", json.object().put("name", name).put("password", password).finish())
}

// Returns a new presenter's client and id.
pub fn add_presenter(director: TestClient, name: Str) -> (TestClient, Text) {
  login = json.object().put("name", name).put("password", "{name} password").finish()
  id = director.post("/presenters", login).text_at("id")
  (log_in(name), id)
}

pub fn id_of(client: TestClient, name: Str) -> Text {
  listed = client.get("/presenters")
  place = ids_in(listed, "presenters", "name").find(name) else panic("nobody has that name")
  listed.text_at("presenters.{place}.id")
}

pub fn role_change(by: TestClient, is_director: Bool) -> Text {
  json.object().put("is_director", is_director).put("password", "{by.name} password").finish()
}

pub fn set_role(by: TestClient, id: Str, is_director: Bool) -> Reply {
  by.put("/presenters/{id}/role", role_change(by, is_director))
}

pub fn reset_password(by: TestClient, id: Str, password: Str) -> Reply {
  by.put("/presenters/{id}/password", json.object().put("new_password", password).finish())
}

pub fn track(id: Str, artists: [Str], seconds: Int = 200, explicit: Bool = false) -> Text {
  json.object()
    .put("id", id)
    .put("title", "Song {id}")
    .put("artists", artists)
    .put("seconds", seconds)
    .put("explicit", explicit)
    .finish()
}

pub fn tagged(id: Str, artists: [Str], seconds: Int, tags: [Str]) -> Text {
  "{track(id, artists, seconds).trim_suffix("}")},\"tags\":{json.encode(tags)}}"
}

pub fn add_tracks(client: TestClient, tracks: [Text]) -> Reply {
  client.post("/tracks", "\{\"tracks\":[{tracks.join(",")}]}")
}

// The ids on a page of the catalog, as in "j1 j2".
pub fn browse(client: TestClient, query: Str) -> Text {
  ids_in(client.get("/tracks?{query}"), "tracks", "id").join(" ")
}

// Two tracks by an artist in three hours, explicit lyrics by night, and a quarter local.
pub const station_rules = `{"time_zone":"America/Chicago",`
  + `"limits":[{"per":"artist","max_plays":2,"minutes":180,"in_a_row":false}],`
  + `"explicit_hours":[{"from":"22:00","until":"06:00"}],"min_local_percent":25}`

pub const hourly_rules = `{"time_zone":"America/Chicago",`
  + `"limits":[{"per":"artist","max_plays":1,"minutes":60}],`
  + `"explicit_hours":[],"min_local_percent":0}`

// The same rules in UTC, with explicit hours.
pub fn utc_rules(from: Str = "17:00", until: Str = "18:05") -> Text {
  hours = json.object().put("from", from).put("until", until).finish()
  hourly_rules.replace("America/Chicago", "UTC").replace("[]", "[{hours}]")
}

// The times are on 2 March in Chicago.
pub fn show(presenter_id: Str, starts_at: Str, news_at: Str) -> Text {
  json.object()
    .put("name", "The {starts_at} show")
    .put("presenter_id", presenter_id)
    .put("starts_at", "2027-03-02T{starts_at}-06:00")
    .put("news_at", "2027-03-02T{news_at}-06:00")
    .finish()
}

// Books one of the director's own shows, on 2 March in UTC, and returns its path.
pub fn book_utc(director: TestClient, starts_at: Str, news_at: Str) -> Text {
  booking = show(id_of(director, director.name), starts_at, news_at).replace("-06:00", "Z")
  "/shows/{director.post("/shows", booking).text_at("id")}"
}

// Each word of `order` is a track's id, or a number of seconds of talk.
pub fn submit(client: TestClient, show_path: Str, order: Str) -> Reply {
  items = order.words().map(word => match word.to_int() {
    some(seconds) => json.object().put("talk", seconds).finish()
    none => json.object().put("track", word).finish()
  })

  client.put("{show_path}/order", "\{\"items\":[{items.join(",")}]}")
}

pub const jazz_crate = `{"name":"Jazz","tags":["jazz"]}`

pub fn crate_listing(ids: [Str]) -> Text {
  json.object().put("name", "Picks").put("tracks", ids).finish()
}

pub fn add_crate(client: TestClient, crate: Str) -> Text {
  client.post("/crates", crate).text_at("id")
}

pub fn ids_in(reply: Reply, list: Str, id_path: Str) -> List<Text> {
  List.filled_by(reply.int_at("{list}.size"), i => reply.text_at("{list}.{i}.{id_path}"))
}

// Lists a report's violations, as in "past_news at 3".
pub fn violations_in(report: Reply) -> List<Text> {
  json.parse(report.body).at("violations").items().map(violation => {
    rule = violation.at("rule").text()
    if violation.at("position").opt_int() is some(position) { "{rule} at {position}" } else { rule }
  })
}

// Lists the sets in a reply, as in "k1 m1, 20 left".
pub fn sets_in(reply: Reply) -> List<Text> {
  List.filled_by(reply.int_at("sets.size"), i => {
    "{ids_in(reply, "sets.{i}.tracks", "id").join(" ")}, {reply.int_at("sets.{i}.seconds_left")} left"
  })
}

pub fn first_replacements(client: TestClient, show_path: Str) -> List<Text> {
  ids_in(client.get("{show_path}/order/1/replacements"), "replacements", "track.id")
}

pub fn first_two_replacements(client: TestClient, show_path: Str, query: Str) -> List<Text> {
  ids_in(client.get("{show_path}/order/1/replacements?limit=2&{query}"), "replacements", "track.id")
}
