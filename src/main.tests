// A scene runs the real server on a simulated network, disk and clock. Those here try every route,
// and src/scenes has the rest, by subject.
import json
import server/access_test { Customer }
import server/request_search
import server/scenarios { power_loss, start }
import ./scenes/requests {
  Limit, Rules, add_crate, add_presenter, add_tracks, book, crate_listing, during_slow_body, id_of,
  jazz_crate, log_in, reset_password, role_change, set_role, set_rules, show, submit, track,
}
import ./scenes/setups { Evening, hourly_rules, set_up_evening, station_rules }

with scenarios

pub fn with_server(scenario: fn()) {
  scenarios.run(main, settings: ["DIRECTOR_NAME=dee", "DIRECTOR_PASSWORD=dee password"], scenario)
}

// Serves the real routes and some more, through which a scene can save what those wouldn't. The
// caller opens the store.
pub fn serve_with(add_more_routes: fn(edit http.Router<Text>)) {
  accounts.add_director_from_env()
  http.serve(
    "127.0.0.1",
    8090,
    http.Config { staff_role: director_role },
    sign_in,
    http.coded_errors,
    router => {
      add_routes(edit router)
      add_more_routes(edit router)
    },
    store: database.upkeep(),
  )
}

// A method, a path and a body.
type Write = (Text, Text, Text)

// An empty body can't be sent slowly, so a route that needs none gets this.
const no_fields = "\{}"

// Returns one of each kind of write, for Dee to send. Each would succeed by itself, or after those
// before it. Ann is made a director, so that she can demote Dee.
fn set_up_every_write(evening: Evening) -> List<Write> {
  Evening { dee, bo, anns, bos, .. } = evening
  (ann_id, bo_id, eve_id) = (id_of(dee, "ann"), id_of(dee, "bo"), add_presenter(dee, "eve").1)
  expect set_role(dee, ann_id, true).status() == 200
  expect dee.put("/withdrawn-tracks/moth", "").status() == 204
  crate = "/crates/{add_crate(bo, jazz_crate)}"

  [
    ("PUT", "/rules", json.encode(hourly_rules)),
    ("POST", "/tracks", "\{\"tracks\":[{track("new", ["Elm"])},{track("moth", ["Oak"])}]}"),
    ("DELETE", "/tracks/rude", no_fields),
    ("PUT", "/withdrawn-tracks/duet", no_fields),
    ("DELETE", "/withdrawn-tracks/moth", no_fields),
    ("PUT", "/local-artists/Kite", no_fields),
    ("DELETE", "/local-artists/Harbor", no_fields),
    ("POST", "/shows", show(ann_id, "12:00:00", "13:00:00")),
    ("PUT", anns, show(ann_id, "20:00:00", "21:30:00")),
    ("PUT", "{anns}/order", `{"items":[{"track":"moth"},{"talk":5}]}`),
    ("DELETE", bos, no_fields),
    ("POST", "/crates", jazz_crate),
    ("PUT", crate, `{"name":"Late"}`),
    ("DELETE", crate, no_fields),
    ("POST", "/presenters", `{"name":"cy","password":"cy password"}`),
    ("PUT", "/presenters/{bo_id}/password", `{"new_password":"a fresh password"}`),
    ("DELETE", "/presenters/{bo_id}", no_fields),
    ("PUT", "/presenters/{eve_id}/role", role_change(dee, true)),
    ("PUT", "/presenters/{ann_id}/role", role_change(dee, false)),
  ]
}

// All that those writes change. A new password shows in whether Bo is still logged in.
fn all_that_is_saved(evening: Evening) -> List<Text> {
  paths = [
    "/rules",
    "/tracks",
    "/withdrawn-tracks",
    "/local-artists",
    "/shows",
    "/presenters",
    "{evening.anns}/order",
    "/crates",
  ]
  paths.map(path => evening.ann.get(path).body) + ["{evening.bo.get("/rules").status()}"]
}

test "each kind of change outlasts a power loss just after its reply" {
  with_server(() => {
    evening = set_up_evening()
    for (method, path, body) in set_up_every_write(evening) {
      before = all_that_is_saved(evening)
      expect 200 <= evening.dee.call(method, path, body).status() < 300
      after = all_that_is_saved(evening)
      expect after != before

      power_loss()
      start([])
      expect all_that_is_saved(evening) == after
    }
  })
}

test "none of a director's writes that are under way is saved once they're demoted" {
  with_server(() => {
    evening = set_up_evening()
    Evening { dee, ann, .. } = evening
    (writes, dee_id) = (set_up_every_write(evening), id_of(dee, "dee"))
    before = all_that_is_saved(evening)
    for (method, path, body) in writes {
      answers = during_slow_body(
        dee,
        slow => slow.call(method, path, body),
        () => set_role(ann, dee_id, false),
      )

      // That code says that the write had begun as a director's.
      expect answers[0].status() == 403 and answers[0].text_at("error") == "right_ended"
      expect answers[1].status() == 200 and set_role(ann, dee_id, true).status() == 200
      expect all_that_is_saved(evening) == before
    }
  })
}

// A presenter with a show of their own. The next two tests find each route by themselves.
fn set_up_presenter(name: Str) -> Customer {
  dee = log_in("dee")
  (presenter, id) = add_presenter(dee, name)
  (spare, spare_id) = add_presenter(dee, "spare{name}")
  for is_director in [true, false] { expect set_role(dee, spare_id, is_director).status() == 200 }
  expect reset_password(dee, add_presenter(dee, "forgetful{name}").1, "a fresh password").status()
    == 204
  hour = 10 + dee.get("/shows").int_at("shows.size")
  tracks = [track("{name}1", [name]), track("{name}2", [name]), track("{name}3", ["Kite"])]
  expect add_tracks(dee, tracks).status() == 200
  by_album = Rules { ..station_rules, limits: [Limit { per: "album", max_plays: 2, minutes: 180 }] }
  expect set_rules(dee, by_album).status() == 200
  expect set_rules(dee, station_rules).status() == 200
  expect dee.put("/local-artists/{name}", "").status() == 204
  expect dee.put("/withdrawn-tracks/{name}3", "").status() == 204
  path = book(dee, show(id, "{hour}:00:00", "{hour}:10:00"))
  expect dee.put(path, show(id, "{hour}:00:00", "{hour}:12:00")).status() == 200
  expect submit(presenter, path, "{name}1 60").status() == 200
  expect presenter.get("{path}/order/1/replacements").status() == 200
  crate = "/crates/{add_crate(presenter, jazz_crate)}"
  expect presenter.put(crate, crate_listing(["{name}2", "{name}3"])).status() == 200
  Customer {
    people: [presenter],
    staff: [dee],
    refused: [
      (presenter, "POST PUT DELETE /* except /login /logout /password /shows/:id/order /crates/*"),
      (spare, "PUT /shows/:id/order"),
      (spare, "PUT DELETE /crates/:id"),
    ],
  }
}

// Everyone at the station may read everything, so this is about strangers and roles.
test "each route refuses those who may not use it" {
  set_time_limit(5m)
  access_test.run(with_server, set_up_presenter, [:shared("/*")])
}

// This fails if a generated request breaks a rule in state.stet, causes a panic or gets a 500.
test "no sequence of requests breaks a rule" (seed: request_search.Seed) {
  set_time_limit(120s)
  request_search.run(with_server, seed, set_up_presenter)
}
