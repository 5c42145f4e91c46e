// The requests that the scenes share, and how they read the replies.
import json { Json }
import tasks
import server/scenarios { Reply, TestClient, anonymous, as_user }

pub fn log_in(name: Str) -> TestClient {
  as_user(name)
    .with_login(anonymous().post("/login", "name={name}&password={name}+password", :form))
}

pub fn try_login(name: Str, password: Str) -> Reply {
  anonymous().post("/login", json.object().put("name", name).put("password", password).finish())
}

// Returns a new presenter's client and id.
pub fn add_presenter(director: TestClient, name: Str) -> (TestClient, Text) {
  login = json.object().put("name", name).put("password", "{name} password").finish()
  id = director.post("/presenters", login).text_at("id")
  (log_in(name), id)
}

pub fn id_of(client: TestClient, name: Str) -> Text {
  listed = client.get("/presenters")
  place = texts_in(listed, "presenters", "name").find(name) else panic("nobody has that name")
  listed.text_at("presenters.{place}.id")
}

pub fn role_change(by: TestClient, is_director: Bool) -> Text {
  json.object().put("is_director", is_director).put("password", "{by.name} password").finish()
}

pub fn set_role(by: TestClient, id: Str, is_director: Bool) -> Reply {
  by.put("/presenters/{id}/role", role_change(by, is_director))
}

pub fn reset_password(by: TestClient, id: Str, password: Str) -> Reply {
  by.put("/presenters/{id}/password", json.object().put("new_password", password).finish())
}

pub data Album is Json { title: Text, artist: Text }

// With no `album` or `tags`, that field is left out.
pub fn track(
  id: Str,
  artists: [Str],
  seconds: Int = 200,
  explicit: Bool = false,
  album: Album? = none,
  tags: [Str]? = none,
) -> Text {
  var fields = json.object().put("id", id).put("title", "Song {id}").put("artists", artists)
  if album is some(its) { fields = fields.put("album", its) }
  fields = fields.put("seconds", seconds).put("explicit", explicit)
  if tags is some(names) { fields = fields.put("tags", names) }
  fields.finish()
}

pub fn add_tracks(client: TestClient, tracks: [Text]) -> Reply {
  client.post("/tracks", "\{\"tracks\":[{tracks.join(",")}]}")
}

// The ids on a page of the catalog, as in "j1 j2".
pub fn browse(client: TestClient, query: Str) -> Text {
  texts_in(client.get("/tracks?{query}"), "tracks", "id").join(" ")
}

// The rules as a client sends them. These aren't the server's types, so that a change to those
// can't change what the scenes send. By default, an artist may be played once an hour.
pub data Rules {
  time_zone: Text = "UTC",
  limits: List<Limit> = [Limit { per: "artist", max_plays: 1, minutes: 60 }],
  explicit_hours: List<Hours> = [Hours { from: "17:00", until: "18:05" }],
  min_local_percent: Int = 0,
}

pub data Limit { per: Text, max_plays: Int, minutes: Int, in_a_row: Bool? = none }

pub data Hours { from: Text, until: Text }

pub Rules is Json

pub fn set_rules(client: TestClient, rules: Rules) -> Reply {
  client.put("/rules", json.encode(rules))
}

// The times are on 2 March, and in Chicago unless there's another `offset` from UTC.
pub fn show(
  presenter_id: Str,
  starts_at: Str,
  news_at: Str,
  offset: Str = "-06:00",
  name: Str = "Drive",
) -> Text {
  json.object()
    .put("name", name)
    .put("presenter_id", presenter_id)
    .put("starts_at", "2027-03-02T{starts_at}{offset}")
    .put("news_at", "2027-03-02T{news_at}{offset}")
    .finish()
}

// Returns the new show's path.
pub fn book(director: TestClient, booking: Str) -> Text {
  "/shows/{director.post("/shows", booking).text_at("id")}"
}

// Books one of the director's own shows, on 2 March in UTC.
pub fn book_utc(director: TestClient, starts_at: Str, news_at: Str) -> Text {
  book(director, show(id_of(director, director.name), starts_at, news_at, offset: "Z"))
}

// Each word of `order` is a track's id, or a number of seconds of talk.
pub fn submit(client: TestClient, show_path: Str, order: Str) -> Reply {
  items = order.words().map(word => match word.to_int() {
    some(seconds) => json.object().put("talk", seconds).finish()
    none => json.object().put("track", word).finish()
  })

  client.put("{show_path}/order", "\{\"items\":[{items.join(",")}]}")
}

pub const jazz_crate = `{"name":"Jazz","tags":["jazz"]}`

pub fn crate_listing(ids: [Str]) -> Text {
  json.object().put("name", "Picks").put("tracks", ids).finish()
}

pub fn add_crate(client: TestClient, crate: Str) -> Text {
  client.post("/crates", crate).text_at("id")
}

// Sends two requests at once. The test is run again for many orders of the server's tasks.
pub fn at_once(first: concurrent fn() -> Reply, second: concurrent fn() -> Reply) -> List<Reply> {
  simulate(only: [], () => tasks.map_index(2, i => if i == 0 { first() } else { second() }))
}

// `slow` is given a copy of `client` that's slow to send a body, and `meanwhile` is answered while
// that's under way.
pub fn during_slow_body(
  client: TestClient,
  slow: concurrent fn(TestClient) -> Reply,
  meanwhile: concurrent fn() -> Reply,
) -> List<Reply> {
  tasks.map_index(2, i => {
    if i == 0 { return slow(client.with_slow_body(800ms)) }
    scenarios.wait(100ms)
    meanwhile()
  })
}

pub fn statuses_of(replies: [Reply]) -> List<Int> { replies.map(reply => reply.status()) }

// One field of each item of a list in the reply.
pub fn texts_in(reply: Reply, list: Str, field: Str) -> List<Text> {
  List.filled_by(reply.int_at("{list}.size"), i => reply.text_at("{list}.{i}.{field}"))
}

// The field that a 400 is about.
pub fn refused_field(reply: Reply) -> Text {
  expect reply.status() == 400
  reply.text_at("field")
}

// Lists a report's violations, as in "past_news at 3".
pub fn violations_in(report: Reply) -> List<Text> {
  json.parse(report.body).at("violations").items().map(violation => {
    rule = violation.at("rule").text()
    if violation.at("position").opt_int() is some(position) { "{rule} at {position}" } else { rule }
  })
}

// Lists the sets in a reply, as in "k1 m1, 20 left".
pub fn sets_in(reply: Reply) -> List<Text> {
  List.filled_by(reply.int_at("sets.size"), i => {
    "{texts_in(reply, "sets.{i}.tracks", "id").join(" ")}, {reply.int_at("sets.{i}.seconds_left")} left"
  })
}

// The ids of the tracks that are offered in place of the show's first.
pub fn first_replacements(client: TestClient, show_path: Str, query: Str = "") -> List<Text> {
  texts_in(client.get("{show_path}/order/1/replacements?{query}"), "replacements", "track.id")
}
