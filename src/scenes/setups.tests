// The stations that the scenes of several subjects start from.
import server/scenarios { TestClient }
import ./requests {
  Hours, Limit, Rules, add_crate, add_presenter, add_tracks, book, id_of, jazz_crate, log_in,
  set_rules, show, track,
}

pub fn set_up_station(rules: Rules, tracks: [Text]) -> TestClient {
  dee = log_in("dee")
  expect set_rules(dee, rules).status() == 200 and add_tracks(dee, tracks).status() == 200
  dee
}

// Two tracks by an artist in three hours, explicit lyrics by night, and a quarter local.
pub const station_rules = Rules {
  time_zone: "America/Chicago",
  limits: [Limit { per: "artist", max_plays: 2, minutes: 180, in_a_row: false }],
  explicit_hours: [Hours { from: "22:00", until: "06:00" }],
  min_local_percent: 25,
}

// Ann's show is from 21:00 to 21:30, and Bo's from 21:33 to 22:30.
pub data Evening { dee: TestClient, ann: TestClient, bo: TestClient, anns: Text, bos: Text }

pub fn set_up_evening() -> Evening {
  dee = log_in("dee")
  ((ann, ann_id), (bo, bo_id)) = (add_presenter(dee, "ann"), add_presenter(dee, "bo"))
  tracks = [
    track("kite1", ["Kite"]),
    track("kite2", ["Kite"], seconds: 210),
    track("duet", ["Moth", "kite"], seconds: 190),
    track("moth", ["Moth"], seconds: 240),
    track("rude", ["Wasp"], seconds: 195, explicit: true),
    track("home1", ["Home Team"], seconds: 180),
    track("home2", ["Home Team"], seconds: 300),
    track("harbor", ["Harbor"], seconds: 220),
  ]

  expect add_tracks(dee, tracks).status() == 200
  expect set_rules(dee, station_rules).status() == 200
  for name in ["Home%20Team", "Harbor"] {
    expect dee.put("/local-artists/{name}", "").status() == 204
  }

  anns = book(dee, show(ann_id, "21:00:00", "21:30:00"))
  bos = book(dee, show(bo_id, "21:33:00", "22:30:00"))
  Evening { dee, ann, bo, anns, bos }
}

pub const hourly_rules = Rules { time_zone: "America/Chicago", explicit_hours: [] }

// Dee's show A is from 18:00 to 18:10, and Bob's show B from 18:10 to 18:20. An artist may be
// played once an hour.
pub data TwoShows { dee: TestClient, bob: TestClient, a: Text, b: Text }

pub fn set_up_two_shows(tracks: [Text]) -> TwoShows {
  dee = log_in("dee")
  (bob, bob_id) = add_presenter(dee, "bob")
  expect add_tracks(dee, tracks).status() == 200
  expect set_rules(dee, hourly_rules).status() == 200
  a = book(dee, show(id_of(dee, "dee"), "18:00:00", "18:10:00"))
  b = book(dee, show(bob_id, "18:10:00", "18:20:00"))
  TwoShows { dee, bob, a, b }
}

pub fn small_catalog() -> List<Text> {
  [
    track("k1", ["Kite"]),
    track("k2", ["Kite"], seconds: 190),
    track("m1", ["Moth"], seconds: 180),
    track("w1", ["Wasp"], seconds: 150),
  ]
}

pub fn jazz_and_metal() -> List<Text> {
  [
    track("f1", ["Wren"], seconds: 180),
    track("j1", ["Reed"], tags: ["Jazz"]),
    track("j2", ["Horn"], seconds: 170, tags: ["jazz", "Be\u{2010}Bop"]),
    track("j3", ["Keys", "Anvil"], seconds: 188, tags: ["JAZZ"]),
    track("j4", ["Drum"], seconds: 25, tags: ["jazz"]),
    track("m1", ["Anvil"], seconds: 199, tags: ["metal"]),
    track("m2", ["Forge"], seconds: 197, tags: ["metal"]),
  ]
}

// The same two shows, but A is Bob's and B is Ann's. `jazz` is the id of Ann's crate.
pub data JazzShow {
  dee: TestClient,
  ann: TestClient,
  bob: TestClient,
  a: Text,
  b: Text,
  jazz: Text,
}

pub fn set_up_jazz_show() -> JazzShow {
  TwoShows { dee, bob, a, b } = set_up_two_shows(jazz_and_metal())
  (ann, ann_id) = add_presenter(dee, "ann")
  expect dee.put(a, show(id_of(dee, "bob"), "18:00:00", "18:10:00")).status() == 200
  expect dee.put(b, show(ann_id, "18:10:00", "18:20:00")).status() == 200
  JazzShow { dee, ann, bob, a, b, jazz: add_crate(ann, jazz_crate) }
}
