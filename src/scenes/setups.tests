// The stations that the scenes of several subjects start from.
import server/scenarios { TestClient }
import ./requests {
  add_crate, add_presenter, add_tracks, hourly_rules, id_of, jazz_crate, log_in, show,
  station_rules, tagged, track,
}

pub fn set_up_station(rules: Str, tracks: [Text]) -> TestClient {
  dee = log_in("dee")
  expect dee.put("/rules", rules).status() == 200 and add_tracks(dee, tracks).status() == 200
  dee
}

// Ann's show is from 21:00 to 21:30, and Bo's from 21:33 to 22:30.
pub data Evening { dee: TestClient, ann: TestClient, bo: TestClient, anns: Text, bos: Text }

pub fn set_up_evening() -> Evening {
  dee = log_in("dee")
  ((ann, ann_id), (bo, bo_id)) = (add_presenter(dee, "ann"), add_presenter(dee, "bo"))
  tracks = [
    track("kite1", ["Kite"]),
    track("kite2", ["Kite"], seconds: 210),
    track("duet", ["Moth", "kite"], seconds: 190),
    track("moth", ["Moth"], seconds: 240),
    track("rude", ["Wasp"], seconds: 195, explicit: true),
    track("home1", ["Home Team"], seconds: 180),
    track("home2", ["Home Team"], seconds: 300),
    track("harbor", ["Harbor"], seconds: 220),
  ]

  expect add_tracks(dee, tracks).status() == 200
  expect dee.put("/rules", station_rules).status() == 200
  for name in ["Home%20Team", "Harbor"] {
    expect dee.put("/local-artists/{name}", "").status() == 204
  }

  anns = dee.post("/shows", show(ann_id, "21:00:00", "21:30:00")).text_at("id")
  bos = dee.post("/shows", show(bo_id, "21:33:00", "22:30:00")).text_at("id")
  Evening { dee, ann, bo, anns: "/shows/{anns}", bos: "/shows/{bos}" }
}

// Dee's show A is from 18:00 to 18:10, and Bob's show B from 18:10 to 18:20. An artist may be
// played once an hour.
pub data TwoShows { dee: TestClient, bob: TestClient, a: Text, b: Text }

pub fn set_up_two_shows(tracks: [Text]) -> TwoShows {
  dee = log_in("dee")
  dee_id = dee.get("/presenters").text_at("presenters.0.id")
  (bob, bob_id) = add_presenter(dee, "bob")
  expect add_tracks(dee, tracks).status() == 200
  expect dee.put("/rules", hourly_rules).status() == 200
  a = dee.post("/shows", show(dee_id, "18:00:00", "18:10:00")).text_at("id")
  b = dee.post("/shows", show(bob_id, "18:10:00", "18:20:00")).text_at("id")
  TwoShows { dee, bob, a: "/shows/{a}", b: "/shows/{b}" }
}

pub fn jazz_and_metal() -> List<Text> {
  [
    track("f1", ["Wren"], seconds: 180),
    tagged("j1", ["Reed"], 200, ["Jazz"]),
    tagged("j2", ["Horn"], 170, ["jazz", "Be\u{2010}Bop"]),
    tagged("j3", ["Keys", "Anvil"], 188, ["JAZZ"]),
    tagged("j4", ["Drum"], 25, ["jazz"]),
    tagged("m1", ["Anvil"], 199, ["metal"]),
    tagged("m2", ["Forge"], 197, ["metal"]),
  ]
}

// The same two shows, but A is Bob's and B is Ann's. `jazz` is the id of Ann's crate.
pub data JazzShow {
  dee: TestClient,
  ann: TestClient,
  bob: TestClient,
  a: Text,
  b: Text,
  jazz: Text,
}

pub fn set_up_jazz_show() -> JazzShow {
  TwoShows { dee, bob, a, b } = set_up_two_shows(jazz_and_metal())
  (ann, ann_id) = add_presenter(dee, "ann")
  expect dee.put(a, show(id_of(dee, "bob"), "18:00:00", "18:10:00")).status() == 200
  expect dee.put(b, show(ann_id, "18:10:00", "18:20:00")).status() == 200
  JazzShow { dee, ann, bob, a, b, jazz: add_crate(ann, jazz_crate) }
}
