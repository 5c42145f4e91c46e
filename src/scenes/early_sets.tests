// Sets that go before an item, and so push the rest of the order back.
import server/scenarios { TestClient }
import ../main { with_server }
import ./requests {
  Hours, Rules, add_crate, add_presenter, book, book_utc, jazz_crate, sets_in, show, submit, track,
  violations_in,
}
import ./setups { set_up_station }

with scenarios

// Ann's show is from 18:10 to 18:20 UTC, and explicit tracks have to end by 18:15. Its order is f1,
// 120 seconds of talk, and the theme t1.
data ThemeShow { dee: TestClient, ann: TestClient, path: Text }

fn set_up_theme_show() -> ThemeShow {
  tracks = [
    track("f1", ["Wren"], seconds: 180),
    track("t1", ["Owl"], seconds: 100),
    track("j1", ["Reed"], tags: ["jazz"]),
    track("j2", ["Horn"], seconds: 170, tags: ["jazz"]),
    track("j3", ["Drum"], seconds: 25, tags: ["jazz"]),
    track("m1", ["Anvil"], seconds: 199),
    track("m2", ["Forge"], seconds: 197),
    track("x1", ["Burr"], seconds: 198, explicit: true),
  ]

  dee = set_up_station(Rules { explicit_hours: [Hours { from: "17:00", until: "18:15" }] }, tracks)
  (ann, ann_id) = add_presenter(dee, "ann")
  path = book(dee, show(ann_id, "18:10:00", "18:20:00", offset: "Z"))
  expect submit(ann, path, "f1 120 t1").status() == 200
  ThemeShow { dee, ann, path }
}

test "a presenter takes a set that goes before the theme, which then ends at the news" {
  with_server(() => {
    ThemeShow { ann, path, .. } = set_up_theme_show()
    stored = ann.get("{path}/order").body
    sets = ann.get("{path}/fills?before=3")
    expect sets.int_at("gap_seconds") == 200
    expect sets_in(sets) == ["j1, 0 left", "m1, 1 left", "m2, 3 left"]
    expect ann.get("{path}/order").body == stored

    report = submit(ann, path, "f1 120 j1 t1")
    expect violations_in(report).is_empty() and report.int_at("seconds_left") == 0
    expect report.text_at("items.3.starts_at") == "2027-03-02T18:18:20.000Z"
  })
}

test "a set can only go before a position that's in the order" {
  with_server(() => {
    ThemeShow { ann, path, .. } = set_up_theme_show()
    huge = "9".repeat(30)
    for before in ["5", "0", "-1", "{Int.min_value()}", "{Int.max_value()}", huge, "-{huge}"] {
      expect ann.get("{path}/fills?before={before}").status() == 404
    }

    for before in ["", "last", "1.5", "-", "{huge}.5"] {
      reply = ann.get("{path}/fills?before={before}")
      expect reply.status() == 400 and reply.text_at("field") == "before"
    }
  })
}

test "one more than the last position is the end, even of an empty order" {
  with_server(() => {
    ThemeShow { ann, path, .. } = set_up_theme_show()
    sets = ann.get("{path}/fills?before=4")
    expect sets_in(sets) == ["j1, 0 left", "m1, 1 left", "m2, 3 left"]
    expect sets.body == ann.get("{path}/fills").body

    expect submit(ann, path, "").status() == 200
    expect ann.get("{path}/fills?before=1").body == ann.get("{path}/fills").body
    expect ann.get("{path}/fills?before=2").status() == 404
  })
}

test "a set before an item may be from a crate, and of fewer tracks" {
  with_server(() => {
    ThemeShow { dee, ann, path } = set_up_theme_show()
    from_crate = "{path}/fills?before=2&crate={add_crate(ann, jazz_crate)}"
    expect sets_in(ann.get(from_crate)) == ["j1, 0 left", "j2 j3, 5 left"]
    expect sets_in(ann.get("{from_crate}&max_tracks=1"))
      == ["j1, 0 left", "j2, 30 left", "j3, 175 left"]

    expect dee.put("/withdrawn-tracks/j1", "").status() == 204
    expect sets_in(ann.get(from_crate)) == ["j2 j3, 5 left"]
  })
}

test "an order that leaves no time gets no sets before its theme" {
  with_server(() => {
    ThemeShow { ann, path, .. } = set_up_theme_show()
    for (talk, gap) in [(320, 0), (330, -10)] {
      expect submit(ann, path, "f1 {talk} t1").status() == 200
      sets = ann.get("{path}/fills?before=3")
      expect sets.status() == 200 and sets.int_at("gap_seconds") == gap and sets_in(sets).is_empty()
    }
  })
}

test "an explicit track is offered for a place that's in its hours" {
  with_server(() => {
    ThemeShow { ann, path, .. } = set_up_theme_show()
    expect sets_in(ann.get("{path}/fills?before=1")) == ["j1, 0 left", "m1, 1 left", "x1, 2 left"]
  })
}

test "a set doesn't put more of an explicit track out of hours" {
  with_server(() => {
    tracks = [track("x", ["X"], seconds: 100, explicit: true), track("f", ["F"], seconds: 99)]
    dee = set_up_station(Rules {}, tracks)
    path = book_utc(dee, "18:00:00", "18:06:40")
    _ = submit(dee, path, "201 x")
    for before in [1, 2] {
      expect sets_in(dee.get("{path}/fills?before={before}")).is_empty()
    }

    expect sets_in(dee.get("{path}/fills")) == ["f, 0 left"]

    // One that's wholly out of them can't get any worse.
    expect dee.delete(path).status() == 204
    longer = book_utc(dee, "18:00:00", "18:08:20")
    _ = submit(dee, longer, "300 x")
    expect sets_in(dee.get("{longer}/fills?before=2")) == ["f, 1 left"]
  })
}
