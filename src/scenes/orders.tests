// Submitting a running order, and what its report flags.
import server/scenarios { TestClient }
import ../main { with_server }
import ./requests {
  Album, Limit, Rules, add_presenter, add_tracks, at_once, book, book_utc, first_replacements,
  log_in, set_rules, sets_in, show, statuses_of, submit, texts_in, track, violations_in,
}
import ./setups { Evening, set_up_evening, set_up_station, station_rules }

with scenarios

test "an order is for the presenter's own show, and its tracks stay in the catalog" {
  with_server(() => {
    Evening { dee, ann, bo, anns, .. } = set_up_evening()
    expect submit(bo, anns, "home1").status() == 403
    expect submit(ann, anns, "home1 unheard").text_at("field") == "items[1].track"
    expect submit(dee, anns, "home1 home1").status() == 200
    expect dee.delete("/tracks/home1").status() == 409
    expect dee.delete(anns).status() == 204
    expect dee.delete("/tracks/home1").status() == 204
  })
}

test "an order can't be checked until there are rules" {
  with_server(() => {
    dee = log_in("dee")
    (ann, ann_id) = add_presenter(dee, "ann")
    path = book(dee, show(ann_id, "12:00:00", "13:00:00"))
    expect submit(ann, path, "60").text_at("error") == "no_rules"
    expect set_rules(dee, station_rules).status() == 200
    expect ann.get("{path}/order").int_at("items.size") == 0
  })
}

test "a track can't be deleted and put in an order at once" {
  with_server(() => {
    Evening { dee, ann, anns, .. } = set_up_evening()
    answers = at_once(() => submit(ann, anns, "home1"), () => dee.delete("/tracks/home1"))
    expect statuses_of(answers) is [200, 409] | [400, 204]
    expect ann.get("{anns}/order").status() == 200
  })
}

// This runs many times, each with a different fault: a crash, a power loss, a full disk or a failed
// sync.
test "whatever fails, an order is saved whole or not at all, and kept once acknowledged" {
  with_server(() => {
    Evening { ann, anns, .. } = set_up_evening()
    first = submit(ann, anns, "home1").body
    reply = simulate(() => submit(ann, anns, "kite1 60 home2"))

    saved = ann.get("{anns}/order")
    if reply.end is :status(200) { expect saved.body == reply.body }
    expect saved.body == first or saved.body == submit(ann, anns, "kite1 60 home2").body
  })
}

test "an order is timed to the second, and what runs past the news is flagged" {
  with_server(() => {
    Evening { ann, anns, .. } = set_up_evening()
    exact = submit(ann, anns, "kite1 1420 home1")
    expect exact.text_at("items.2.starts_at") == "2027-03-03T03:27:00.000Z"
    expect exact.int_at("seconds_left") == 0 and violations_in(exact).is_empty()

    late = submit(ann, anns, "kite1 1421 home1 10")
    expect violations_in(late) == ["past_news at 3", "past_news at 4"]
    expect late.text_at("violations.0.message") == "This ends 1 second after the news begins."
    expect ann.get("{anns}/order").body == late.body
  })
}

test "an explicit track is flagged until the station's clock says 22:00" {
  with_server(() => {
    Evening { bo, bos, .. } = set_up_evening()
    expect violations_in(submit(bo, bos, "home1 1439 rude")) == ["explicit_hours at 3"]
    expect violations_in(submit(bo, bos, "home1 1440 rude")).is_empty()
  })
}

test "a show needs its share of local tracks, by the list as it is now" {
  with_server(() => {
    Evening { dee, ann, anns, .. } = set_up_evening()
    expect violations_in(submit(ann, anns, "kite1 moth 60 kite2 home1")).is_empty()

    expect dee.delete("/local-artists/home%20team").status() == 204
    report = ann.get("{anns}/order")
    expect violations_in(report) == ["local_share"]
    expect report.json_at("share") == `{"local":0,"tracks":4}`
  })
}

test "a report words each kind of violation, and lists them in order" {
  rules = Rules {
    limits: [
      Limit { per: "artist", max_plays: 1, minutes: 60 },
      Limit { per: "album", max_plays: 1, minutes: 60, in_a_row: true },
    ],
    min_local_percent: 50,
  }

  strings = Album { title: "Strings", artist: "Kite" }
  tracks = [
    track("a", ["Kite", "Moth"], album: strings),
    track("b", ["Kite", "Moth"], explicit: true, album: strings),
  ]

  with_server(() => {
    dee = set_up_station(rules, tracks)
    report = submit(dee, book_utc(dee, "18:00:00", "18:06:30"), "a b")
    expect violations_in(report) == [
      "past_news at 2",
      "explicit_hours at 2",
      "artist_limit at 2",
      "album_limit at 2",
      "local_share",
    ]
    expect texts_in(report, "violations", "message") == [
      "This ends 10 seconds after the news begins.",
      "This has explicit lyrics outside the hours for them.",
      "Too many tracks by Kite and Moth. The limit is 1 in 60 minutes.",
      "Too many tracks in a row from Strings. The limit is 1 in 60 minutes.",
      "Local tracks are 0 of 2, which is under 50%. Swap 1 of the others for local ones.",
    ]
  })
}

test "a report goes by the catalog as it is now" {
  with_server(() => {
    dee = set_up_station(Rules {}, [track("a", ["Kite"]), track("b", ["Moth"])])
    path = book_utc(dee, "18:00:00", "18:10:00")
    clean = submit(dee, path, "a b")
    expect violations_in(clean).is_empty() and clean.int_at("seconds_left") == 200

    expect add_tracks(dee, [track("b", ["Kite"], seconds: 401)]).status() == 200
    report = dee.get("{path}/order")
    expect report.int_at("seconds_left") == -1
    expect violations_in(report) == ["past_news at 2", "artist_limit at 2"]
  })
}

test "a limit carries across shows, and counts a collaboration for each artist" {
  with_server(() => {
    Evening { ann, bo, anns, bos, .. } = set_up_evening()
    expect violations_in(submit(ann, anns, "kite1 home1 kite2")).is_empty()

    report = submit(bo, bos, "moth duet home2")
    expect violations_in(report) == ["artist_limit at 2"]
    expect report.text_at("violations.0.message")
      == "Too many tracks by kite. The limit is 2 in 180 minutes."
    expect "/shows/{report.text_at("violations.0.clash.first_play.show_id")}" == anns

    // Ann is told too, and either of them can clear it.
    expect violations_in(ann.get("{anns}/order")) == ["artist_limit at 3"]
    expect violations_in(submit(ann, anns, "kite1 home1")).is_empty()
    expect violations_in(bo.get("{bos}/order")).is_empty()
  })
}

test "a limit reaches past the nearest show, for exactly its period" {
  with_server(() => {
    Evening { dee, ann, bo, anns, bos } = set_up_evening()
    ann_id = ann.get(anns).text_at("presenter_id")
    early = book(dee, show(ann_id, "18:00:00", "18:40:00"))
    _ = submit(ann, anns, "kite2 home1")
    _ = submit(bo, bos, "duet harbor")

    // The first track ends at 18:33:00, three hours before the third begins.
    expect violations_in(submit(ann, early, "1780 kite1 home1")).is_empty()
    expect violations_in(bo.get("{bos}/order")).is_empty()
    expect violations_in(submit(ann, early, "1781 kite1 home1")) == ["artist_limit at 2"]
    expect violations_in(bo.get("{bos}/order")) == ["artist_limit at 1"]
  })
}

test "a removed presenter's tracks still count against the next show" {
  with_server(() => {
    Evening { dee, ann, bo, anns, bos } = set_up_evening()
    ann_id = submit(ann, anns, "kite1 kite2 home1").text_at("show.presenter_id")
    expect dee.delete("/presenters/{ann_id}").status() == 204
    expect violations_in(submit(bo, bos, "duet harbor")) == ["artist_limit at 1"]
  })
}

test "when two presenters submit clashing orders at once, at least one is told" {
  with_server(() => {
    Evening { ann, bo, anns, bos, .. } = set_up_evening()
    reports =
      at_once(() => submit(ann, anns, "kite1 kite2 home1"), () => submit(bo, bos, "duet harbor"))

    // The first is told too, if the second order is saved before the first is checked.
    told = reports.map(report => violations_in(report).join(", "))
    expect told[0] is "artist_limit at 2" | "" and told[1] is "artist_limit at 1" | ""
    expect told != ["", ""]
    expect violations_in(ann.get("{anns}/order")) == ["artist_limit at 2"]
    expect violations_in(bo.get("{bos}/order")) == ["artist_limit at 1"]
  })
}

// The only limit is two by an artist in a row. Returns the director, and the paths of two shows of
// 400 seconds, one after the other.
fn set_up_runs(a2_seconds: Int) -> (TestClient, Text, Text) {
  rules = Rules { limits: [Limit { per: "artist", max_plays: 2, minutes: 60, in_a_row: true }] }
  dee = set_up_station(rules, [
    track("a1", ["A"]),
    track("a2", ["A"], seconds: a2_seconds),
    track("a3", ["A"]),
    track("a4", ["A"]),
    track("b", ["B"]),
    track("c", ["C"]),
  ])

  (dee, book_utc(dee, "18:00:00", "18:06:40"), book_utc(dee, "18:06:40", "18:13:20"))
}

test "a track that never airs doesn't end a run" {
  with_server(() => {
    (dee, one, two) = set_up_runs(a2_seconds: 200)
    _ = submit(dee, one, "a1 a2 b")
    expect violations_in(submit(dee, two, "a3")) == ["artist_limit at 1"]
    expect first_replacements(dee, two) == ["b", "c"]
    expect violations_in(dee.get("{one}/order")) == ["artist_limit at 2", "past_news at 3"]

    _ = submit(dee, two, "")
    expect sets_in(dee.get("{two}/fills?max_tracks=1")) == ["b, 200 left", "c, 200 left"]
  })
}

test "a track that airs for a second ends a run, and one that never airs still counts" {
  with_server(() => {
    (dee, one, two) = set_up_runs(a2_seconds: 199)
    _ = submit(dee, one, "a1 a2 b")
    expect violations_in(submit(dee, two, "a3")).is_empty()
    expect violations_in(dee.get("{one}/order")) == ["past_news at 3"]

    expect dee.put("/local-artists/A", "").status() == 204
    expect submit(dee, one, "b c a1").json_at("share") == `{"local":1,"tracks":3}`
    expect violations_in(submit(dee, two, "a3 a4")) == ["artist_limit at 2"]
  })
}
