// Replacements and sets, from the whole catalog or from a crate.
import server/scenarios { kill, start }
import ../main { with_server }
import ./requests {
  Hours, Limit, Rules, add_crate, add_tracks, book_utc, browse, first_replacements, id_of, log_in,
  refused_field, set_rules, sets_in, submit, texts_in, track, violations_in,
}
import ./setups {
  Evening, JazzShow, TwoShows, hourly_rules, set_up_evening, set_up_jazz_show, set_up_station,
  set_up_two_shows, small_catalog,
}

with scenarios

test "a presenter takes a replacement and a set, and both shows end up clean" {
  with_server(() => {
    Evening { ann, bo, anns, bos, .. } = set_up_evening()
    _ = submit(bo, bos, "duet harbor")
    expect violations_in(submit(ann, anns, "kite1 kite2 home1 600")) == ["artist_limit at 2"]

    // The duet credits Kite, and it's too early for the explicit track.
    offered = ann.get("{anns}/order/2/replacements")
    expect texts_in(offered, "replacements", "track.id") == ["harbor", "moth", "home2"]
    expect offered.int_at("replacements.1.seconds_left") == 580
    expect violations_in(submit(ann, anns, "kite1 moth home1 600")).is_empty()

    sets = ann.get("{anns}/fills")
    expect sets.int_at("gap_seconds") == 580 and sets.int_at("sets.0.seconds_left") == 60
    expect texts_in(sets, "sets.0.tracks", "id") == ["home2", "harbor"]
    filled = submit(ann, anns, "kite1 moth home1 600 home2 harbor")
    expect violations_in(filled).is_empty() and filled.int_at("seconds_left") == 60
    expect violations_in(bo.get("{bos}/order")).is_empty()
  })
}

test "there's no report or suggestion until there are rules, and then five replacements by default" {
  with_server(() => {
    dee = log_in("dee")
    tracks = List.filled_by(8, i => track("t{i}", ["Artist {i}"], seconds: 200 + i))
    expect add_tracks(dee, tracks).status() == 200
    path = book_utc(dee, "18:00:00", "18:10:00")
    for route in ["order", "order/1/replacements", "fills"] {
      refusal = dee.get("{path}/{route}")
      expect refusal.status() == 409 and refusal.text_at("error") == "no_rules"
    }

    expect set_rules(dee, Rules {}).status() == 200 and submit(dee, path, "t0").status() == 200
    expect first_replacements(dee, path).join(" ") == "t1 t2 t3 t4 t5"
    expect first_replacements(dee, path, "limit=20").join(" ") == "t1 t2 t3 t4 t5 t6 t7"
  })
}

test "a request for too few or too many suggestions or tracks is refused" {
  with_server(() => {
    dee = set_up_station(Rules {}, [track("t0", ["Kite"])])
    path = book_utc(dee, "18:00:00", "18:10:00")
    _ = submit(dee, path, "t0")
    bounds: List<(Text, Text, Int)> = [
      ("{path}/order/1/replacements", "limit", 20),
      ("{path}/fills", "max_tracks", 8),
      ("/tracks", "limit", 200),
    ]

    for (route, field, most) in bounds {
      expect dee.get("{route}?{field}={most}").status() == 200
      for count in [0, most + 1] {
        expect refused_field(dee.get("{route}?{field}={count}")) == field
      }
    }
  })
}

test "only a track in the order can be replaced, and a full order gets no sets" {
  with_server(() => {
    Evening { ann, anns, .. } = set_up_evening()
    _ = submit(ann, anns, "home1 60")
    for position in [0, 3] {
      expect ann.get("{anns}/order/{position}/replacements").status() == 404
    }

    expect ann.get("{anns}/order/2/replacements").text_at("error") == "not_a_track"

    expect submit(ann, anns, "1 ".repeat(501)).status() == 400
    expect submit(ann, anns, "1 ".repeat(499)).status() == 200
    expect ann.get("{anns}/fills").int_at("sets.0.tracks.size") == 1
    expect submit(ann, anns, "1 ".repeat(500)).status() == 200
    expect ann.get("{anns}/fills").int_at("sets.size") == 0
  })
}

test "a replacement doesn't put more of an explicit track out of hours" {
  with_server(() => {
    dee = set_up_station(Rules {}, [
      track("x", ["X"], seconds: 100, explicit: true),
      track("m", ["M"], seconds: 201),
      track("p", ["P"], seconds: 200),
      track("q", ["Q"], seconds: 201),
      track("r", ["R"], seconds: 202),
    ])

    path = book_utc(dee, "18:00:00", "18:10:00")
    _ = submit(dee, path, "m x")
    expect first_replacements(dee, path) == ["q", "p"]
    later = Rules { explicit_hours: [Hours { from: "18:04", until: "19:00" }] }
    expect set_rules(dee, later).status() == 200
    expect first_replacements(dee, path) == ["q", "r"]
  })
}

test "fewer tracks win a tie, even if the search stopped early" {
  set_time_limit(120s)
  with_server(() => {
    tracks = [
      track("long", ["A"], seconds: 400),
      track("b", ["B"], seconds: 300),
      track("c", ["C"], seconds: 300),
      track("d", ["D"], seconds: 100),
      track("e", ["E"], seconds: 100),
    ]

    daily = Rules { limits: [Limit { per: "artist", max_plays: 1, minutes: 1_440 }] }
    dee = set_up_station(daily, tracks)
    expect add_tracks(dee, List.filled_by(600, i => track("a{i}", ["A"], 150))).status() == 200
    times = List.filled_by(12, i => "{18 + i / 6}:{i % 6}0:00")
    paths = List.filled_by(11, i => book_utc(dee, times[i], times[i + 1]))
    for path in paths[1..] { expect submit(dee, path, "1 ".repeat(500)).status() == 200 }

    for query in ["", "?before=1"] {
      reply = dee.get("{paths[0]}/fills{query}")
      expect reply.json_at("is_exhaustive") == "false"
      expect sets_in(reply) == ["b c, 0 left", "long d e, 0 left", "a0, 450 left"]
    }
  })
}

test "the next best are offered in place of a withdrawn track, until it's restored" {
  with_server(() => {
    TwoShows { dee, bob, b, .. } = set_up_two_shows(small_catalog())
    _ = submit(bob, b, "400")
    expect sets_in(bob.get("{b}/fills")) == ["k1, 0 left", "k2, 10 left", "m1, 20 left"]
    expect dee.put("/withdrawn-tracks/k1", "").status() == 204
    expect sets_in(bob.get("{b}/fills")) == ["k2, 10 left", "m1, 20 left", "w1, 50 left"]

    _ = submit(bob, b, "m1")
    expect first_replacements(bob, b) == ["k2", "w1"]
    expect add_tracks(dee, [track("k1", ["Kite"])]).int_at("replaced") == 1
    expect first_replacements(bob, b) == ["k2", "w1"]
    kill()
    start([])
    expect first_replacements(bob, b) == ["k2", "w1"]

    expect dee.delete("/withdrawn-tracks/k1").status() == 204
    expect first_replacements(bob, b) == ["k2", "k1", "w1"]
  })
}

test "a withdrawn track can be played and still counts, and deleting it takes it off the list" {
  with_server(() => {
    TwoShows { dee, bob, a, b } = set_up_two_shows(small_catalog())
    report = submit(dee, a, "k1")
    expect dee.put("/withdrawn-tracks/k1", "").status() == 204
    expect violations_in(report).is_empty() and dee.get("{a}/order").body == report.body
    expect submit(dee, a, "k1").body == report.body
    expect violations_in(submit(bob, b, "k2")) == ["artist_limit at 1"]
    expect first_replacements(dee, a) == ["m1", "w1"]
    expect dee.delete("/tracks/k1").status() == 409

    expect dee.put("/withdrawn-tracks/w1", "").status() == 204
    expect dee.delete("/tracks/w1").status() == 204
    expect add_tracks(dee, small_catalog()).int_at("added") == 1
    expect bob.get("/withdrawn-tracks").body == `{"tracks":["k1"]}`
  })
}

test "the best of a crate are offered, even in place of a track that isn't in it" {
  with_server(() => {
    JazzShow { ann, bob, b, jazz, .. } = set_up_jazz_show()
    _ = submit(ann, b, "400")
    expect sets_in(ann.get("{b}/fills")) == ["j1, 0 left", "m1, 1 left", "m2, 3 left"]
    for client in [ann, bob] {
      expect sets_in(client.get("{b}/fills?crate={jazz}"))
        == ["j1, 0 left", "j2 j4, 5 left", "j3, 12 left"]
    }

    expect sets_in(ann.get("{b}/fills?crate={add_crate(ann, `{"name":"Empty"}`)}")).is_empty()

    _ = submit(ann, b, "m2")
    expect first_replacements(ann, b, "limit=2") == ["m1", "j1"]
    expect first_replacements(ann, b, "limit=2&crate={jazz}") == ["j1", "j3"]
  })
}

test "plays from outside a crate count, and its withdrawn tracks are listed but not offered" {
  with_server(() => {
    JazzShow { dee, ann, bob, a, b, jazz } = set_up_jazz_show()
    _ = submit(bob, a, "m1")
    _ = submit(ann, b, "400")
    expect dee.put("/withdrawn-tracks/j1", "").status() == 204
    expect sets_in(ann.get("{b}/fills?crate={jazz}")) == ["j2 j4, 5 left"]
    expect browse(ann, "crate={jazz}") == "j1 j2 j3 j4"
  })
}

test "a crate with no local tracks doesn't loosen the local share" {
  with_server(() => {
    JazzShow { dee, ann, b, jazz, .. } = set_up_jazz_show()
    expect dee.put("/local-artists/Wren", "").status() == 204
    expect set_rules(dee, Rules { ..hourly_rules, min_local_percent: 50 }).status() == 200
    _ = submit(ann, b, "f1 220")
    expect first_replacements(ann, b, "limit=2&crate={jazz}").is_empty()
    expect sets_in(ann.get("{b}/fills?crate={jazz}"))
      == ["j1, 0 left", "j3, 12 left", "j2, 30 left"]
  })
}

test "there are no suggestions from a crate that isn't there" {
  with_server(() => {
    JazzShow { dee, ann, bob, b, jazz, .. } = set_up_jazz_show()
    _ = submit(ann, b, "m2 60")
    expect dee.delete("/presenters/{id_of(dee, "ann")}").status() == 204
    for path in ["fills", "order/1/replacements", "order/2/replacements"] {
      for id in [jazz[..], "unknown", ""] {
        expect bob.get("{b}/{path}?crate={id}").status() == 404
      }
    }
  })
}
