// The catalog: its tracks and their tags, the withdrawn ones, and the list of local artists.
import server/scenarios { anonymous, kill, start }
import ../main { with_server }
import ./requests {
  Album, add_presenter, add_tracks, at_once, browse, log_in, refused_field, statuses_of, submit,
  track,
}
import ./setups { TwoShows, jazz_and_metal, set_up_two_shows, small_catalog }

with scenarios

test "the director's tracks survive a crash" {
  with_server(() => {
    dee = log_in("dee")
    expect add_tracks(anonymous(), [track("a", ["Kite"])]).status() == 401
    expect add_tracks(dee, [track("a", ["Kite"])]).body == `{"added":1,"replaced":0}`

    kill()
    start([])
    reply = add_tracks(dee, [track("a", ["Kite"]), track("b", ["Moth"])])
    expect reply.body == `{"added":1,"replaced":1}`
  })
}

test "a batch with a bad track saves nothing" {
  with_server(() => {
    (dee, good) = (log_in("dee"), track("a", ["Kite"]))
    bad_tracks = [
      track("a", ["Moth"]),
      track("b/c", ["Moth"]),
      track("b", []),
      track("b", [" "]),
      track("b", ["Moth"], seconds: 0),
      `{"id":"b","title":"Unrated","artists":["Moth"],"seconds":200}`,
    ]

    for bad in bad_tracks { expect add_tracks(dee, [good, bad]).status() == 400 }
    expect add_tracks(dee, [good]).int_at("added") == 1
  })
}

test "a track has up to 20 artists and 10 tags, and a refusal says what's wrong with its names" {
  names = "a b c d e f g h i j k l m n o p q r s t u".words().list()
  unseen = Album { title: "Strings", artist: "\u{200b}" }
  mistakes = [
    (track("a", names[..21]), "tracks[0].artists", "must name 1 to 20 artists"),
    (track("a", ["Kite"], tags: names[..11]), "tracks[0].tags", "can't have more than 10 tags"),
    (
      track("a", ["Kite"], album: unseen),
      "tracks[0].album.artist",
      "can't be blank or over 300 bytes",
    ),
  ]

  with_server(() => {
    dee = log_in("dee")
    expect add_tracks(dee, [track("a", names[..20], tags: names[..10])]).int_at("added") == 1
    for (bad, field, words) in mistakes {
      refusal = add_tracks(dee, [bad])
      expect refused_field(refusal) == field and refusal.text_at("message").contains(words)
    }
  })
}

test "the catalog is listed in pages, or by any credited artist" {
  with_server(() => {
    dee = log_in("dee")
    tracks = [track("a", ["Kite", "kite"]), track("b", ["Moth"]), track("c", ["Moth", "KITE"])]
    expect add_tracks(dee, tracks).status() == 200
    expect dee.get("/tracks/b").body == tracks[1]

    first_page = dee.get("/tracks?limit=2")
    expect first_page.int_at("tracks.size") == 2
    expect dee.get("/tracks?cursor={first_page.text_at("next")}").text_at("tracks.0.id") == "c"
    expect dee.get("/tracks?artist=Kite").json_at("tracks") == "[{tracks[0]},{tracks[2]}]"

    expect dee.delete("/tracks/b").status() == 204
    expect dee.get("/tracks/b").status() == 404
  })
}

test "only the last page is short, however large the tracks are" {
  set_time_limit(120s)
  with_server(() => {
    (dee, name) = (log_in("dee"), "n".repeat(300))
    names = List.filled(20, name[..])
    for batch in 0..3 {
      tracks = List.filled_by(67, i => track("t{batch}-{i}", names, seconds: 9, tags: names[..10]))
      expect add_tracks(dee, tracks).status() == 200
    }

    for query in ["", "tag={name}", "tag={name}&artist={name}"] {
      first_page = dee.get("/tracks?limit=200&{query}")
      expect first_page.int_at("tracks.size") == 200
      expect browse(dee, "{query}&cursor={first_page.text_at("next")}") == "t2-9"
    }
  })
}

test "tags are matched as names are, and shown as they were typed" {
  with_server(() => {
    tracks = jazz_and_metal()
    TwoShows { bob, b, .. } = set_up_two_shows(tracks)
    expect browse(bob, "tag=jazz") == "j1 j2 j3 j4"
    expect bob.get("/tracks?tag=be-bop").json_at("tracks") == "[{tracks[2]}]"
    expect browse(bob, "tag=jazz&artist=anvil") == "j3"
    expect browse(bob, "tag=&artist=anvil") == "j3 m1"
    expect browse(bob, "tag=anvil") == "" and browse(bob, "artist=jazz") == ""

    expect bob.get("/tracks/f1").body == tracks[0] and bob.get("/tracks/j2").body == tracks[2]
    expect submit(bob, b, "m2 203").json_at("items.0.track") == tracks[6]
    expect bob.get("{b}/order/1/replacements").json_at("replacements.0.track") == tracks[5]
    expect bob.get("{b}/fills").json_at("sets.0.tracks.0") == tracks[1]
  })
}

test "sending a track again replaces its tags, of which it has up to ten" {
  with_server(() => {
    TwoShows { dee, .. } = set_up_two_shows(jazz_and_metal())
    again = [
      track("j1", ["Reed"]),
      track("j2", ["Horn"], seconds: 170, tags: []),
      track("f1", ["Wren"], seconds: 180, tags: ["jazz", "Jazz"]),
    ]
    expect add_tracks(dee, again).int_at("replaced") == 3
    expect browse(dee, "tag=jazz") == "f1 j3 j4"
    expect dee.get("/tracks/j2").body == track("j2", ["Horn"], seconds: 170)

    many = "a b c d e f g h i j k".words().list()
    expect add_tracks(dee, [track("x", ["Wren"], seconds: 9, tags: many[..10])]).status() == 200
    expect add_tracks(dee, [track("x", ["Wren"], seconds: 9, tags: many)]).status() == 400
    for bad in [" ", "a".repeat(301)] {
      expect add_tracks(dee, [track("x", ["Wren"], seconds: 9, tags: [bad])]).status() == 400
    }
  })
}

test "the director withdraws and restores tracks, which are listed by their bytes" {
  with_server(() => {
    dee = log_in("dee")
    (ann, _) = add_presenter(dee, "ann")
    ids = ["b", "a9", "_", "a10", "Z", "-", "7", "a"]
    expect add_tracks(dee, ids.map(id => track(id, ["Kite"]))).status() == 200
    expect ann.put("/withdrawn-tracks/b", "").status() == 403
    expect ann.get("/withdrawn-tracks").body == `{"tracks":[]}`

    for id in ids[..] + ["b"] { expect dee.put("/withdrawn-tracks/{id}", "").status() == 204 }
    expect ann.delete("/withdrawn-tracks/b").status() == 403
    for id in ["unheard", "no%20id"] {
      expect dee.put("/withdrawn-tracks/{id}", "").status() == 404
      expect dee.delete("/withdrawn-tracks/{id}").status() == 404
    }

    expect ann.get("/withdrawn-tracks").body == `{"tracks":["-","7","Z","_","a","a10","a9","b"]}`
    expect anonymous().get("/withdrawn-tracks").status() == 401

    expect dee.delete("/withdrawn-tracks/a").status() == 204
    expect dee.delete("/withdrawn-tracks/a").status() == 404
    expect ann.get("/withdrawn-tracks").body == `{"tracks":["-","7","Z","_","a10","a9","b"]}`
  })
}

test "a track that's deleted and withdrawn at once isn't left on the list" {
  with_server(() => {
    TwoShows { dee, .. } = set_up_two_shows(small_catalog())
    answers = at_once(() => dee.put("/withdrawn-tracks/k1", ""), () => dee.delete("/tracks/k1"))
    expect statuses_of(answers) is [204, 204] | [404, 204]
    expect dee.get("/withdrawn-tracks").body == `{"tracks":[]}`
  })
}

test "the director keeps a list of local artists" {
  with_server(() => {
    dee = log_in("dee")
    for name in ["kite", "Kite", "AC%2FDC"] {
      expect dee.put("/local-artists/{name}", "").status() == 204
    }

    expect dee.get("/local-artists").body == `{"artists":["AC/DC","Kite"]}`
    expect dee.put("/local-artists/%20", "").status() == 400
    expect dee.delete("/local-artists/KITE").status() == 204
    expect dee.delete("/local-artists/KITE").status() == 404
  })
}
