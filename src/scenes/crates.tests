// Saving crates, and browsing what's in them. Suggestions from one are in scenes/suggestions.
import json
import server/scenarios { kill, start }
import ../main { with_server }
import ./requests {
  add_crate, add_tracks, at_once, browse, crate_listing, during_slow_body, id_of, jazz_crate,
  log_in, refused_field, reset_password, set_role, statuses_of, submit, texts_in, track,
}
import ./setups { JazzShow, jazz_and_metal, set_up_jazz_show }

with scenarios

test "a crate is shown to everyone as it was sent, with defaults for the rest" {
  with_server(() => {
    JazzShow { ann, bob, .. } = set_up_jazz_show()
    empty = `"name":"Mine","tracks":[],"artists":[],"tags":[],"except_artists":[],"min_seconds":1,"max_seconds":7200`
    full = `"name":" Mine","tracks":["m2","f1"],"artists":["Wren","New","WREN"],"tags":["z","A"],`
      + `"except_artists":["anvil "],"min_seconds":90,"max_seconds":90`
    for (sent, shown) in [(`"name":"Mine"`, empty[..]), (full[..], full[..])] {
      added = ann.post("/crates", "\{{sent}}")
      (id, owner_id) = (added.text_at("id"), id_of(ann, "ann"))
      expect added.status() == 201
      expect added.body == "\{\"id\":\"{id}\",\"owner_id\":\"{owner_id}\",{shown}}"
      expect bob.get("/crates/{id}").body == added.body
    }

    expect bob.get("/crates/unknown").status() == 404
  })
}

test "crates are listed by their names' bytes, and then by id" {
  with_server(() => {
    JazzShow { ann, bob, jazz, .. } = set_up_jazz_show()
    ids = ["élan", "jazz", "Jazz", "Zoo", "Jazz"].map(name => {
      add_crate(bob, json.object().put("name", name).finish())
    })

    listed = ann.get("/crates")
    expect texts_in(listed, "crates", "id")
      == [jazz, ids[2], ids[4]].sorted() + [ids[3], ids[1], ids[0]]
    expect listed.json_at("crates.3")
      == json.object()
        .put("id", ids[3])
        .put("owner_id", id_of(bob, "bob"))
        .put("name", "Zoo")
        .finish()
  })
}

test "a crate with a mistake in it is refused" {
  with_server(() => {
    dee = log_in("dee")
    var mistakes: List<Text> = [
      `"min_seconds":200,"max_seconds":199`,
      `"min_seconds":0`,
      `"max_seconds":7201`,
      `"owner_id":"someone"`,
    ]

    bad_lists: List<List<Text>> = [[" "], ["a".repeat(301)], List.filled_by(201, i => "{i}")]
    for list in ["artists", "tags", "except_artists"] {
      for names in bad_lists { mistakes.push("\"{list}\":{json.encode(names)}") }
    }

    for mistake in mistakes {
      expect dee.post("/crates", "\{\"name\":\"Mine\",{mistake}}").status() == 400
    }

    for nameless in ["\{}", `{"name":" "}`] { expect dee.post("/crates", nameless).status() == 400 }
    expect dee.get("/crates").body == `{"crates":[]}`
  })
}

test "a crate with too many names is told which list has them" {
  crate = json.object().put("name", "Mine").put("tags", List.filled_by(201, i => "{i}")).finish()
  with_server(() => {
    refusal = log_in("dee").post("/crates", crate)
    expect refused_field(refusal) == "tags"
    expect refusal.text_at("message").contains("can't have more than 200 names")
  })
}

test "the largest crate fits in a request, and one more track is too many" {
  set_time_limit(120s)
  with_server(() => {
    dee = log_in("dee")
    ids = List.filled_by(2_001, i => i.zero_pad(64))
    for batch in ids.chunks(1_000) {
      expect add_tracks(dee, batch.map(id => track(id, ["Wren"]))).status() == 200
    }

    names = List.filled_by(200, i => i.zero_pad(300))
    for (count, status) in [(2_000, 201), (2_001, 400)] {
      crate = json.object()
        .put("name", names[0])
        .put("tracks", ids[..count])
        .put("artists", names)
        .put("tags", names)
        .put("except_artists", names)
      expect dee.post("/crates", crate.finish()).status() == status
    }
  })
}

test "only its owner or a director replaces or deletes a crate, and it keeps its owner" {
  with_server(() => {
    JazzShow { dee, ann, bob, jazz, .. } = set_up_jazz_show()
    (path, late) = ("/crates/{jazz}", `{"name":"Late"}`)
    before = bob.get(path).body
    expect bob.put(path, late).status() == 403 and bob.delete(path).status() == 403
    expect bob.get(path).body == before

    replaced = dee.put(path, late)
    expect replaced.status() == 200 and replaced.body == bob.get(path).body
    expect replaced.json_at("tags") == "[]" and replaced.text_at("owner_id") == id_of(dee, "ann")
    expect ann.put(path, jazz_crate).body == before

    expect dee.delete(path).status() == 204
    for method in ["GET", "PUT", "DELETE"] {
      expect ann.call(method, path, if method == "PUT" { late } else { "" }).status() == 404
    }
  })
}

test "an account has up to 20 crates, which go only when it does" {
  with_server(() => {
    JazzShow { dee, ann, bob, jazz, .. } = set_up_jazz_show()
    for _ in 0..19 { expect ann.post("/crates", jazz_crate).status() == 201 }
    expect ann.post("/crates", jazz_crate).status() == 409
    expect ann.put("/crates/{jazz}", jazz_crate).status() == 200
    expect ann.delete("/crates/{jazz}").status() == 204
    expect ann.post("/crates", jazz_crate).status() == 201
    (bobs, ann_id) = (add_crate(bob, jazz_crate), id_of(dee, "ann"))

    for is_director in [true, false] { expect set_role(dee, ann_id, is_director).status() == 200 }
    expect reset_password(dee, ann_id, "a fresh password").status() == 204
    expect dee.get("/crates").int_at("crates.size") == 21

    expect dee.delete("/presenters/{ann_id}").status() == 204
    expect texts_in(dee.get("/crates"), "crates", "id") == [bobs]
  })
}

test "a crate has what it names, unless it's by an excepted artist or the wrong length" {
  crates = [
    (
      `,"tracks":["f1","m1"],"tags":["jazz"],"except_artists":["anvil"],"min_seconds":170`,
      "f1 j1 j2",
    ),
    (`,"artists":["ANVIL"]`, "j3 m1"),
    (`,"artists":["ANVIL"],"max_seconds":188`, "j3"),
    (`,"artists":["Ｗren","jazz"],"tags":["Be\u2013bop","Forge"]`, "f1 j2"),
    (`,"tracks":["j4","j2","j1"],"min_seconds":26,"max_seconds":199`, "j2"),
    (`,"except_artists":["anvil"],"min_seconds":2`, ""),
    ("", ""),
  ]

  with_server(() => {
    JazzShow { ann, .. } = set_up_jazz_show()
    for (fields, ids) in crates {
      expect browse(ann, "crate={add_crate(ann, "\{\"name\":\"Mine\"{fields}}")}") == ids
    }
  })
}

test "a crate is browsed in pages, by the catalog as it is now" {
  with_server(() => {
    JazzShow { dee, bob, jazz, .. } = set_up_jazz_show()
    expect browse(bob, "crate={jazz}&limit=3") == "j1 j2 j3"
    next = bob.get("/tracks?crate={jazz}&limit=3").text_at("next")
    expect browse(bob, "crate={jazz}&limit=3&cursor={next}") == "j4"
    expect not bob.get("/tracks?crate={jazz}&limit=4").contains("next")

    expect browse(bob, "crate={jazz}&artist=anvil") == "j3"
    expect browse(bob, "crate={jazz}&tag=be-bop") == "j2"
    expect browse(bob, "crate={jazz}&tag=metal&artist=anvil") == ""
    for unknown in ["crate=unknown", "crate=", "crate", "crate=%20", "crate={"x".repeat(9_000)}"] {
      expect bob.get("/tracks?{unknown}").status() == 404
    }

    again = [track("j1", ["Reed"]), track("f1", ["Wren"], seconds: 180, tags: ["jazz"])]
    expect add_tracks(dee, again).status() == 200
    expect browse(bob, "crate={jazz}") == "f1 j2 j3 j4"
  })
}

test "a crate lists tracks from the catalog, and one that's deleted leaves it for good" {
  with_server(() => {
    JazzShow { dee, ann, bob, a, .. } = set_up_jazz_show()
    bobs = "/crates/{add_crate(bob, crate_listing(["m2", "f1", "j1"]))}"
    anns = "/crates/{add_crate(ann, crate_listing(["f1"]))}"
    before = bob.get(bobs).body
    for (ids, code) in [(["f1", "zz"], "unknown_track"), (["f1", "f1"], "repeated_id")] {
      for refusal in [bob.put(bobs, crate_listing(ids)), bob.post("/crates", crate_listing(ids))] {
        expect refusal.status() == 400 and refusal.text_at("error") == code
      }
    }

    expect bob.get(bobs).body == before and bob.get("/crates").int_at("crates.size") == 3

    expect dee.delete("/tracks/f1").status() == 204
    expect add_tracks(dee, jazz_and_metal()).int_at("added") == 1
    for _ in 0..2 {
      expect bob.get(bobs).json_at("tracks") == `["m2","j1"]`
        and bob.get(anns).json_at("tracks") == "[]"
      expect bob.get("/tracks/j2").body == jazz_and_metal()[2]
      kill()
      start([])
    }

    expect bob.put(bobs, crate_listing(["j2", "m2"])).json_at("tracks") == `["j2","m2"]`
    _ = submit(bob, a, "m2")
    expect dee.delete("/tracks/m2").status() == 409
    expect bob.get(bobs).json_at("tracks") == `["j2","m2"]`
  })
}

test "a crate that's replaced and deleted at once doesn't come back" {
  with_server(() => {
    JazzShow { dee, ann, jazz, .. } = set_up_jazz_show()
    answers =
      at_once(() => ann.put("/crates/{jazz}", jazz_crate), () => dee.delete("/crates/{jazz}"))
    expect statuses_of(answers) is [200, 204] | [404, 204]
    expect dee.get("/crates").body == `{"crates":[]}`
  })
}

test "a track that's deleted and listed at once isn't left in the crate" {
  with_server(() => {
    JazzShow { dee, ann, jazz, .. } = set_up_jazz_show()
    answers = at_once(
      () => ann.put("/crates/{jazz}", crate_listing(["f1"])),
      () => dee.delete("/tracks/f1"),
    )
    expect statuses_of(answers) is [200, 204] | [400, 204]
    expect ann.get("/crates/{jazz}").json_at("tracks") == "[]"
  })
}

test "when two crates are sent at once for the last place, only one gets it" {
  with_server(() => {
    dee = log_in("dee")
    for _ in 0..19 { expect dee.post("/crates", jazz_crate).status() == 201 }
    answers = at_once(() => dee.post("/crates", jazz_crate), () => dee.post("/crates", jazz_crate))
    expect statuses_of(answers).sorted() == [201, 409]
  })
}

test "a crate that's under way isn't saved once its owner is removed" {
  with_server(() => {
    JazzShow { dee, ann, .. } = set_up_jazz_show()
    answers = during_slow_body(
      ann,
      slow => slow.post("/crates", jazz_crate),
      () => dee.delete("/presenters/{id_of(dee, "ann")}"),
    )
    expect statuses_of(answers) == [401, 204] and dee.get("/crates").body == `{"crates":[]}`
  })
}

test "whatever fails, a crate is replaced whole or not at all, and kept once acknowledged" {
  with_server(() => {
    JazzShow { ann, jazz, .. } = set_up_jazz_show()
    (path, next) = ("/crates/{jazz}", `{"name":"Late","tracks":["j1","m1"]}`)
    first = ann.put(path, crate_listing(["m1", "f1"])).body
    reply = simulate(() => ann.put(path, next))

    saved = ann.get(path)
    if reply.end is :status(200) { expect saved.body == reply.body }
    expect saved.body == first or saved.body == ann.put(path, next).body
  })
}
