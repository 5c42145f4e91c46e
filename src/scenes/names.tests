// Which spellings are one name, and which names are refused.
import json
import random
import unicode
import server/http
import server/saved_state
import server/scenarios { Reply, TestClient, start }
import server/verbs { Verbs }
import ../main { serve_with, with_server }
import ../names { Album, Name }
import ../replies
import ../slots { Slot }
import ../state { Crate, Show, database }
import ../tracks { Track }
import ./requests {
  Rules, add_crate, add_tracks, book_utc, browse, id_of, jazz_crate, log_in, sets_in, show,
  statuses_of, submit, track, violations_in,
}
import ./setups { Evening, TwoShows, set_up_evening, set_up_station, set_up_two_shows }

with scenarios

test "an artist is limited, local and listed as one, however their name was typed" {
  spellings = [
    ("'Til Tuesday", "‘Til Tuesday"),
    ("山下 達郎", "山下\u{3000}達郎"),
    ("Low Tide", "\u{feff}Low Tide\u{200b}"),
    ("Barış Manço", "BARIŞ MANÇO"),
    ("Blink\u{2212}182", "Blink\u{2013}182"),
    ("Ｂ＇ｚ", "B’z"),
  ]

  with_server(() => {
    Evening { dee, ann, anns, .. } = set_up_evening()
    for (name, other) in spellings {
      expect add_tracks(dee, [track("one", [name]), track("other", [other])]).status() == 200
      expect dee.put("/local-artists/{name.percent_encode()}", "").status() == 204

      report = submit(ann, anns, "one one other")
      expect violations_in(report) == ["artist_limit at 3"] and report.int_at("share.local") == 3
      expect ann.get("/tracks?artist={name.percent_encode()}").int_at("tracks.size") == 2
    }
  })
}

test "a typeset hyphen doesn't hide a repetition, and a hyphen isn't a space" {
  with_server(() => {
    tracks = [track("j1", ["Jay-Z"]), track("j2", ["Jay\u{2010}Z"]), track("j3", ["Jay Z"])]
    TwoShows { dee, bob, a, b } = set_up_two_shows(tracks)
    expect violations_in(submit(dee, a, "j1")).is_empty()
    expect violations_in(submit(bob, b, "j2")) == ["artist_limit at 1"]
    expect violations_in(dee.get("{a}/order")) == ["artist_limit at 1"]

    _ = submit(bob, b, "400")
    expect sets_in(bob.get("{b}/fills")) == ["j3, 0 left"]
    expect bob.get("/tracks?artist=Jay-Z").json_at("tracks") == "[{tracks[0]},{tracks[1]}]"
  })
}

test "a local artist is local in full-width characters too" {
  with_server(() => {
    TwoShows { dee, a, .. } = set_up_two_shows([track("k1", ["ＡＫＢ４８"])])
    expect dee.put("/local-artists/AKB48", "").status() == 204
    expect submit(dee, a, "k1").json_at("share") == `{"local":1,"tracks":1}`
  })
}

test "a control character doesn't hide a repetition, or make a second artist" {
  tracks = [track("a", ["Kite"]), track("b", [each("Kite\u{0}", "Ki\u{7f}te", "\u{9d}Kite")])]
  with_server(() => {
    dee = set_up_station(Rules {}, tracks)
    path = book_utc(dee, "18:00:00", "18:06:40")
    _ = submit(dee, path, "a")
    expect sets_in(dee.get("{path}/fills")).is_empty()
    expect violations_in(submit(dee, path, "a b")) == ["artist_limit at 2"]
    expect dee.get("/tracks?artist=Kite").json_at("tracks") == "[{tracks.join(",")}]"

    crate = add_crate(dee, `{"name":"Mine","tracks":["a","b"],"except_artists":["Kite"]}`)
    expect browse(dee, "crate={crate}") == ""
    expect dee.put("/local-artists/Kite", "").status() == 204
    expect dee.get("{path}/order").json_at("share") == `{"local":2,"tracks":2}`
  })
}

// The bodies that have `name` in place of one "Name".
fn with_each_name(body: Str, name: Str) -> List<Text> {
  parts = body.split_text(`"Name"`).list()
  List.filled_by(parts.size - 1, i => {
    parts[..i + 1].join(`"Name"`) + json.quote(name) + parts[i + 1..].join(`"Name"`)
  })
}

// Sends `name` in each place that a name is saved, with good ones in the others. There has to be a
// crate and a show to replace.
fn send_everywhere(
  director: TestClient,
  name: Str,
  crate_path: Str,
  show_path: Str,
) -> List<Reply> {
  listing = `{"id":"a","title":"Name","artists":["Kite","Name"],"tags":["Name"],`
    + `"album":{"title":"Name","artist":"Name"},"seconds":9,"explicit":false}`
  crate = `{"name":"Name","artists":["Name"],"tags":["Name"],"except_artists":["Name"]}`

  var replies = with_each_name(listing, name).map(body => add_tracks(director, [body]))
  for body in with_each_name(crate, name) {
    replies.extend([director.post("/crates", body), director.put(crate_path, body)])
  }

  presenter_id = id_of(director, director.name)
  replies.push(director.post("/shows", show(presenter_id, "09:00:00", "10:00:00", name: name)))
  replies.push(director.put(show_path, show(presenter_id, "10:00:00", "11:00:00", name: name)))

  replies + [director.put("/local-artists/{name.percent_encode()}", "")]
}

fn all_that_has_names(client: TestClient, crate_path: Str) -> List<Text> {
  ["/tracks", "/crates", crate_path, "/shows", "/local-artists"].map(path => client.get(path).body)
}

test "a name that nobody can see is refused, and nothing is saved" {
  with_server(() => {
    dee = log_in("dee")
    (crate, booked) =
      ("/crates/{add_crate(dee, jazz_crate)}", book_utc(dee, "18:00:00", "19:00:00"))
    stored = all_that_has_names(dee, crate)
    for name in ["\u{200b}", "\u{0}", "\u{200b} \u{feff}"] {
      expect statuses_of(send_everywhere(dee, name, crate, booked)) == List.filled(16, 400)
    }

    expect all_that_has_names(dee, crate) == stored
    expect send_everywhere(dee, "Kite\u{200b}", crate, booked).all(reply => reply.status() < 300)
  })
}

// Every character that shows nothing, by its kind.
fn unseen_characters() -> List<List<Char>> {
  var spaces = List<Char>(), controls = List<Char>(), ignorables = List<Char>()
  for code in 0..=0x10_ffff {
    c = Char.of(u32(code)) else continue
    if c.is_space() { spaces.push(c) }
    if unicode.category(c) is :control { controls.push(c) }
    if unicode.is_default_ignorable(c) { ignorables.push(c) }
  }

  [spaces, controls, ignorables]
}

test "any mix of unseen characters is answered as a blank name is, and one more makes a name" {
  set_time_limit(120s)
  with_server(() => {
    dee = log_in("dee")
    (crate, booked) =
      ("/crates/{add_crate(dee, jazz_crate)}", book_utc(dee, "18:00:00", "19:00:00"))
    blank = send_everywhere(dee, " ", crate, booked)
    kinds = unseen_characters()
    var rng = random.new(1)
    for _ in 0..40 {
      var name = ""
      for _ in 0..=rng.below(4) {
        kind = kinds[rng.below(kinds.size)]
        name.push_char(kind[rng.below(kind.size)])
      }

      // A path with an ASCII control character gets a 400 of its own, from the server library.
      for i, reply in send_everywhere(dee, name, crate, booked) {
        expect reply.status() == 400
        expect reply.body == blank[i].body or reply.text_at("error") == "odd_path"
      }

      expect add_tracks(dee, [track("a", ["{name}.{name}"])]).status() == 200
    }
  })
}

// Saves rows as an older release did, which took any name that wasn't all spaces.
fn save_old_names(caller: http.Staff<Text>, request: http.Request) -> http.Response {
  unseen: Name = "\u{200b}"
  database.write(request, caller, (state, tx) => {
    state.local_artists.put("kite", "Kite")
    state.local_artists.put("kite\u{9d}", "Kite\u{9d}")
    state.local_artists.put("", unseen)
    state.tracks.put("z", Track {
      title: unseen,
      artists: [unseen],
      album: Album { title: unseen, artist: unseen },
      seconds: 200,
      explicit: false,
      tags: [unseen],
    })

    state.crates.put("old", Crate {
      owner_id: tx.user_id,
      name: unseen,
      artists: [unseen],
      tags: [unseen],
      except_artists: [],
      min_seconds: 1,
      max_seconds: 7_200,
    })

    slot = Slot { start: 0, news: 600 }
    state.shows.put("old", Show { name: unseen, presenter_id: tx.user_id, slot })
    http.empty(204)
  })
}

fn serve_with_old_names() {
  with saved_state.Store = database.open() {
    serve_with(router => router.write("POST /old-names", save_old_names))
  }
}

fn old_or_new_server() -> u8 {
  if Env.get("BUILD") != "old" { return main.main() }
  serve_with_old_names() catch _ { return 1 }
  0
}

test "names that were saved before they'd be refused are still shown, used, replaced and removed" {
  director: List<Str> = ["DIRECTOR_NAME=dee", "DIRECTOR_PASSWORD=dee password"]
  scenarios.run(old_or_new_server, settings: director + ["BUILD=old"], () => {
    dee = set_up_station(Rules {}, [track("k", ["Kite"])])
    expect dee.post("/old-names", "").status() == 204
    start(["BUILD=new"])

    unseen = "\u{200b}"
    for field in ["title", "artists.0", "album.title", "album.artist", "tags.0"] {
      expect dee.get("/tracks/z").text_at(field) == unseen
    }

    for field in ["name", "artists.0", "tags.0"] {
      expect dee.get("/crates/old").text_at(field) == unseen
    }

    expect dee.get("/shows/old").text_at("name") == unseen
    expect browse(dee, "artist=%E2%80%8B") == "z" and browse(dee, "crate=old") == "z"
    expect submit(dee, "/shows/old", "z k").json_at("share") == `{"local":2,"tracks":2}`

    for name in ["%E2%80%8B", "Kite"] { expect dee.delete("/local-artists/{name}").status() == 204 }
    expect dee.delete("/local-artists/%E2%80%8B").status() == 404
    expect dee.get("/local-artists").body == `{"artists":[]}`
    expect add_tracks(dee, [track("z", ["Moth"])]).int_at("replaced") == 1
    expect dee.put("/crates/old", jazz_crate).status() == 200
    expect dee.put("/shows/old", show(id_of(dee, "dee"), "18:00:00", "19:00:00")).status() == 200
  })
}
