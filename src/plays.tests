const duet = Track {
  title: "Duet",
  artists: ["Kite", "Moth"],
  album: Album { title: "Greatest Hits", artist: "Kite" },
  seconds: 200,
  explicit: false,
}

test "a collaboration is local if any of its artists is" {
  expect song_of("a", duet, Set.of([each("kite", "moth")])).is_local
  expect not song_of("a", duet, Set.of(["greatest hits"])).is_local
}

test "albums with one title are told apart by their artist" {
  subjects = song_of("a", duet, Set()).subjects
  expect subjects.has(album_subject(Album { title: "greatest hits", artist: "KITE" }))
  expect not subjects.has(album_subject(Album { title: "Greatest Hits", artist: "Moth" }))
}

test "an album is one album, whatever the hyphens and widths in its title and artist" {
  expect album_subject(Album { title: "４：４４\u{2014}Live", artist: "Ｊａｙ\u{2010}Z" })
    == album_subject(Album { title: "4:44-Live", artist: "Jay-Z" })
}

test "an item may end on the second that the news begins" {
  slot = Slot { start: 100, news: 160 }
  items: List<Item> = [:talk(20), :talk(40), :talk(1)]
  expect not runs_past_news(slot, items, 1) and runs_past_news(slot, items, 2)
  expect seconds_left(slot, items) == -1
}

test "what runs past the news is cut there" {
  plays =
    lay_out(Frozen.of("drive"), Slot { start: 100, news: 160 }, [:talk(20), :talk(50), :talk(9)])
  expect plays.map(play => (play.start, play.end)) == [(100, 120), (120, 160), (160, 160)]
}
