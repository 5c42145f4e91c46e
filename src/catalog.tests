import ./lookup

test "an artist saved under an older release's keys is still local, and can be removed" {
  var state = State {}
  track = Track { title: "Song", artists: ["Low Tide"], album: none, seconds: 9, explicit: false }
  state.tracks.put("a", track)
  state.local_artists.put("old key 1", "LOW TIDE")
  state.local_artists.put("old key 2", "low  tide")
  state.local_artists.put("old key 3", "Kite")
  expect lookup.suggestible_songs(state)[0].is_local

  expect unlist(edit state, "Low Tide")
  expect not lookup.suggestible_songs(state)[0].is_local
  expect state.local_artists.all().values() == ["Kite"]
}

test "two spellings that an older release listed apart are one local artist" {
  var state = State {}
  track = Track { title: "Song", artists: ["Ｊay-Z"], album: none, seconds: 9, explicit: false }
  state.tracks.put("a", track)
  state.local_artists.put("jay-z", "Jay-Z")
  state.local_artists.put("jay\u{2010}z", "Jay\u{2010}Z")
  expect lookup.suggestible_songs(state)[0].is_local

  expect unlist(edit state, "Jay-Z")
  expect state.local_artists.all().values().is_empty()
}
