import ./effort { usual_effort }
import ./policy { ClockTime, Hours, Limit }
import ./samples { between, order, songs }

// Each set as its tracks' ids.
fn sets_for(context: Context, own: Str, catalog: Str, max_tracks: Size = 4) -> List<Text> {
  found = fills(context, order(own), songs(catalog), max_tracks, usual_effort)
  expect found.is_exhaustive
  found.sets.map(set => set.map(song => song.id).join(" "))
}

test "the closest fit comes first, and no track is used twice" {
  context = between("", "", [])
  catalog = "a:300 b:301 c:200 d:100 e:290 f:7 g:150"
  expect sets_for(context, "a:300", catalog) == ["c d", "e f", "g"]
  expect sets_for(context, "a:300", catalog, max_tracks: 1) == ["e", "c", "g"]
}

test "nothing is suggested where there's no gap, or nothing fits" {
  expect sets_for(between("", "", []), each("600", "601", "541"), "a b").is_empty()
  expect sets_for(between("", "", []), "", "").is_empty()
}

test "an explicit track waits for its hours" {
  var context = between("", "", [])
  context.policy.explicit_hours = [
    Hours { from: ClockTime { minute: 17 }, until: ClockTime { minute: 60 } },
  ]
  expect sets_for(context, "300", "aX:180 b:120") == ["b aX"]
}

test "an artist who opens the next show is kept away from it" {
  never_twice = Limit { per: :artist, max_plays: 1, minutes: 60, in_a_row: true }
  expect sets_for(between("b1", "b2", [never_twice]), "c:300", "b3:200 d:100") == ["b3 d"]
}

test "a set brings the local tracks that it needs" {
  var context = between("", "", [])
  context.policy.min_local_percent = 50
  expect sets_for(context, "300", "a:300 b:200 c:100 h:90") == ["b h"]
}

test "a search that runs out of effort says so" {
  found = fills(between("", "", []), [], songs("a:300 b:200 c:100"), 3, 9 * 60)
  expect found.sets.size == 3 and not found.is_exhaustive
}

test "a track that fits by itself is still found when longer sets are allowed" {
  // The longer tracks are all by an artist who's played on both sides of the gap.
  context = between("", "a2", [Limit { per: :artist, max_plays: 2, minutes: 60 }])
  catalog = songs("a3:90 a4:80 a5:70 b:55")
  found = fills(context, order("a1 450"), catalog, each(1..=8), 900)
  expect found.sets == [songs("b:55")]
}
