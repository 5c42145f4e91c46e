import ./effort { usual_effort }
import ./policy { Limit }
import ./samples { between, hours_of, order, songs, with_hours }

// Each set as its tracks' ids. They go at the "^" in `own`, or else at its end.
fn sets_for(context: Context, own: Str, catalog: Str, max_tracks: Size = 4) -> List<Text> {
  (items, index) = (order(own.replace("^", "")), order(own.cut('^').0).size)
  found = fills(context, items, index, songs(catalog), max_tracks, usual_effort)
  expect found.is_exhaustive
  found.sets.map(set => set.map(song => song.id).join(" "))
}

test "the closest fit comes first, and no track is used twice" {
  context = between("", "", [])
  catalog = "a:300 b:301 c:200 d:100 e:290 f:7 g:150"
  expect sets_for(context, "a:300", catalog) == ["c d", "e f", "g"]
  expect sets_for(context, "a:300", catalog, max_tracks: 1) == ["e", "c", "g"]
}

test "nothing is suggested where there's no gap, or nothing fits" {
  expect sets_for(between("", "", []), each("600", "601", "541"), "a b").is_empty()
  expect sets_for(between("", "", []), "", "").is_empty()
}

test "an explicit track waits for its hours" {
  context = with_hours([hours_of("00:17", "01:00")])
  expect sets_for(context, "300", "aX:180 b:120") == ["b aX"]
}

test "an artist who opens the next show is kept away from it" {
  never_twice = Limit { per: :artist, max_plays: 1, minutes: 60, in_a_row: true }
  expect sets_for(between("b1", "b2", [never_twice]), "c:300", "b3:200 d:100") == ["b3 d"]
}

test "a set brings the local tracks that it needs" {
  var context = between("", "", [])
  context.policy.min_local_percent = 50
  expect sets_for(context, "300", "a:300 b:200 c:100 h:90") == ["b h"]
}

test "a search that runs out of effort says so" {
  found = fills(between("", "", []), [], 0, songs("a:300 b:200 c:100"), 3, 9 * 60)
  expect found.sets.size == 3 and not found.is_exhaustive
}

test "a track that fits by itself is still found when longer sets are allowed" {
  // The longer tracks are all by an artist who's played on both sides of the gap.
  context = between("", "a2", [Limit { per: :artist, max_plays: 2, minutes: 60 }])
  catalog = songs("a3:90 a4:80 a5:70 b:55")
  found = fills(context, order("a1 450"), 2, catalog, each(1..=8), 900)
  expect found.sets == [songs("b:55")]
}

test "an artist who follows the set is kept far enough from it, however long it turns out" {
  context = between("", "", [Limit { per: :artist, max_plays: 1, minutes: 3 }])
  expect sets_for(context, "200 ^ a1:100", "a2:100 b:180") == ["a2 b"]

  // The longest track would be enough to keep them apart, but it's explicit.
  expect sets_for(context, "200 ^ a1:100", "a2:100 bX:200 c:179") == ["c"]
}

test "a set ends short of the news if the tracks after it can't be pushed that far" {
  context = between("", "a2", [Limit { per: :artist, max_plays: 1, minutes: 5 }])
  expect sets_for(context, "^ a1:100", "b:500 c:201 d:120 e:80 f:150") == ["d e", "f"]
}

test "a set has a length that keeps an explicit track after it in its hours" {
  context = with_hours([hours_of("00:00", "00:12"), hours_of("00:15", "00:17")])
  expect sets_for(context, "^ aX", "b:361 c:200 d:150 e:100 f:55") == ["c e f"]
  expect sets_for(context, "^ aX", "b:361 c:200 d:150 e:100 f:55", max_tracks: 2) == ["c d", "f"]
}

test "no effort goes on the tracks of an artist who's at the limit after the set" {
  context = between("", "", [Limit { per: :artist, max_plays: 1, minutes: 60 }])
  catalog = songs(List.filled_by(50, i => "a{i}:{200 + i}").join(" ") + " b:150 c:100")
  found = fills(context, order("290 a"), 1, catalog, 2, 900)
  expect found.sets == [songs("b:150 c:100")] and found.is_exhaustive
}
