import ./samples { between, order, songs }

// The ids that are left for a set of up to `longest` seconds, after the first `index` items.
fn left_for_set(context: Context, own: Str, index: Size, longest: Size, catalog: Str) -> Text {
  shortlist_for_set(context, order(own), index, longest, songs(catalog))
    .map(song => song.id)
    .join(" ")
}

test "an artist is left out only if they're at the limit for the whole time" {
  context = between("a1 400 b1", "c1 400 d1", [Limit { per: :artist, max_plays: 1, minutes: 12 }])
  expect left_for_set(context, "e1", 1, 341, "a2 b2 c2 d2 e1 e2 f fb") == "a2 d2 f"
}

test "an artist who follows a set is left out only if no push could take them far enough away" {
  context = between("", "", [Limit { per: :artist, max_plays: 1, minutes: 3 }])
  expect left_for_set(context, "a b c", 0, 120, "a2 b2 c2") == "c2"
  expect left_for_set(context, "a b c", 0, 121, "a2 b2 c2") == "b2 c2"
}

test "the plays that follow a set count together with those before it, or in the next show" {
  context = between("a1", "b1", [Limit { per: :artist, max_plays: 2, minutes: 60 }])
  expect left_for_set(context, "c1 a2 b2 c2 d", 1, 300, "a3 b3 c3 d2") == "d2"
}
