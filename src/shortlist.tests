import ./samples { between, order, songs }

test "an artist is left out only if they're at the limit for the whole time" {
  context = between("a1 400 b1", "c1 400 d1", [Limit { per: :artist, max_plays: 1, minutes: 12 }])
  left = shortlist(context, order("e1"), 1, 1_000, songs("a2 b2 c2 d2 e1 e2 f fb"))
  expect left.map(song => song.id).join(" ") == "a2 d2 f"
}

test "an artist who follows a set is left out only if no push could take them far enough away" {
  context = between("", "", [Limit { per: :artist, max_plays: 1, minutes: 3 }])
  expect used_up_by_rest(context, order("a b c"), 0, 120).keys() == [:artist("a"), :artist("b")]
  expect used_up_by_rest(context, order("a b c"), 0, 121).keys() == [:artist("a")]
}

test "the plays that follow a set count together with those before it, or in the next show" {
  context = between("a1", "b1", [Limit { per: :artist, max_plays: 2, minutes: 60 }])
  expect used_up_by_rest(context, order("c1 a2 b2 c2 d"), 1, 300)
    == Set.of(["a", "b", "c"].map(name => Subject.artist(name)))
}
