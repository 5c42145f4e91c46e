import ./samples { between, order, songs }

test "an artist is left out only if they're at the limit for the whole time" {
  context = between("a1 400 b1", "c1 400 d1", [Limit { per: :artist, max_plays: 1, minutes: 12 }])
  left = shortlist(context, order("e1"), 1, 1_000, songs("a2 b2 c2 d2 e1 e2 f fb"))
  expect left.map(song => song.id).join(" ") == "a2 d2 f"
}
