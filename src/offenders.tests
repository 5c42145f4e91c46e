import ./samples { between, order }

const two_an_hour = Limit { per: :artist, max_plays: 2, minutes: 60 }

// The indexes of the offenders in `own`, when it's played between the other two.
fn blamed(earlier: Str, own: Str, later: Str, limit: Limit = two_an_hour) -> List<Size> {
  offenders(between(earlier, later, [limit]), order(own)).map(offender => offender.index).sorted()
}

test "the tracks that go over the limit are blamed" {
  expect blamed("", "a1 b a2 a3 c a4", "") == [3, 5]
  expect blamed("a1", "a2 b a3", "") == [2]
}

test "a clash with the next show is blamed on as few tracks as will clear it" {
  expect blamed("", "a1 a2 b", "a3") == [1]
  expect blamed("", "a1 a2 b", "a3 a4") == [0, 1]
  expect blamed("a1", "b a2", "a3") == [1]
}

test "a breach among other shows isn't blamed on this one" {
  expect blamed("a1 a2", "b", "a3").is_empty()
  expect blamed("a1 a2 a3 b", "a4", "", Limit { ..two_an_hour, in_a_row: true }).is_empty()
}

test "a run carries across the news" {
  expect blamed("b a1 a2", "30 a3 b", "", Limit { ..two_an_hour, in_a_row: true }) == [1]
}

test "an album's limit counts a compilation's tracks, and not an artist's singles" {
  expect blamed("aV", "a1 a2 a3 bV cV", "", Limit { ..two_an_hour, per: :album }) == [4]
}

test "a collaboration is blamed once, for each artist who's over" {
  [offender] = offenders(between("ab ab c", "", [two_an_hour]), order("abc")) else panic("not one")
  expect offender.subjects == [:artist("a"), :artist("b")]
}
