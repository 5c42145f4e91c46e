import ./samples { between, hours_of, order, song_in, with_hours }

const once_in_five = Limit { per: :artist, max_plays: 1, minutes: 5 }

fn verdict(context: Context, own: Str, index: Size, song: Str) -> Verdict {
  judge_swap(context, order(own), index, Frozen.of(song_in(song)))
}

test "a replacement can't take over the violation that it's meant to clear" {
  context = between("", "", [once_in_five])
  expect verdict(context, "a1 a2", each(0, 1), "b") == :safe
  expect verdict(context, "a1 a2", each(0, 1), "ba") == :wrong_song
}

test "a shorter track can't pull two others together" {
  context = between("", "", [once_in_five])
  expect verdict(context, "a1 b:310 a2", 1, "c:300") == :safe
  expect verdict(context, "a1 b:310 a2", 1, "c:299") == :wrong_length

  // All four are in a clash already, but not the middle two with each other.
  expect verdict(context, "a1 a2 b:310 a3 a4:30", 2, "c:299") == :wrong_length
}

test "a longer track can't push another too near the next show" {
  context = between("", "a2", [once_in_five])
  expect verdict(context, "b:200 a1", 0, "c:240") == :safe
  expect verdict(context, "b:200 a1", 0, "c:241") == :wrong_length
}

test "a longer track can't push anything past the news, or further past it" {
  context = between("", "", [])
  expect verdict(context, "a 500", 0, "b:100") == :safe
  expect verdict(context, "a 500", 0, "b:101") == :wrong_length
  expect verdict(context, "a 600", 0, "b:60") == :safe
  expect verdict(context, "a 600", 0, "b:61") == :wrong_length
}

test "a shorter track can't pull an explicit one out of its hours" {
  context = with_hours([hours_of("00:11", "01:00")])
  expect verdict(context, "a bX", 0, "c:60") == :safe
  expect verdict(context, "a bX", 0, "c:59") == :wrong_length
}

test "an explicit track's seconds after the news count as out of hours too" {
  context = with_hours([hours_of("00:20", "01:00")])
  expect verdict(context, "a:590 bX", 0, "c:589") == :wrong_length
  expect verdict(with_hours([]), "a:590 bX", 0, "c:540") == :safe
}

test "a local track that the show needs is only replaced by another" {
  var context = between("", "", [])
  context.policy.min_local_percent = 50
  expect verdict(context, "a h1", 1, "h2") == :safe
  expect verdict(context, "a h1", 1, "b") == :wrong_song
}
