import ./samples { between, hours_of, order, songs, with_hours }

const two_an_hour = Limit { per: :artist, max_plays: 2, minutes: 60 }
const once_in_five = Limit { per: :artist, max_plays: 1, minutes: 5 }

fn may_go(context: Context, own: Str, index: Size, set: Str) -> Bool {
  is_safe_set(context, order(own), index, songs(set))
}

fn may_end(context: Context, own: Str, set: Str) -> Bool {
  may_go(context, own, order(own).size, set)
}

test "a set may end on the second that the news begins, and no later" {
  context = between("", "", [])
  expect may_end(context, "a:400", "b:150 c:50")
  expect not may_end(context, "a:400", "b:150 c:51")
}

test "a set can't break a limit for the next show, or among its own tracks" {
  context = between("", "a1 a2", [two_an_hour])
  expect may_end(context, "", "b1 b2")
  expect not may_end(context, "", "b1 ba")
  expect not may_end(context, "", "b1 b2 b3")
}

test "a set may follow a violation, but can't add to it" {
  context = between("", "", [two_an_hour])
  expect may_end(context, "a1 a2 a3", "b")
  expect not may_end(context, "a1 a2 a3", "a4")
}

test "a set can't be explicit out of hours, or worsen the local share" {
  var context = between("", "", [])
  context.policy.min_local_percent = 50
  expect may_end(context, "h", "a")
  expect not may_end(context, "h", "aX")
  expect not may_end(context, "h", "a b")
  expect may_end(context, "a b", "c h")
  expect not may_end(context, "a b", "c")
}

test "a set can't push the rest of the order past the news" {
  context = between("", "", [])
  expect may_go(context, "a:300 100", each(0, 1), "b:200")
  expect not may_go(context, "a:300 100", each(0, 1), "b:201")
}

test "a set's tracks are kept away from the items after it, where those will then be" {
  context = between("", "", [once_in_five])
  expect may_go(context, "a1", 0, "a2 b:300")
  expect not may_go(context, "a1", 0, "a2 b:299")
}

test "a set can't push a track too near the next show" {
  context = between("", "a2", [once_in_five])
  expect may_go(context, "200 a1", each(0, 1), "b:40")
  expect not may_go(context, "200 a1", each(0, 1), "b:41")
  expect may_end(context, "200 a1", "b:41")
}

test "a set may push a clash along, but can't draw another track into it" {
  context = between("", "a3", [once_in_five])
  expect may_go(context, "a1 300 a2", 0, "b:180")
  expect may_go(context, "100 a1 100 a2", 0, "b:140")
  expect not may_go(context, "100 a1 100 a2", 0, "b:141")
}

test "a set can't push an explicit track out of its hours, or any further out" {
  context = with_hours([hours_of("00:00", "00:12")])
  expect may_go(context, "aX", 0, "b:60")
  expect not may_go(context, "aX", 0, "b:61")
  expect not may_go(context, "61 aX", 0, each("b:1", "b:61"))
  expect may_go(context, "120 aX", 0, "b:61")
}
