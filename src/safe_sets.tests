import ./samples { between, order, songs }

const two_an_hour = Limit { per: :artist, max_plays: 2, minutes: 60 }

test "a set may end on the second that the news begins, and no later" {
  context = between("", "", [])
  expect is_safe_set(context, order("a:400"), songs("b:150 c:50"))
  expect not is_safe_set(context, order("a:400"), songs("b:150 c:51"))
}

test "a set can't break a limit for the next show, or among its own tracks" {
  context = between("", "a1 a2", [two_an_hour])
  expect is_safe_set(context, [], songs("b1 b2"))
  expect not is_safe_set(context, [], songs("b1 ba"))
  expect not is_safe_set(context, [], songs("b1 b2 b3"))
}

test "a set may follow a violation, but can't add to it" {
  context = between("", "", [two_an_hour])
  expect is_safe_set(context, order("a1 a2 a3"), songs("b"))
  expect not is_safe_set(context, order("a1 a2 a3"), songs("a4"))
}

test "a set can't be explicit out of hours, or worsen the local share" {
  var context = between("", "", [])
  context.policy.min_local_percent = 50
  expect is_safe_set(context, order("h"), songs("a"))
  expect not is_safe_set(context, order("h"), songs("aX"))
  expect not is_safe_set(context, order("h"), songs("a b"))
  expect is_safe_set(context, order("a b"), songs("c h"))
  expect not is_safe_set(context, order("a b"), songs("c"))
}
