import ./lookup
import ./policy { Limit }
import ./safe_sets { is_safe_set }
import ./samples { between, hours_of, order, with_hours }
import ./stations { own, some_station }

test "a set may take what time there is, up to where it would push a track into a breach" {
  context = between("", "a2", [Limit { per: :artist, max_plays: 1, minutes: 5 }])
  expect Leeway(context, order("200 a1"), each(0, 1)).longest() == 40
  expect Leeway(context, order("200 a1"), 2).longest() == 340
  expect Leeway(context, order(each("240 a1", "600 b", "540 b")), 0).longest() == 0
}

test "an explicit track may be pushed over the end of its hours, into the next ones" {
  context = with_hours([hours_of("00:00", "00:12"), hours_of("00:14", "00:17")])
  leeway = Leeway(context, order("aX"), 0)
  expect [59, 60, 61, 239, 240, 360, 361].map(seconds => leeway.longest_up_to(seconds))
    == [59, 60, 60, 60, 240, 360, 360]
}

test "an explicit track that's partly out of its hours may be pushed to where no more of it is" {
  context = with_hours([hours_of("00:00", "00:12"), hours_of("00:14", "00:17")])
  leeway = Leeway(context, order("70 aX"), 0)
  expect [1, 159, 160, 300, 301].map(seconds => leeway.longest_up_to(seconds))
    == [0, 0, 160, 300, 300]
}

test "a length is allowed just if a set that long, of tracks that break no rule, is safe" (
  seed: u64,
) {
  var (context, items) = lookup.order_in_context(some_station(seed), own)
  context.policy.min_local_percent = 0
  for index in 0..=items.size {
    leeway = Leeway(context, items, index)
    var longest = 0
    for length in 1..=301 {
      if is_safe_set(context, items, index, stand_ins(length)) { longest = length }
      expect leeway.longest_up_to(length) == longest
    }
  }
}
