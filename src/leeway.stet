// How long a set may be, whatever its tracks are. It pushes back the items after it, and they have
// to stay clear of the news, of later shows' plays and of the end of the explicit hours.
import ./context { Context }
import ./plays { Item, seconds_left, stand_ins, start_of }
import ./safe_sets { pushes_plays_together }

// For each length up to the longest, this has the longest that's allowed and isn't over it. Not all
// are, since a push may take an explicit track out of its hours and a longer one back into them.
pub type Leeway { rounded_down: List<Int> } where not rounded_down.is_empty()

// The leeway for a set that goes after the first `index` items.
pub fn Leeway.new(context: Context, items: [Item], index: Size) -> Leeway {
  require index <= items.size

  longest = longest_without_a_breach(context, items, index)
  var rounded_down: List<Int> = [0]
  for length in keeping_to_the_hours(context, items, index, longest) {
    rounded_down.grow_to(length, rounded_down[rounded_down.size - 1])
    rounded_down.push(length)
  }

  Leeway { rounded_down }
}

// This is 0 if there's no room for a set.
pub fn Leeway.longest(self) -> Size { @rounded_down.size - 1 }

pub fn Leeway.longest_up_to(self, seconds: Size) -> Int { @rounded_down[min(seconds, @longest())] }

// A longer push only brings the items nearer to the later shows, so this can search by halves.
fn longest_without_a_breach(context: Context, items: [Item], index: Size) -> Size {
  require index <= items.size

  gap = seconds_left(context.slot, items)
  if gap <= 0 { return 0 }
  if not pushes_plays_together(context, items, index, stand_ins(gap)) { return gap }
  List
    .filled_by(gap - 1, i => i + 1)
    .partition_point(length => not pushes_plays_together(context, items, index, stand_ins(length)))
}

// The lengths from 1 to `longest` that put no more of any explicit track out of hours.
fn keeping_to_the_hours(context: Context, items: [Item], index: Size, longest: Size) -> List<Int> {
  require index <= items.size

  var lengths = List.filled_by(longest, i => i + 1)
  rest = items[index..]
  if longest == 0 or not rest.any(item => item is :song(song) and song.is_explicit) {
    return lengths
  }

  hours = context.hours_table()
  var start = start_of(context.slot, items, index)
  for item in rest {
    end = start + item.seconds()
    if item is :song(song) and song.is_explicit { hours.keep_harmless(edit lengths, start, end) }

    start = end
  }

  lengths
}
