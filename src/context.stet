// Everything that a running order is checked against.
import zone { Zone }
import ./explicit { HoursTable, announces_changes, count_out_of_hours, is_all_explicit_time }
import ./plays { Item, Play, Timeline, is_in_time_order, is_laid_out, lay_out, start_of }
import ./policy { Policy }
import ./slots { Slot, last_instant }

// `earlier` and `later` are the plays of the shows on either side, as far as any limit reaches.
pub data Context {
  policy: Policy,
  zone: Zone,  // the one that the policy names
  show_id: Frozen<Text>,
  slot: Slot,
  earlier: List<Play>,
  later: List<Play>,
}
  where is_in_time_order(earlier) and earlier.all(play => play.start <= play.end <= slot.start),
    is_in_time_order(later) and later.all(play => slot.news <= play.start <= play.end)

// What a listener hears if the show plays `items`.
pub fn Context.timeline(self, items: [Item]) -> Timeline {
  claim result.plays.size == @earlier.size + items.size + @later.size
  claim result.plays[..@earlier.size] == @earlier
  claim is_laid_out(result.plays[@earlier.size..@earlier.size + items.size], @show_id, @slot, items)
  claim result.plays[@earlier.size + items.size..] == @later

  // So the claims about a timeline hold for every Context.
  claim never panics
  claim terminates

  Timeline(@earlier + lay_out(@show_id, @slot, items) + @later)
}

// Where the show's item at `index` is in its timeline.
pub fn Context.place_of(self, index: Size) -> Size { @earlier.size + index }

// Whether the item at `index` is explicit, and has any second out of hours.
pub fn Context.is_out_of_hours(self, items: [Item], index: Size) -> Bool {
  require index < items.size

  spec start = @slot.start + items[..index].sum(item => item.seconds())
  spec end = start + items[index].seconds()
  claim if announces_changes(@zone) and end <= last_instant {
    result
      == (items[index] is :song(song)
        and song.is_explicit
        and not is_all_explicit_time(@policy.explicit_hours, @zone, start, end))
  }

  @seconds_out_of_hours(items, index) > 0
}

// How many of its seconds are. Any that would be after the news count too.
pub fn Context.seconds_out_of_hours(self, items: [Item], index: Size) -> Size {
  require index < items.size

  spec start = @slot.start + items[..index].sum(item => item.seconds())
  spec end = start + items[index].seconds()
  claim if announces_changes(@zone) and end <= last_instant {
    result
      == if items[index] is :song(song) and song.is_explicit {
        count_out_of_hours(@policy.explicit_hours, @zone, start, end)
      } else {
        0
      }
  }

  :song(song) = items[index] else return 0
  if not song.is_explicit { return 0 }
  from = start_of(@slot, items, index)
  explicit.seconds_out_of_hours(@policy.explicit_hours, @zone, from, from + song.seconds)
}

// For a search, which tries tracks at many times before they're in any order.
pub fn Context.hours_table(self) -> HoursTable { HoursTable(@policy.explicit_hours, @zone, @slot) }
