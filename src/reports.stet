// What a presenter is told about their running order. Positions count from 1.
import error
import json { Json }
import ./catalog { Listing, listing_of }
import ./lookup
import ./plays { Item, runs_past_news, seconds_left, start_of }
import ./schedule { ShowView, view_of }
import ./slots { Slot }
import ./state { State }

pub data Report {
  show: ShowView,
  items: List<ItemView>,
  seconds_left: Int,
  violations: List<Violation>,
}

pub Report is Json

// Talk has no `track`.
pub data ItemView { position: Int, starts_at: Moment, seconds: Int, track: Listing? }

pub type Rule = past_news
pub data Violation { rule: Rule, position: Int, message: Text }

pub fn report_on(state: State, show_id: Str) -> Report {
  show = error.found(state.shows.get(show_id))
  items = lookup.items_of(state, show_id, lookup.local_keys(state))
  var views = List<ItemView>(), violations = List<Violation>()
  for index, item in items {
    track = track_of(state, item)
    starts_at = Moment.from_seconds(start_of(show.slot, items, index))
    views.push(ItemView { position: index + 1, starts_at, seconds: item.seconds(), track })
    if runs_past_news(show.slot, items, index) { violations.push(overrun(show.slot, items, index)) }
  }

  Report {
    show: view_of(show_id, show),
    items: views,
    seconds_left: seconds_left(show.slot, items),
    violations,
  }
}

fn track_of(state: State, item: Item) -> Listing? {
  :song(song) = item else return none
  listing_of(song.id, lookup.ordered_track(state, song.id))
}

fn overrun(slot: Slot, items: [Item], index: Size) -> Violation {
  late = -seconds_left(slot, items[..index + 1])
  message = "This ends {late.with_noun("second", "seconds")} after the news begins."
  Violation { rule: :past_news, position: index + 1, message }
}
