// Everything that a running order is checked against.
import ./plays { Item, Play, Timeline, lay_out }
import ./policy { Policy }
import ./slots { Slot }

// `earlier` and `later` are the plays of the shows on either side, as far as any limit reaches.
pub data Context {
  policy: Policy,
  show_id: Frozen<Text>,
  slot: Slot,
  earlier: List<Play>,
  later: List<Play>,
}

// What a listener hears if the show plays `items`.
pub fn Context.timeline(self, items: [Item]) -> Timeline {
  Timeline { plays: @earlier + lay_out(@show_id, @slot, items) + @later }
}

// Where the show's item at `index` is in its timeline.
pub fn Context.place_of(self, index: Size) -> Size { @earlier.size + index }
