// Bounds the work of a search, so that a hard case gets a prompt answer. Work is counted and not
// timed, so the same question always gets the same answer. A unit is about one look at one play.
import ./context { Context }
import ./plays { Item }

// This is about a second's work. A search can take longer, since it isn't charged for gathering the
// plays, or for checking the whole show once for each replacement that it offers. And the
// shares for each size of set add up to nearly three times this.
pub const usual_effort = 30_000_000

pub type Effort { left: Int }

pub fn Effort.new(units: Int) -> Effort { Effort { left: units } }

// Returns false, now and from then on, if there wasn't that much left.
pub fn Effort.spend(edit self, units: Int) -> Bool {
  @left -= units
  not @is_spent()
}

pub fn Effort.is_spent(self) -> Bool { @left < 0 }

// What it takes to check one track against the timeline for these items.
pub fn cost_of_check(context: Context, items: [Item]) -> Int {
  plays = context.timeline(items).plays
  50 + plays.sum(play => if play.item is :song(song) { 2 + song.subjects.size } else { 2 })
}
