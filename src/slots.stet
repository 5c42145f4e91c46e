// When a show is on the air.

// Seconds since 1970 began, in UTC. Running orders are timed in these, so a change of the clocks
// doesn't affect them.
pub type Instant = Int where 0 <= it <= 250_000_000_000

pub const last_instant: Instant = 250_000_000_000  // in the year 9892
pub const longest_show = 24 * 60 * 60

// A show is on from `start` until the news begins.
pub data Slot { start: Instant, news: Instant } where start < news <= start + longest_show

// Returns none for a time that's out of range, or isn't a whole second.
pub fn instant_of(moment: Moment) -> Instant? {
  if moment.ms() % 1_000 == 0 { Instant.of(moment.seconds()) } else { none }
}

pub fn Slot.between(start: Instant, news: Instant) -> Slot? {
  if start < news <= start + longest_show { Slot { start, news } } else { none }
}

expect instant_of(Moment.from_ms(2_000)) == 2
expect instant_of(Moment.from_ms(each(2_500, -1_000))) is none
expect Slot.between(5, each(4, 5, 6 + longest_show)) is none
expect Slot.between(5, each(6, 5 + longest_show)) is not none
