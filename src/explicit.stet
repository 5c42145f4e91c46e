// When explicit lyrics may be on the air. A second that's in none of the station's explicit hours
// is "out of hours", and only `stretch_from` reads the clock to tell.
import zone { Zone }
import ./plays { Song }
import ./policy { Hours }
import ./slots { Instant, Slot, last_instant }

const day = 24 * 60 * 60

// How many seconds of these hours are left, at a second of the day. It's 0 if they aren't on.
fn seconds_to_go(hours: Hours, clock: Int) -> Int {
  require 0 <= clock < day

  claim (result > 0) == is_during(hours, clock)
  claim every later in 0..result { is_during(hours, (clock + later) % day) }

  (from, until) = (hours.from.minute * 60, hours.until.minute * 60)
  if clock < until and (from <= clock or until < from) { return until - clock }
  if until < from <= clock { until + day - clock } else { 0 }
}

// How many seconds there are until these hours next begin.
fn seconds_to_wait(hours: Hours, clock: Int) -> Int {
  require 0 <= clock < day

  claim if not is_during(hours, clock) {
    result > 0 and every later in 0..result { not is_during(hours, (clock + later) % day) }
  }

  (hours.from.minute * 60 - clock).floor_mod(day)
}

spec fn is_during(hours: Hours, clock: Int) -> Bool {
  (from, until) = (hours.from.minute * 60, hours.until.minute * 60)
  if from < until { from <= clock < until } else { clock >= from or clock < until }
}

// How many seconds the station's clock is ahead of UTC.
spec fn offset_at(station: Zone, second: Instant) -> Int {
  station.offset_at(Moment.from_seconds(second)).seconds
}

spec fn is_explicit_time(all_hours: [Hours], station: Zone, second: Instant) -> Bool {
  all_hours.any(hours => is_during(hours, (second + offset_at(station, second)).floor_mod(86_400)))
}

// The zone's clocks change only when it says that they will. The library doesn't claim that, so
// explicit.tests tries it on every zone.
pub spec fn announces_changes(station: Zone) -> Bool {
  every now: Instant, later: Instant {
    if now <= later
        and not (station.next_change(Moment.from_seconds(now)) is some(change)
          and now < change.seconds() <= later) {
      offset_at(station, later) == offset_at(station, now)
    }
  }
}

pub spec fn is_all_explicit_time(all_hours: [Hours], station: Zone, start: Int, end: Int) -> Bool {
  every second: Instant {
    if start <= second < end { is_explicit_time(all_hours, station, second) }
  }
}

// How many of the seconds from `start` up to `end` are out of hours.
pub spec fn count_out_of_hours(all_hours: [Hours], station: Zone, start: Int, end: Int) -> Int {
  decreases end - start

  claim result >= 0 and (result == 0) == is_all_explicit_time(all_hours, station, start, end)

  if end <= start { return 0 }
  is_out = Instant.of(end - 1) is some(last) and not is_explicit_time(all_hours, station, last)
  count_out_of_hours(all_hours, station, start, end - 1) + Int(is_out)
}

// Counts those a stretch at a time.
pub fn seconds_out_of_hours(all_hours: [Hours], station: Zone, start: Int, end: Int) -> Size {
  claim if announces_changes(station) and 0 <= start and end <= last_instant {
    result == count_out_of_hours(all_hours, station, start, end)
  }

  var now = start, count: Size = 0
  while now < end {
    // The seconds before `now` have been counted.
    invariant if announces_changes(station) and 0 <= start and end <= last_instant {
      start <= now <= max(start, end)
        and count == count_out_of_hours(all_hours, station, start, now)
    }

    (is_in_hours, until) = stretch_from(all_hours, station, now)
    next = min(until, end)
    proof if announces_changes(station) and 0 <= start and end <= last_instant {
      count_stretch(all_hours, station, start, now, next, is_in_hours)
    }

    if not is_in_hours { count += next - now }
    now = next
  }

  count
}

// Has that count ready for any part of a slot. A search may ask for millions of them, which is too
// many to read the clock for each. `so_far` is the count from `start` up to each second.
pub type HoursTable { start: Int, so_far: List<Size> }

pub fn HoursTable.new(all_hours: [Hours], station: Zone, slot: Slot) -> HoursTable {
  claim result.start == slot.start and result.so_far.size == slot.news - slot.start + 1
  claim if announces_changes(station) {
    every i, count in result.so_far {
      count == count_out_of_hours(all_hours, station, slot.start, slot.start + i)
    }
  }

  var so_far: List<Size> = [0], count: Size = 0
  so_far.reserve(slot.news - slot.start)
  var (is_in_hours, until) = stretch_from(all_hours, station, slot.start)
  for second in slot.start..slot.news {
    invariant so_far.size == second - slot.start + 1
    invariant if announces_changes(station) {
      is_stretch(all_hours, station, second, until, is_in_hours)
        and count == count_out_of_hours(all_hours, station, slot.start, second)
        and every i, earlier in so_far {
          earlier == count_out_of_hours(all_hours, station, slot.start, slot.start + i)
        }
    }

    if second >= until {
      (is_in_hours, until) = stretch_from(all_hours, station, second)
    }

    if not is_in_hours { count += 1 }
    so_far.push(count)
  }

  HoursTable { start: slot.start, so_far }
}

// Both times have to be within the slot.
pub fn HoursTable.seconds_out_of_hours(self, start: Int, end: Int) -> Int {
  @so_far[end - @start] - @so_far[start - @start]
}

// Keeps just the delays that put no more of the seconds from `start` up to `end` out of hours.
pub fn HoursTable.keep_harmless(self, edit delays: List<Int>, start: Int, end: Int) {
  // A long order has tens of millions to try. With two slices of one size, each takes just one test
  // of its bounds.
  ends = @so_far[end - @start..]
  starts = @so_far[start - @start..][..ends.size]
  undelayed = @seconds_out_of_hours(start, end)
  delays.retain(delay => ends[delay] - starts[delay] <= undelayed)
}

// Whether the song could begin at `start`, with no explicit lyrics out of hours.
pub fn HoursTable.allows(self, song: Song, start: Int) -> Bool {
  not song.is_explicit or @seconds_out_of_hours(start, start + song.seconds) == 0
}

// Whether `now` is in one of the hours, and the first second at which that may change.
fn stretch_from(all_hours: [Hours], station: Zone, now: Int) -> (Bool, Int) {
  claim if announces_changes(station) and 0 <= now <= last_instant {
    result.0 == is_explicit_time(all_hours, station, now)
      and now <= result.1
      and is_stretch(all_hours, station, now, result.1, result.0)
  }

  moment = Moment.from_seconds(now)
  clock = (now + station.offset_at(moment).seconds).floor_mod(day)
  to_go = all_hours.map(hours => seconds_to_go(hours, clock)).max() else 0
  to_wait = all_hours.map(hours => seconds_to_wait(hours, clock)).min() else day
  var until = now + if to_go > 0 { to_go } else { to_wait }

  // If the clocks change first, they may jump into or out of the hours.
  if station.next_change(moment) is some(change) { until = min(until, change.seconds()) }
  (to_go > 0, until)
}

spec fn is_stretch(
  all_hours: [Hours],
  station: Zone,
  from: Int,
  until: Int,
  is_in_hours: Bool,
) -> Bool {
  every second: Instant {
    if from <= second < until { is_explicit_time(all_hours, station, second) == is_in_hours }
  }
}

proof fn count_stretch(
  all_hours: [Hours],
  station: Zone,
  start: Int,
  from: Int,
  until: Int,
  is_in_hours: Bool,
) {
  require 0 <= start <= from <= until <= last_instant
  require is_stretch(all_hours, station, from, until, is_in_hours)
  decreases until - from

  claim count_out_of_hours(all_hours, station, start, until)
    == count_out_of_hours(all_hours, station, start, from)
      + if is_in_hours { 0 } else { until - from }

  if from < until {
    count_stretch(all_hours, station, start, from, until - 1, is_in_hours)
  }
}

pub proof fn table_has_the_same_counts(
  all_hours: [Hours],
  station: Zone,
  slot: Slot,
  start: Int,
  end: Int,
) {
  require announces_changes(station), slot.start <= start <= end <= slot.news

  claim HoursTable(all_hours, station, slot).seconds_out_of_hours(start, end)
    == count_out_of_hours(all_hours, station, start, end)

  // The table has the counts from the slot's start, so this one is the difference of two of those.
  counts_add_up(all_hours, station, slot.start, start, end)
}

pub proof fn table_allows_just_what_is_in_hours(
  all_hours: [Hours],
  station: Zone,
  slot: Slot,
  song: Song,
  start: Int,
) {
  require announces_changes(station), slot.start <= start, start + song.seconds <= slot.news

  claim HoursTable(all_hours, station, slot).allows(song, start)
    == (not song.is_explicit
      or is_all_explicit_time(all_hours, station, start, start + song.seconds))

  counts_add_up(all_hours, station, slot.start, start, start + song.seconds)
}

proof fn counts_add_up(all_hours: [Hours], station: Zone, start: Int, middle: Int, end: Int) {
  require start <= middle <= end
  decreases end - middle

  claim count_out_of_hours(all_hours, station, start, end)
    == count_out_of_hours(all_hours, station, start, middle)
      + count_out_of_hours(all_hours, station, middle, end)

  if middle < end { counts_add_up(all_hours, station, start, middle, end - 1) }
}
