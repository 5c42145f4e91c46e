// When explicit lyrics may be on the air.
import zone { Zone }
import ./policy { Hours }
import ./slots { Instant, last_instant }

const day = 24 * 60 * 60

// How many seconds of these hours are left, at a second of the day. It's 0 outside them.
fn seconds_to_go(hours: Hours, clock: Int) -> Int {
  require 0 <= clock < day

  claim (result > 0) == is_during(hours, clock)
  claim every later in 0..result { is_during(hours, (clock + later) % day) }

  (from, until) = (hours.from.minute * 60, hours.until.minute * 60)
  if clock < until and (from <= clock or until < from) { return until - clock }
  if until < from <= clock { until + day - clock } else { 0 }
}

// How many seconds there are until these hours next begin.
fn seconds_to_wait(hours: Hours, clock: Int) -> Int {
  require 0 <= clock < day

  claim if not is_during(hours, clock) {
    result > 0 and every later in 0..result { not is_during(hours, (clock + later) % day) }
  }

  (hours.from.minute * 60 - clock).floor_mod(day)
}

spec fn is_during(hours: Hours, clock: Int) -> Bool {
  (from, until) = (hours.from.minute * 60, hours.until.minute * 60)
  if from < until { from <= clock < until } else { clock >= from or clock < until }
}

// How many seconds the station's clock is ahead of UTC.
spec fn offset_at(station: Zone, second: Instant) -> Int {
  station.offset_at(Moment.from_seconds(second)).seconds
}

spec fn is_explicit_time(all_hours: [Hours], station: Zone, second: Instant) -> Bool {
  all_hours.any(hours => is_during(hours, (second + offset_at(station, second)).floor_mod(86_400)))
}

// The zone's clocks change only when it says that they will. The library doesn't claim that, so
// explicit.tests tries it on every zone.
pub spec fn announces_changes(station: Zone) -> Bool {
  every now: Instant, later: Instant {
    if now <= later
        and not (station.next_change(Moment.from_seconds(now)) is some(change)
          and now < change.seconds() <= later) {
      offset_at(station, later) == offset_at(station, now)
    }
  }
}

pub spec fn is_all_explicit_time(all_hours: [Hours], station: Zone, start: Int, end: Int) -> Bool {
  every second: Instant {
    if start <= second < end { is_explicit_time(all_hours, station, second) }
  }
}

// Whether every second from `start` up to `end` is in one of the hours, by the station's clock.
pub fn allows_explicit(all_hours: [Hours], station: Zone, start: Int, end: Int) -> Bool {
  claim if announces_changes(station) and 0 <= start and end <= last_instant {
    result == is_all_explicit_time(all_hours, station, start, end)
  }

  var now = start
  while now < end {
    invariant if announces_changes(station) and 0 <= start and end <= last_instant {
      start <= now and is_all_explicit_time(all_hours, station, start, now)
    }

    moment = Moment.from_seconds(now)
    clock = (now + station.offset_at(moment).seconds).floor_mod(day)
    to_go = all_hours.map(hours => seconds_to_go(hours, clock)).max() else 0
    if to_go == 0 { return false }

    // If the clocks change first, they may jump out of the hours.
    now += to_go
    if station.next_change(moment) is some(change) { now = min(now, change.seconds()) }
  }

  true
}

// How many of the seconds from `start` up to `end` are in none of the hours.
pub spec fn barred_seconds(all_hours: [Hours], station: Zone, start: Int, end: Int) -> Int {
  decreases end - start

  claim result >= 0 and (result == 0) == is_all_explicit_time(all_hours, station, start, end)

  if end <= start { return 0 }
  is_barred = Instant.of(end - 1) is some(last) and not is_explicit_time(all_hours, station, last)
  barred_seconds(all_hours, station, start, end - 1) + Int(is_barred)
}

// Counts those a stretch at a time. `allows_explicit` is quicker, where the number doesn't matter.
pub fn seconds_outside(all_hours: [Hours], station: Zone, start: Int, end: Int) -> Size {
  claim if announces_changes(station) and 0 <= start and end <= last_instant {
    result == barred_seconds(all_hours, station, start, end)
  }

  var now = start, outside: Size = 0
  while now < end {
    // The seconds before `now` have been counted.
    invariant if announces_changes(station) and 0 <= start and end <= last_instant {
      start <= now <= max(start, end) and outside == barred_seconds(all_hours, station, start, now)
    }

    (is_allowed, until) = stretch_from(all_hours, station, now)
    next = min(until, end)
    proof if announces_changes(station) and 0 <= start and end <= last_instant {
      count_stretch(all_hours, station, start, now, next, is_allowed)
    }

    if not is_allowed { outside += next - now }
    now = next
  }

  outside
}

// Whether `now` is in one of the hours, and the first second at which that may change.
fn stretch_from(all_hours: [Hours], station: Zone, now: Int) -> (Bool, Int) {
  claim if announces_changes(station) and 0 <= now <= last_instant {
    now <= result.1 and is_stretch(all_hours, station, now, result.1, result.0)
  }

  moment = Moment.from_seconds(now)
  clock = (now + station.offset_at(moment).seconds).floor_mod(day)
  to_go = all_hours.map(hours => seconds_to_go(hours, clock)).max() else 0
  to_wait = all_hours.map(hours => seconds_to_wait(hours, clock)).min() else day
  var until = now + if to_go > 0 { to_go } else { to_wait }
  if station.next_change(moment) is some(change) { until = min(until, change.seconds()) }
  (to_go > 0, until)
}

spec fn is_stretch(
  all_hours: [Hours],
  station: Zone,
  from: Int,
  until: Int,
  is_allowed: Bool,
) -> Bool {
  every second: Instant {
    if from <= second < until { is_explicit_time(all_hours, station, second) == is_allowed }
  }
}

proof fn count_stretch(
  all_hours: [Hours],
  station: Zone,
  start: Int,
  from: Int,
  until: Int,
  is_allowed: Bool,
) {
  require 0 <= start <= from <= until <= last_instant
  require is_stretch(all_hours, station, from, until, is_allowed)
  decreases until - from

  claim barred_seconds(all_hours, station, start, until)
    == barred_seconds(all_hours, station, start, from) + if is_allowed { 0 } else { until - from }

  if from < until {
    count_stretch(all_hours, station, start, from, until - 1, is_allowed)
  }
}
