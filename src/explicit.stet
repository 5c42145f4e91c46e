// When explicit lyrics may be on the air.
import zone { Zone }
import ./policy { Hours }
import ./slots { Instant, last_instant }

const day = 24 * 60 * 60

// How many seconds of these hours are left, at a second of the day. It's 0 outside them.
fn seconds_to_go(hours: Hours, clock: Int) -> Int {
  require 0 <= clock < day

  claim (result > 0) == is_during(hours, clock)
  claim every later in 0..result { is_during(hours, (clock + later) % day) }

  (from, until) = (hours.from.minute * 60, hours.until.minute * 60)
  if clock < until and (from <= clock or until < from) { return until - clock }
  if until < from <= clock { until + day - clock } else { 0 }
}

spec fn is_during(hours: Hours, clock: Int) -> Bool {
  (from, until) = (hours.from.minute * 60, hours.until.minute * 60)
  if from < until { from <= clock < until } else { clock >= from or clock < until }
}

// How many seconds the station's clock is ahead of UTC.
spec fn offset_at(station: Zone, second: Instant) -> Int {
  station.offset_at(Moment.from_seconds(second)).seconds
}

spec fn is_explicit_time(all_hours: [Hours], station: Zone, second: Instant) -> Bool {
  all_hours.any(hours => is_during(hours, (second + offset_at(station, second)).floor_mod(86_400)))
}

// The zone's clocks change only when it says that they will. The library doesn't claim that, so
// explicit.tests tries it on every zone.
pub spec fn announces_changes(station: Zone) -> Bool {
  every now: Instant, later: Instant {
    if now <= later
        and not (station.next_change(Moment.from_seconds(now)) is some(change)
          and now < change.seconds() <= later) {
      offset_at(station, later) == offset_at(station, now)
    }
  }
}

pub spec fn is_all_explicit_time(all_hours: [Hours], station: Zone, start: Int, end: Int) -> Bool {
  every second: Instant {
    if start <= second < end { is_explicit_time(all_hours, station, second) }
  }
}

// Whether every second from `start` up to `end` is in one of the hours, by the station's clock.
pub fn allows_explicit(all_hours: [Hours], station: Zone, start: Int, end: Int) -> Bool {
  claim if announces_changes(station) and 0 <= start and end <= last_instant {
    result == is_all_explicit_time(all_hours, station, start, end)
  }

  var now = start
  while now < end {
    invariant if announces_changes(station) and 0 <= start and end <= last_instant {
      start <= now and is_all_explicit_time(all_hours, station, start, now)
    }

    moment = Moment.from_seconds(now)
    clock = (now + station.offset_at(moment).seconds).floor_mod(day)
    to_go = all_hours.map(hours => seconds_to_go(hours, clock)).max() else 0
    if to_go == 0 { return false }

    // If the clocks change first, they may jump out of the hours.
    now += to_go
    if station.next_change(moment) is some(change) { now = min(now, change.seconds()) }
  }

  true
}
