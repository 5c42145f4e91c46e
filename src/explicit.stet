// When explicit lyrics may be on the air.
import zone { Zone }
import ./policy { Hours }

const day = 24 * 60 * 60

// How many seconds of these hours are left, at a second of the day. It's 0 outside them.
fn seconds_to_go(hours: Hours, clock: Int) -> Int {
  require 0 <= clock < day

  claim (result > 0) == is_during(hours, clock)
  claim every later in 0..result { is_during(hours, (clock + later) % day) }

  (from, until) = (hours.from.minute * 60, hours.until.minute * 60)
  if clock < until and (from <= clock or until < from) { return until - clock }
  if until < from <= clock { until + day - clock } else { 0 }
}

spec fn is_during(hours: Hours, clock: Int) -> Bool {
  (from, until) = (hours.from.minute * 60, hours.until.minute * 60)
  if from < until { from <= clock < until } else { clock >= from or clock < until }
}

// Whether every second from `start` up to `end` is in one of the hours, by the station's clock.
pub fn allows_explicit(all_hours: [Hours], station: Zone, start: Int, end: Int) -> Bool {
  var now = start
  while now < end {
    moment = Moment.from_seconds(now)
    clock = (now + station.offset_at(moment).seconds).floor_mod(day)
    to_go = all_hours.map(hours => seconds_to_go(hours, clock)).max() else 0
    if to_go == 0 { return false }

    // If the clocks change first, they may jump out of the hours.
    now += to_go
    if station.next_change(moment) is some(change) { now = min(now, change.seconds()) }
  }

  true
}
