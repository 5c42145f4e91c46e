import time
import tzdata
import ./policy { ClockTime }
import ./samples { hours_of }

fn chicago() -> Zone { tzdata.load("America/Chicago") else panic("no such zone") }

fn seconds_at(timestamp: Str) -> Int { (time.parse(timestamp) else panic("not a time")).seconds() }

// The table is for a slot that begins an hour earlier.
fn from_table(all_hours: [Hours], start: Int, end: Int) -> Int {
  HoursTable(all_hours, chicago(), Slot { start: start - 3_600, news: end })
    .seconds_out_of_hours(start, end)
}

fn allows(all_hours: [Hours], timestamp: Str, seconds: Int) -> Bool {
  start = seconds_at(timestamp)
  count = seconds_out_of_hours(all_hours, chicago(), start, start + seconds)
  expect from_table(all_hours, start, start + seconds) == count
  count == 0
}

test "a track has to be inside the hours from its first second to its last" {
  night = [hours_of("22:00", "06:00")]
  expect not allows(night, "2027-03-02T21:59:59-06:00", 200)
  expect allows(night, "2027-03-02T22:00:00-06:00", 200)
  expect allows(night, "2027-03-02T23:59:00-06:00", 200)
  expect allows(night, "2027-03-03T05:57:00-06:00", 180)
  expect not allows(night, "2027-03-03T05:57:00-06:00", 181)
  expect allows(night, "2027-07-02T22:00:00-05:00", 200)
  expect not allows(night, "9891-07-02T21:59:59-05:00", 200)
}

test "hours can be none, the whole day, or several that meet" {
  expect not allows([], "2027-03-02T23:00:00-06:00", 1)
  expect allows([hours_of("00:00", "24:00")], "2027-03-02T23:59:00-06:00", 200)
  expect allows(
    [hours_of("00:00", "01:00"), hours_of("23:00", "00:00")],
    "2027-03-02T23:59:00-06:00",
    200,
  )
}

test "a change of the clocks can end the hours in the middle of a track" {
  expect not allows([hours_of("22:00", "02:30")], "2027-03-14T01:59:00-06:00", 61)
  expect not allows([hours_of("01:30", "06:00")], "2027-11-07T01:59:00-05:00", 61)
}

type HalfHour = Int where 0 <= it < 48

type Nearby = Int where -300 <= it <= 300

type Length = Int where 1 <= it <= 150

test "it agrees with looking at the clock each minute" (
  ranges: [(HalfHour, HalfHour); 3],
  minutes_after: Nearby,
  minutes: Length,
  is_spring: Bool,
) {
  station = chicago()
  kept = ranges.filter(((from, until)) => from != until)
  all_hours = kept.map(((from, until)) => Hours {
    from: ClockTime { minute: from * 30 },
    until: ClockTime { minute: until * 30 },
  })

  change = seconds_at(if is_spring { "2027-03-14T08:00:00Z" } else { "2027-11-07T07:00:00Z" })
  start = change + minutes_after * 60

  var count = 0
  for minute in 0..minutes {
    clock = station.to_local(Moment.from_seconds(start + minute * 60)).time
    now = clock.hour * 2 + clock.minute / 30
    if not kept.any(((from, until)) => (now - from).floor_mod(48) < (until - from).floor_mod(48)) {
      count += 60
    }
  }

  expect from_table(all_hours, start, start + minutes * 60) == count
  expect seconds_out_of_hours(all_hours, station, start, start + minutes * 60) == count
}

// The proofs about the hours take `announces_changes` for granted. This tries it each week, and
// on the last second before each change, in a year that's listed and in years that follow a rule.
test "every zone's clocks change only when it says that they will" {
  set_time_limit(120s)
  for name in tzdata.names() {
    station = tzdata.load(name) else panic("it was listed")
    for year in [2027, 2050, 9891] {
      var now = seconds_at("{year}-01-01T00:00:00Z")
      end = now + 366 * day
      while now < end {
        moment = Moment.from_seconds(now)
        next = min(station.next_change(moment)?.seconds() else end, now + 7 * day)
        expect next > now
        expect station.offset_at(Moment.from_seconds(next - 1)) == station.offset_at(moment)
        now = next
      }
    }
  }
}
