// The rules that the music director sets, from the streaming license and the station's own policy.
import json { Json }
import time

pub type Per = artist | album
pub type PlayCount = Int where 1 <= it <= 1_000
pub type Minutes = Int where 1 <= it <= 7 * 24 * 60

// No period of `minutes` may have more than `max_plays` tracks by one artist, or from one album.
// With `in_a_row`, they only count together if no other track comes between them.
pub data Limit is Json { per: Per, max_plays: PlayCount, minutes: Minutes, in_a_row: Bool = false }

pub fn Limit.seconds(self) -> Int { @minutes * 60 }

pub type MinuteOfDay = Int where 0 <= it <= 24 * 60

// A time on the station's clock, from 00:00 to 24:00.
pub data ClockTime { minute: MinuteOfDay }

pub ClockTime is Shown {
  fn text(self) -> Text { "{(@minute / 60).zero_pad(2)}:{(@minute % 60).zero_pad(2)}" }
}

pub ClockTime is FromText {
  misfit = "must be a time from 00:00 to 24:00"

  fn read(text: Str) -> ClockTime? {
    if text == "24:00" { return ClockTime { minute: 24 * 60 } }
    if text.size != 5 { return none }
    clock = try time.TimeOfDay.parse(text)
    ClockTime { minute: clock.hour * 60 + clock.minute }
  }
}

// A part of each day, which runs over midnight if `until` is before `from`. Equal times are refused
// because they could mean either always or never.
pub data Hours { from: ClockTime, until: ClockTime }
  where from != until and from.minute < 24 * 60, "must start before 24:00, and end at another time"

pub Hours is Json

pub type Percent = Int where 0 <= it <= 100
pub type Limits = List<Limit> where it.size <= 16, "can't have more than 16 limits"
pub type ExplicitHours = List<Hours> where it.size <= 24, "can't have more than 24 ranges"

// No field has a default, so that leaving one out can't turn a rule off.
pub data Policy {
  time_zone: Text,
  limits: Limits,
  explicit_hours: ExplicitHours,
  min_local_percent: Percent,
}

pub Policy is Json

test "a clock time reads back" (clock: ClockTime) { expect ClockTime.read("{clock}") == clock }
expect ClockTime.read(each("", "6:00", "24:01", "22:60", "22:00:30")) is none
