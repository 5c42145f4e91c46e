// Helpers that the tests of several modules share.
import zone
import ./context { Context }
import ./names { Album, Name }
import ./plays { Item, Song, lay_out, song_of }
import ./policy { ClockTime, ExplicitHours, Hours, Limits, Policy }
import ./slots { Slot }
import ./tracks { Seconds, Track, TrackId }

// Makes a track from an id such as "ab1". Each lower-case letter credits an artist, and "h" is the
// local one. An "X" makes it explicit, and a "V" puts it on a compilation.
pub fn song(id: TrackId, seconds: Seconds = 60) -> Song {
  artists: List<Name> = id.char_list().filter(c => c is 'a'..='z').map(c => "{c}")
  album = if id.has('V') { some(Album<Name> { title: "Hits", artist: "Various" }) } else { none }
  song_of(id, Track { title: id, artists, album, seconds, explicit: id.has('X') }, Set.of(["h"]))
}

// Each word is a track's id, as in "a1" or with its length "a1:200", or some seconds of talk.
pub fn order(words: Str) -> List<Item> {
  words.words().map(word => match word.to_int() {
    some(seconds) => Item.talk(seconds)
    none => Item.song(Frozen.of(song_in(word)))
  })
}

pub fn songs(words: Str) -> List<Frozen<Song>> {
  words.words().map(word => Frozen.of(song_in(word)))
}

pub fn song_in(word: Str) -> Song {
  (id, seconds) = word.cut(':')
  song(id, (seconds else "60").to_int() else panic("a length is a number"))
}

pub fn hours_of(from: Str, until: Str) -> Hours {
  Hours {
    from: ClockTime.read(from) else panic("not a time"),
    until: ClockTime.read(until) else panic("not a time"),
  }
}

// The middle one of three ten-minute shows, which are on from midnight UTC.
pub fn between(earlier: Str, later: Str, limits: Limits) -> Context {
  Context {
    policy: Policy { time_zone: "UTC", limits, explicit_hours: [], min_local_percent: 0 },
    zone: zone.Zone.new_utc(),
    show_id: Frozen.of("own"),
    slot: Slot { start: 600, news: 1_200 },
    earlier: lay_out(Frozen.of("earlier"), Slot { start: 0, news: 600 }, order(earlier)),
    later: lay_out(Frozen.of("later"), Slot { start: 1_200, news: 1_800 }, order(later)),
  }
}

// The same show, from 00:10 to 00:20, with these explicit hours and nothing on either side.
pub fn with_hours(all_hours: ExplicitHours) -> Context {
  var context = between("", "", [])
  context.policy.explicit_hours = all_hours
  context
}
