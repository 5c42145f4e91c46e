// A slow, plain version of the rules, which shares no logic with the real one. It listens to the
// whole schedule, as a licensor would, and writes down what's wrong. Its stations spell names in
// ASCII.
import json { Json }
import ./policy { Policy }
import ./state { Entry, Order, State }
import ./tracks { Track }

// A rule, and the plays that break it together. A play is named by its show, position and entry.
// `seconds` is how much of an explicit track is out of hours.
pub data Fault { rule: Text, limit: Int = 0, about: Text = "", plays: List<Text>, seconds: Int = 0 }

data Heard { name: Text, track: Track, start: Int, end: Int, airs: Bool }

pub fn play_name(show_id: Str, position: Int, entry: Entry) -> Text {
  "{show_id} {position} {entry}"
}

pub fn entries_of(state: State, show_id: Str) -> List<Entry> {
  state.orders.get(show_id)?.entries else []
}

fn policy_of(state: State) -> Policy { state.policy else panic("there are no rules") }

fn track_of(state: State, entry: Entry) -> Track? {
  if entry is :track(id) { state.tracks.get(id) } else { none }
}

pub fn length_of(state: State, entry: Entry) -> Int {
  if entry is :talk(seconds) {
    seconds
  } else {
    track_of(state, entry)?.seconds else panic("no track")
  }
}

pub fn seconds_left(state: State, show_id: Str) -> Int {
  slot = state.shows.get(show_id)?.slot else panic("no show")
  slot.news - slot.start - entries_of(state, show_id).sum(entry => length_of(state, entry))
}

pub fn start_of(state: State, show_id: Str, position: Int) -> Int {
  slot = state.shows.get(show_id)?.slot else panic("no show")
  slot.start + entries_of(state, show_id)[..position - 1].sum(entry => length_of(state, entry))
}

pub fn is_local(state: State, entry: Entry) -> Bool {
  track_of(state, entry) is some(track)
    and track.artists.any(name => state.local_artists.has(name.lower_ascii()))
}

// The local tracks that a show lacks, in hundredths.
pub fn local_debt(state: State, show_id: Str) -> Int {
  var debt = 0
  for track in entries_of(state, show_id).filter_map(entry => track_of(state, entry)) {
    debt += policy_of(state).min_local_percent
    if track.artists.any(name => state.local_artists.has(name.lower_ascii())) { debt -= 100 }
  }

  max(debt, 0)
}

pub fn faults(state: State) -> List<Fault> {
  policy = policy_of(state)
  var found = List<Fault>(), log = List<Heard>()
  for (id, show) in state.shows.all().to_list().sorted_by(((_, show)) => show.slot.start) {
    var now: Int = show.slot.start
    for index, entry in entries_of(state, id) {
      (name, end) = (play_name(id, index + 1, entry), now + length_of(state, entry))
      if end > show.slot.news { found.push(Fault { rule: "past_news", plays: [name] }) }
      if track_of(state, entry) is some(track) {
        log.push(Heard {
          name,
          track,
          start: min(now, show.slot.news),
          end: min(end, show.slot.news),
          airs: now < show.slot.news,
        })

        seconds = if track.explicit { seconds_out_of_hours(policy, now, end) } else { 0 }
        if seconds > 0 {
          found.push(Fault { rule: "explicit_hours", plays: [name], seconds })
        }
      }

      now = end
    }
  }

  for number, limit in policy.limits {
    // The fullest periods begin a moment before some track ends.
    for opener in log {
      period =
        log.filter(play => play.end >= opener.end and play.start < opener.end + limit.minutes * 60)
      for about in Set.of(period.flat_map(play => credits(play.track, limit.per is :album))) {
        var plays = List<Text>()
        for play in period {
          if credits(play.track, limit.per is :album).has(about) {
            plays.push(play.name)
            if plays.size > limit.max_plays {
              found.push(Fault { rule: "{limit.per.name}_limit", limit: number, about, plays })
            }
          } else if limit.in_a_row and play.airs {
            plays.clear()
          }
        }
      }
    }
  }

  found
}

fn credits(track: Track, of_album: Bool) -> List<Text> {
  if not of_album { return track.artists.map(name => name.lower_ascii()) }
  album = track.album else return []
  ["{album.artist}: {album.title}".lower_ascii()]
}

pub const chicago_spring = 1_805_011_200  // 14 March 2027, 08:00 UTC
pub const chicago_fall = 1_825_570_800    // 7 November 2027, 07:00 UTC

// What a station's clock says in 2027. It's written out, so as not to share the zone library.
pub fn minute_of_day(time_zone: Str, second: Int) -> Int {
  ahead = match time_zone {
    "UTC" => 0
    "Asia/Kathmandu" => 345
    "America/Chicago" => if chicago_spring <= second < chicago_fall { -300 } else { -360 }
    else => panic("the model doesn't know that zone")
  }

  (second / 60 + ahead) % 1_440
}

fn is_explicit_time(policy: Policy, second: Int) -> Bool {
  minute = minute_of_day(policy.time_zone, second)
  policy.explicit_hours.any(hours => {
    length = hours.until.minute - hours.from.minute
    (minute - hours.from.minute).floor_mod(1_440) < if length > 0 { length } else { length + 1_440 }
  })
}

fn seconds_out_of_hours(policy: Policy, start: Int, end: Int) -> Int {
  var count = 0
  for second in start..end {
    if not is_explicit_time(policy, second) { count += 1 }
  }

  count
}

// Whether the show's order can become `entries` with no new violation. A fault is new unless the
// same plays broke the same rule before, by at least as many seconds. `old_names` is for the plays
// that change position.
pub fn is_harmless(
  state: State,
  show_id: Str,
  entries: [Entry],
  old_names: Map<Text, Text> = Map(),
) -> Bool {
  var after = copy state
  after.orders.put(show_id, Order { entries: copy entries })
  if seconds_left(after, show_id) < min(seconds_left(state, show_id), 0) { return false }
  if local_debt(after, show_id) > local_debt(state, show_id) { return false }

  old_faults = faults(state)
  faults(after).all(fault => old_faults.any(known => {
    (known.rule, known.limit, known.about) == (fault.rule, fault.limit, fault.about)
      and fault.seconds <= known.seconds
      and fault.plays.all(play => known.plays.has(old_names.get(play) else play))
  }))
}

// The same for a set that's put just before the item at `position`, or at the end if there's none.
pub fn is_harmless_set(state: State, show_id: Str, position: Int, set: [Entry]) -> Bool {
  entries = entries_of(state, show_id)
  var old_names = Map<Text, Text>()
  for moved in position..=entries.size {
    entry = entries[moved - 1]
    old_names[play_name(show_id, moved + set.size, entry)] = play_name(show_id, moved, entry)
  }

  is_harmless(state, show_id, entries[..position - 1] + set + entries[position - 1..], old_names)
}

// The tracks that aren't withdrawn, and aren't in the show.
pub fn on_offer(state: State, show_id: Str) -> List<Entry> {
  (entries, withdrawn) = (entries_of(state, show_id), state.withdrawn_tracks.all().keys())
  ids = state.tracks.all().keys().filter(id => not withdrawn.has(id))
  ids.map(id => Entry.track(id)).filter(entry => not entries.has(entry))
}

// A crate as a presenter sends it.
pub data Crate {
  name: Text,
  tracks: List<Text>,
  artists: List<Text>,
  tags: List<Text>,
  except_artists: List<Text>,
  min_seconds: Int,
  max_seconds: Int,
}

pub Crate is Json

pub fn is_among(name: Str, names: [Text]) -> Bool {
  names.any(other => other.lower_ascii() == name.lower_ascii())
}

pub fn Crate.has(self, id: Str, track: Track) -> Bool {
  if track.artists.any(name => is_among(name, @except_artists)) { return false }
  if track.seconds < @min_seconds or track.seconds > @max_seconds { return false }
  @tracks.has(id)
    or track.artists.any(name => is_among(name, @artists))
    or track.tags.any(name => is_among(name, @tags))
}

// Suggestions from a crate are those that this station gives without one.
pub fn with_the_rest_withdrawn(state: State, crate: Crate) -> State {
  var after = copy state
  for (id, track) in state.tracks.all().to_list() {
    if not crate.has(id, track) { after.withdrawn_tracks.put(id, ()) }
  }

  after
}

// Whether a set of up to `max_tracks` that's harmless at `position` begins with `chosen`, and lasts
// over `seconds`.
pub fn can_beat(
  state: State,
  show_id: Str,
  position: Int,
  pool: [Entry],
  max_tracks: Int,
  chosen: [Entry],
  seconds: Int,
) -> Bool {
  length = chosen.sum(entry => length_of(state, entry))
  if length > seconds_left(state, show_id) { return false }
  if length > seconds and is_harmless_set(state, show_id, position, chosen) { return true }

  chosen.size < max_tracks and pool.any(entry => {
    not chosen.has(entry)
      and can_beat(state, show_id, position, pool, max_tracks, chosen + [entry], seconds)
  })
}
