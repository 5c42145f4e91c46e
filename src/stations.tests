// Small, crowded stations, on which the code is compared with model.tests.
import random { Rng }
import ./model
import ./names { Album, Name }
import ./policy { ClockTime, Hours, Limit, Policy }
import ./slots { Slot }
import ./state { Entry, Order, Show, State }
import ./tracks { Track }

const artist_names: List<Name> = ["Ash", "ASH", "Birch", "Cedar", "Elm", "Fir", "Home", "Oak"]
const tags: List<Name> = ["jazz", "JAZZ", "folk", "metal", "Oak"]
pub const own = "show2"

// At `turn`, the station's clock passes midnight or is changed.
data Day { time_zone: Text, turn: Int }

// The shows begin early enough that `own` is often on at the turn.
fn Day.start(self) -> Int { @turn - 600 }

const midnight_utc = 1_803_945_600  // 2 March 2027

const days: List<Day> = [
  Day { time_zone: "UTC", turn: midnight_utc },
  Day { time_zone: "Asia/Kathmandu", turn: midnight_utc - 345 * 60 },
  Day { time_zone: "America/Chicago", turn: midnight_utc + 360 * 60 },
  Day { time_zone: "America/Chicago", turn: model.chicago_spring },
  Day { time_zone: "America/Chicago", turn: model.chicago_fall },
]

fn pick<T: Copy>(edit rng: Rng, choices: [T]) -> T { copy choices[rng.below(choices.size)] }

// Lengths are near to half minutes, so that things often meet or miss by a second.
fn some_length(edit rng: Rng) -> Int { 30 * (1 + rng.below(3)) + pick(edit rng, [0, 0, 1, -1]) }

fn up_to(edit rng: Rng, most: Int, choices: [Name]) -> List<Name> {
  var picked = List<Name>()
  for _ in 0..rng.below(most + 1) { picked.push(pick(edit rng, choices)) }
  picked
}

fn some_track(edit rng: Rng) -> Track {
  var artists: List<Name> = [pick(edit rng, artist_names)]
  if rng.below(4) == 0 { artists.push(pick(edit rng, artist_names)) }
  album = Album<Name> { title: "Hits", artist: pick(edit rng, artist_names[..3]) }
  Track {
    title: "Song",
    artists,
    album: if rng.below(2) == 0 { some(album) } else { none },
    seconds: some_length(edit rng),
    explicit: rng.below(4) == 0,
    tags: up_to(edit rng, 2, tags),
  }
}

// What the station's clock says at some time during its shows, or else half an hour from that,
// which may be a time that a change of the clocks skips.
fn some_minute(edit rng: Rng, day: Day) -> Int {
  minute = model.minute_of_day(day.time_zone, day.start() + 60 * (4 + rng.below(14)))
  (minute + pick(edit rng, [0, 0, 30, -30])).floor_mod(1_440)
}

fn some_policy(edit rng: Rng, day: Day) -> Policy {
  var limits = List<Limit>()
  for _ in 0..rng.below(4) {
    limits.push(Limit {
      per: if rng.below(3) == 0 { :album } else { :artist },
      max_plays: 1 + rng.below(3),
      minutes: 1 + rng.below(8),
      in_a_row: rng.below(3) == 0,
    })
  }

  // A range runs over midnight if its ends are either side of it, or come the other way round.
  var explicit_hours = List<Hours>()
  for _ in 0..rng.below(4) {
    (from, until) = (some_minute(edit rng, day), some_minute(edit rng, day))
    if from == until { continue }
    explicit_hours.push(Hours {
      from: ClockTime { minute: from },
      until: ClockTime { minute: if until == 0 { pick(edit rng, [0, 1_440]) } else { until } },
    })
  }

  Policy {
    time_zone: day.time_zone,
    limits,
    explicit_hours,
    min_local_percent: pick(edit rng, [0, 0, 20, 50]),
  }
}

// Five shows, some of which are empty or overrun, or have tracks that are withdrawn.
pub fn some_station(seed: u64) -> State {
  var rng = random.new(seed), state = State {}
  day = pick(edit rng, days)
  state.policy = some_policy(edit rng, day)
  state.local_artists.put("home", "Home")
  state.local_artists.put("oak", "Oak")
  for i in 0..9 { state.tracks.put("t{i}", some_track(edit rng)) }
  var start = day.start()
  for i in 0..5 {
    news = start + 60 * (2 + rng.below(4))
    state.shows.put("show{i}", Show {
      name: "Show",
      presenter_id: "ann",
      slot: Slot { start, news },
    })

    var entries = List<Entry>()
    for _ in 0..rng.below(5) {
      entries.push(
        if rng.below(6) == 0 { :talk(some_length(edit rng)) } else { :track("t{rng.below(9)}") }
      )
    }

    state.orders.put("show{i}", Order { entries })
    start = news + 60 * rng.below(2)
  }

  for _ in 0..pick(edit rng, [0, 0, 1, 3]) { state.withdrawn_tracks.put("t{rng.below(9)}", ()) }
  state
}

// A crate for any of those stations.
pub fn some_crate(seed: u64) -> model.Crate {
  var rng = random.new(seed), tracks = List.filled_by(9, i => "t{i}")
  rng.shuffle(edit tracks)
  tracks.truncate(rng.below(7))
  (one_length, other_length) = (some_length(edit rng), some_length(edit rng))
  model.Crate {
    name: "Crate",
    tracks,
    artists: up_to(edit rng, 3, artist_names),
    tags: up_to(edit rng, 3, tags),
    except_artists: up_to(edit rng, 2, artist_names),
    min_seconds: pick(edit rng, [1, 1, min(one_length, other_length)]),
    max_seconds: pick(edit rng, [7_200, 7_200, max(one_length, other_length)]),
  }
}

// Gives the first show an order of that many seconds of talk, each an item, and starts it earlier
// by as much.
pub fn with_long_order(take station: State, items: Size) -> State {
  var state = station
  show = state.shows.get("show0") else panic("no show")
  state.shows.put("show0", Show {
    ..show,
    slot: Slot { ..show.slot, start: show.slot.start - items },
  })

  state.orders.put("show0", Order { entries: List.filled(items, Entry.talk(1)) })
  state
}

// Makes the news after `own` that many seconds later, and the shows that follow it too.
pub fn with_more_time(take station: State, seconds: Size) -> State {
  var state = station
  for (id, show) in state.shows.all().to_list() {
    if id < own { continue }
    start = if id == own { show.slot.start } else { show.slot.start + seconds }
    state.shows.put(id, Show { ..show, slot: Slot { start, news: show.slot.news + seconds } })
  }

  state
}
