// Checks what the routes send against model.tests. It reads the JSON as a client would, and not
// into the types that wrote it.
import json
import time
import ./catalog { listing_of }
import ./model { Fault }
import ./policy { Limit }
import ./state { Entry, State }

// A track has to be sent just as the catalog has it.
fn entry_in(state: State, listing: json.Node) -> Entry {
  id = listing.at("id").text()
  expect listing.decode<catalog.Listing>()
    == listing_of(id, state.tracks.get(id) else panic("not in the catalog"))
  :track(id)
}

fn seconds_in(timestamp: json.Node) -> Int {
  (time.parse(timestamp.text()) else panic("not a time")).seconds()
}

pub fn check_report(state: State, show_id: Str, body: Str) {
  (report, entries) = (json.parse(body), model.entries_of(state, show_id))
  expect report.at("seconds_left").int() == model.seconds_left(state, show_id)
  expect report.at("share").at("tracks").int() == entries.count(entry => entry is :track(_))
  expect report.at("share").at("local").int()
    == entries.count(entry => model.is_local(state, entry))

  var position = 0
  for item in report.at("items").items() {
    position += 1
    entry = entries[position - 1]
    expect item.at("position").int() == position
    expect seconds_in(item.at("starts_at")) == model.start_of(state, show_id, position)
    expect item.at("seconds").int() == model.length_of(state, entry)
    expect entry is :talk(_) or entry_in(state, item.at("track")) == entry
  }

  expect position == entries.size

  faults = model.faults(state)
  told =
    report.at("violations").items().map(violation => flags_in(state, show_id, faults, violation))
  expect Set.of(told.flat_map(flags => flags)) == expected_flags(state, show_id, faults)
}

// One thing that a presenter is told. `artist` is only for a limit on artists.
data Flag { rule: Text, play: Text = "", limit: Limit? = none, artist: Text = "" }

fn limit_of(state: State, fault: Fault) -> Limit? {
  if fault.about.is_empty() { none } else { (try state.policy).limits[fault.limit] }
}

fn name_at(state: State, show_id: Str, position: Int) -> Text {
  model.play_name(show_id, position, model.entries_of(state, show_id)[position - 1])
}

// A breach is blamed on the last of the show's tracks in it, and on as many as it's over the limit.
fn expected_flags(state: State, show_id: Str, faults: [Fault]) -> Set<Flag> {
  var flags = Set<Flag>()
  if model.local_debt(state, show_id) > 0 { flags.add(Flag { rule: "local_share" }) }
  for fault in faults {
    limit = limit_of(state, fault)
    artist = if fault.rule == "artist_limit" { fault.about } else { "" }
    own = fault.plays.filter(play => play.starts_with("{show_id} "))
    for play in own.last_items(fault.plays.size - (limit?.max_plays else 0)) {
      flags.add(Flag { rule: fault.rule, play, limit, artist })
    }
  }

  flags
}

fn flags_in(state: State, show_id: Str, faults: [Fault], violation: json.Node) -> List<Flag> {
  rule = violation.at("rule").text()
  position = violation.at("position").opt_int() else return [Flag { rule }]
  play = name_at(state, show_id, position)
  if not rule.ends_with("_limit") { return [Flag { rule, play }] }

  // The clash begins where one of this play's breaches does, and ends where one does.
  clash = violation.at("clash")
  limit = clash.at("limit").decode<Limit>()
  own = faults.filter(fault => limit_of(state, fault) == limit and fault.plays.has(play))
  (first, last) = (play_in(state, clash.at("first_play")), play_in(state, clash.at("last_play")))
  expect own.any(fault => fault.plays.first() == first)
    and own.any(fault => fault.plays.last() == last)

  clash.at("names").items().map(name => {
    Flag {
      rule,
      play,
      limit,
      artist: if limit.per is :artist { name.text().lower_ascii() } else { "" },
    }
  })
}

fn play_in(state: State, play: json.Node) -> Text {
  (show_id, position) = (play.at("show_id").text(), play.at("position").int())
  news = state.shows.get(show_id)?.slot.news else panic("no show")
  expect seconds_in(play.at("starts_at")) == min(model.start_of(state, show_id, position), news)
  name_at(state, show_id, position)
}

// The reply has the best `limit` of the tracks that do no harm in that position.
pub fn check_replacements(state: State, show_id: Str, position: Int, limit: Int, body: Str) {
  (reply, entries) = (json.parse(body), model.entries_of(state, show_id))
  harmless = model.on_offer(state, show_id).filter(entry => {
    model.is_harmless(state, show_id, entries[..position - 1] + [entry] + entries[position..])
  })

  offered = reply.at("replacements").items().map(replacement => {
    entry = entry_in(state, replacement.at("track"))
    expect replacement.at("seconds_left").int()
      == model.seconds_left(state, show_id) - extra_seconds(state, entries[position - 1], entry)
    entry
  })

  expect offered.all(entry => harmless.has(entry) and offered.count(other => other == entry) == 1)
  ranks = harmless.map(entry => rank(state, show_id, entries[position - 1], entry)).sorted()
  expect offered.map(entry => rank(state, show_id, entries[position - 1], entry))
    == ranks.first_items(limit)
  expect reply.at("is_exhaustive").bool()
}

fn extra_seconds(state: State, replaced: Entry, entry: Entry) -> Int {
  model.length_of(state, entry) - model.length_of(state, replaced)
}

// Those that end an overrun come first, then local ones if the show is short of them, and then the
// nearest in length.
fn rank(state: State, show_id: Str, replaced: Entry, entry: Entry) -> (Bool, Bool, Int) {
  extra = extra_seconds(state, replaced, entry)
  is_short = model.local_debt(state, show_id) > 0
  (
    extra > model.seconds_left(state, show_id),
    is_short and not model.is_local(state, entry),
    extra.abs(),
  )
}

// Each set does no harm at `position`, and no harmless one of the tracks that are left ends closer
// to the news, or as close with fewer tracks.
pub fn check_fills(state: State, show_id: Str, position: Int, max_tracks: Int, body: Str) {
  (reply, gap) = (json.parse(body), model.seconds_left(state, show_id))
  expect reply.at("gap_seconds").int() == gap and reply.at("is_exhaustive").bool()

  var pool = model.on_offer(state, show_id), count = 0
  for offered in reply.at("sets").items() {
    set = offered.at("tracks").items().map(listing => entry_in(state, listing))
    length = set.sum(entry => model.length_of(state, entry))
    expect 1 <= set.size <= max_tracks
    expect set.all(entry => pool.has(entry) and set.count(other => other == entry) == 1)
    expect length <= gap and offered.at("seconds_left").int() == gap - length
    expect model.is_harmless_set(state, show_id, position, set)
    expect not model.can_beat(state, show_id, position, pool, max_tracks, [], length)
    expect not model.can_beat(state, show_id, position, pool, set.size - 1, [], length - 1)
    pool.retain(entry => not set.has(entry))
    count += 1
  }

  expect count <= 3
    and (count == 3 or not model.can_beat(state, show_id, position, pool, max_tracks, [], 0))
}
