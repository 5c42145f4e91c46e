// Compares the reports and the suggestions with model.tests, on the stations of stations.tests.
import ./model
import ./replies
import ./reports { report_on }
import ./state { Entry }
import ./stations { own, some_station }

test "a report blames only tracks that are at fault, and enough to clear the show" (seed: u64) {
  state = some_station(seed)
  (report, faults, entries) =
    (report_on(state, own), model.faults(state), model.entries_of(state, own))
  expect report.seconds_left == model.seconds_left(state, own)
  expect report.violations.any(found => found.rule is :local_share)
    == (model.local_debt(state, own) > 0)

  plays = List.filled_by(entries.size, i => model.play_name(own, i + 1, entries[i]))
  blamed = report.violations.filter_map(found => (found.rule.name, plays[(try found.position) - 1]))
  for (rule, play) in blamed {
    expect faults.any(fault => fault.rule == rule and fault.plays.has(play))
  }

  for fault in faults {
    kept = fault.plays.filter(play => not blamed.has((fault.rule, play)))
    allowed = if fault.about.is_empty() { 0 } else { max_plays(state, fault.limit) }
    expect kept.size <= allowed or not kept.any(play => plays.has(play))
  }
}

// A scene does this through the server. Without one, there's time for the rarer cases.
test "each show's report blames just the tracks that the model does" {
  set_time_limit(120s)
  for seed in 0..1_000 {
    state = some_station(u64(seed))
    for id in state.shows.all().keys() {
      replies.check_report(state, id, json.encode(report_on(state, id)))
    }
  }
}

fn max_plays(state: State, limit: Int) -> Int {
  (state.policy else panic("no rules")).limits[limit].max_plays
}

test "the replacements are just the tracks that do no harm" (seed: u64) {
  state = some_station(seed)
  (context, items) = lookup.order_in_context(state, own)
  for index, item in items {
    if item is :talk(_) { continue }
    expected = model.on_offer(state, own).filter(entry => {
      var entries = model.entries_of(state, own)
      entries[index] = entry
      model.is_harmless(state, own, entries)
    })

    found = replacements(context, items, index, lookup.suggestible_songs(state), 20, usual_effort)
    expect found.songs.sorted_by(song => song.id[..]).map(song => Entry.track(song.id)) == expected
  }
}

test "a set of one or two tracks is safe in just the places where it does no harm" (seed: u64) {
  state = some_station(seed)
  (context, items) = lookup.order_in_context(state, own)
  pool = model.on_offer(state, own)
  songs = lookup.suggestible_songs(state).filter(song => pool.has(:track(song.id)))
  for index in 0..=items.size {
    for i in 0..songs.size {
      for set in [songs[i..i + 1], songs[i..].first_items(2)] {
        expect is_safe_set(context, items, index, set)
          == model.is_harmless_set(state, own, index + 1, set.map(song => Entry.track(song.id)))
      }
    }
  }
}

fn check_sets(state: State, position: Int) {
  replies.check_fills(
    state,
    own,
    position,
    3,
    json.encode(fills_view(state, own, position, 3, none)),
  )
}

test "each set does no harm in its place, and no harmless one ends closer to the news" (seed: u64) {
  state = some_station(seed)
  for position in 1..=model.entries_of(state, own).size + 1 { check_sets(state, position) }
}

// Those stations' orders seldom leave time to push anything far.
test "the sets are the best at each place in a show that has time to spare" {
  set_time_limit(120s)
  for seed in 0..300 {
    state = stations.with_more_time(some_station(u64(seed)), 180)
    for position in 1..=model.entries_of(state, own).size { check_sets(state, position) }
  }
}

test "however little effort there is, allowing longer sets never leaves a gap unfilled" (
  seed: u64,
) {
  state = some_station(seed)
  ((context, items), songs) = (lookup.order_in_context(state, own), lookup.suggestible_songs(state))
  for index in 0..=items.size {
    for effort in [300, 1_000, 3_000] {
      has_sets = List.filled_by(
        8,
        i => not fills(context, items, index, songs, i + 1, effort).sets.is_empty(),
      )
      expect has_sets.is_sorted()
    }
  }
}
