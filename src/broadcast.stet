// What the stored data says is on the air, for the claims of src/lookup and of what's built on it.
import tzdata
import ./context { Context }
import ./names { name_key }
import ./policy { Limit, Policy }
import ./repeats { applies_to, ends_run }
import ./plays { Item, Play, Song, Subject, is_song_of }
import ./state { Entry, State }
import ./tracks { Track, TrackId }

pub spec fn is_local_key(state: State, key: Str) -> Bool {
  any row_key: Text {
    state.local_artists.row(row_key) is some(name) and name_key(name) == key
  }
}

// The song says what the catalog and the list of local artists do.
pub spec fn is_stored_song(state: State, song: Song) -> Bool {
  state.tracks.row(song.id) is some(track)
    and is_song_of(song, track)
    and song.is_local == (any artist in track.artists { is_local_key(state, name_key(artist)) })
}

pub spec fn is_item_for(state: State, item: Item, entry: Entry) -> Bool {
  match entry {
    :track(id) => item is :song(song) and song.id == id and is_stored_song(state, song)
    :talk(seconds) => item is :talk(length) and length == seconds
  }
}

pub spec fn entries_of(state: State, show_id: Str) -> [Entry] {
  if state.orders.row(show_id) is some(order) { order.entries } else { [] }
}

pub spec fn is_stored_order(state: State, show_id: Str, items: [Item]) -> Bool {
  items.size == entries_of(state, show_id).size
    and every index, item in items { is_item_for(state, item, entries_of(state, show_id)[index]) }
}

pub spec fn entry_seconds(state: State, entry: Entry) -> Int {
  match entry {
    :track(id) => if state.tracks.row(id) is some(track) { track.seconds } else { 0 }
    :talk(seconds) => seconds
  }
}

// The play is an item of a stored order, at the time that it's heard.
pub spec fn is_stored_play(state: State, play: Play) -> Bool {
  show = state.shows.row(play.show_id.value) else return false
  entries = entries_of(state, play.show_id.value)
  if play.index >= entries.size { return false }
  start = show.slot.start + entries[..play.index].sum(entry => entry_seconds(state, entry))
  is_item_for(state, play.item, entries[play.index])
    and play.start == min(start, show.slot.news)
    and play.end == min(start + entry_seconds(state, entries[play.index]), show.slot.news)
}

// The code and its claims both ask `counts_for` and `applies_to`, so this holds those to the
// catalog.
pub proof fn limits_count_just_who_is_credited(
  state: State,
  item: Item,
  id: TrackId,
  track: Track,
  limit: Limit,
) {
  require is_item_for(state, item, :track(id)), state.tracks.row(id) == track

  claim every key: Text {
    (applies_to(limit, :artist(key)) and item.counts_for(:artist(key)))
      == (limit.per is :artist and track.artists.any(artist => name_key(artist) == key))
  }

  claim every title: Text, artist: Text {
    (applies_to(limit, :album(title, artist)) and item.counts_for(:album(title, artist)))
      == (limit.per is :album
        and track.album is some(album)
        and name_key(album.title) == title
        and name_key(album.artist) == artist)
  }
}

// By the stored order, another track ends a run just if it starts before its show's news.
pub proof fn only_tracks_that_air_end_a_run(state: State, play: Play, subject: Subject) {
  require is_stored_play(state, play), play.item is :song(_), not play.item.counts_for(subject)

  spec before = entries_of(state, play.show_id.value)[..play.index]
  claim state.shows.row(play.show_id.value) is some(show)
    and ends_run(play, subject)
      == (show.slot.start + before.sum(entry => entry_seconds(state, entry)) < show.slot.news)
}

pub spec fn comes_before(state: State, first: Play, second: Play) -> Bool {
  if first.show_id.value == second.show_id.value { return first.index < second.index }
  state.shows.row(first.show_id.value) is some(first_show)
    and state.shows.row(second.show_id.value) is some(second_show)
    and first_show.slot.news <= second_show.slot.start
}

pub spec fn has_all_of(state: State, plays: [Play], show_id: Str) -> Bool {
  every index in 0..entries_of(state, show_id).size {
    any play in plays { play.show_id.value == show_id and play.index == index }
  }
}

// These are just the plays of the shows that are on for any of that time, each once, and in order.
pub spec fn are_plays_during(state: State, plays: [Play], from: Int, until: Int) -> Bool {
  (every play in plays {
    is_stored_play(state, play)
      and state.shows.row(play.show_id.value) is some(show)
      and show.is_on_during(from, until)
  })
    and (every id: Text {
      if state.shows.row(id) is some(show) and show.is_on_during(from, until) {
        has_all_of(state, plays, id)
      }
    })
    and (every j in 0..plays.size, i in 0..j { comes_before(state, plays[i], plays[j]) })
}

// The longest period of any limit, in seconds.
pub spec fn reach_of(policy: Policy) -> Int {
  claim result >= 0 and every limit in policy.limits { limit.minutes * 60 <= result }

  policy.limits.map(limit => limit.minutes * 60).max() else 0
}

// The context has the stored rules, the show's own slot, and every play that a limit reaches.
pub spec fn is_stored_context(state: State, show_id: Str, context: Context) -> Bool {
  (slot, reach) = (context.slot, reach_of(context.policy))
  state.policy == context.policy
    and identical(tzdata.load(context.policy.time_zone), some(context.zone))
    and context.show_id.value == show_id
    and state.shows.row(show_id)?.slot == slot
    and are_plays_during(state, context.earlier, slot.start - reach, slot.start)
    and are_plays_during(state, context.later, slot.news, slot.news + reach)
}
