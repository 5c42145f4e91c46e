// Gathers what the checks need from the stored data.
import error
import tzdata
import ./broadcast {
  are_plays_during, comes_before, entries_of, entry_seconds, has_all_of, is_item_for, is_local_key,
  is_stored_context, is_stored_order, is_stored_play, is_stored_song,
}
import ./context { Context }
import ./names { name_key }
import ./plays { Item, Play, Song, lay_out, song_of }
import ./policy { Policy }
import ./state { Entry, Show, State }
import ./tracks { Track, TrackId }

pub fn policy_of(state: State) -> Policy {
  state.policy else fail error.conflict("the director hasn't set the rules yet", code: "no_rules")
}

pub fn ordered_track(state: State, id: TrackId) -> Track {
  state.tracks.get(id) else panic("a track in a running order stays in the catalog")
}

spec fn are_local_keys(keys: Set<Text>, state: State) -> Bool {
  every key: Text { keys.has(key) == is_local_key(state, key) }
}

fn local_keys(state: State) -> Set<Text> {
  claim are_local_keys(result, state)

  Set.of(state.local_artists.all().values().map(name => name_key(name)))
}

// The tracks in `crate`, or else the whole catalog, except for those that are withdrawn.
pub fn suggestible_songs(state: State, crate: Set<Text>? = none) -> List<Frozen<Song>> {
  claim every song in result { is_stored_song(state, song) }
  claim every song in result { state.withdrawn_tracks.row(song.id) is none }
  claim if crate is some(ids) {
    every song in result { ids.has(song.id) }
  }

  claim every id: Text {
    if state.tracks.row(id) is not none
        and state.withdrawn_tracks.row(id) is none
        and (crate is not some(ids) or ids.has(id)) {
      result.any(song => song.id == id)
    }
  }

  local_artists = local_keys(state)
  var songs = List<Frozen<Song>>()
  for row in state.tracks.all() {
    if crate is some(ids) and not ids.has(row.key()) { continue }
    if state.withdrawn_tracks.has(row.key()) { continue }
    songs.push(Frozen.of(song_of(row.key(), row.value(), local_artists)))
  }

  songs
}

// Makes each song once, however often it's played.
type Songs { local_artists: Set<Text>, made: Map<Text, Frozen<Song>> = Map() }

spec fn Songs.are_from(self, state: State) -> Bool {
  are_local_keys(@local_artists, state)
    and every id, song in @made { song.id == id and is_stored_song(state, song) }
}

// A show has no items until its order is submitted.
fn Songs.items_of(edit self, state: State, show_id: Str) -> List<Item> {
  proved require @are_from(state)
  claim @are_from(state) and is_stored_order(state, show_id, result)

  order = state.orders.get(show_id) else return []
  var items = List<Item>()
  for index, entry in order.entries {
    invariant @are_from(state) and items.size == index
    invariant every i, item in items { is_item_for(state, item, order.entries[i]) }

    items.push(match entry {
      :track(id) => Item.song(@song(state, id))
      :talk(seconds) => Item.talk(seconds)
    })
  }

  items
}

fn Songs.song(edit self, state: State, id: TrackId) -> Frozen<Song> {
  proved require @are_from(state)
  claim @are_from(state) and result.id == id and is_stored_song(state, result)

  if @made.get(id) is some(song) { return song }
  song = Frozen.of(song_of(id, ordered_track(state, id), @local_artists))
  @made[id] = song
  song
}

fn Songs.plays_of(edit self, state: State, show_id: Str, show: Show) -> List<Play> {
  proved require @are_from(state) and state.shows.row(show_id) == show
  claim @are_from(state) and result.size == entries_of(state, show_id).size
  claim every index, play in result {
    play.show_id.value == show_id and play.index == index and is_stored_play(state, play)
  }

  items = @items_of(state, show_id)
  proof lengths_agree(state, items, entries_of(state, show_id))
  lay_out(Frozen.of(copy show_id), show.slot, items)
}

pub proof fn lengths_agree(state: State, items: [Item], entries: [Entry]) {
  require items.size == entries.size
  require every index, item in items { is_item_for(state, item, entries[index]) }

  claim every index, item in items { item.seconds() == entry_seconds(state, entries[index]) }
  claim every size in 0..=items.size {
    items[..size].sum(item => item.seconds())
      == entries[..size].sum(entry => entry_seconds(state, entry))
  }
}

fn Songs.plays_during(edit self, state: State, from: Int, until: Int) -> List<Play> {
  proved require @are_from(state)
  claim @are_from(state) and are_plays_during(state, result, from, until)

  shows = state.shows_during(from, until)
  var plays = List<Play>(), last_news = 0
  for done, (id, show) in shows {
    invariant @are_from(state)
    invariant every play in plays {
      is_stored_play(state, play)
        and state.shows.row(play.show_id.value) is some(its)
        and its.is_on_during(from, until)
        and its.slot.news <= last_news
    }

    invariant every i in 0..done { has_all_of(state, plays, shows[i].0) }
    invariant every j in 0..plays.size, i in 0..j { comes_before(state, plays[i], plays[j]) }

    if show.slot.start < last_news { panic("shows don't overlap, and come in order") }
    plays.append(@plays_of(state, id, show))
    last_news = show.slot.news
  }

  plays
}

// Returns a show's items, and what they're checked against. A limit can reach past the next show,
// so this takes in every show within the longest limit's period.
pub fn order_in_context(state: State, show_id: Str) -> (Context, List<Item>) {
  claim succeeds == (state.shows.row(show_id) is not none and state.policy is not none)
  claim if succeeds {
    is_stored_context(state, show_id, result.0) and is_stored_order(state, show_id, result.1)
  }

  slot = error.found(state.shows.get(show_id)).slot
  policy = policy_of(state)
  reach = policy.limits.map(limit => limit.seconds()).max() else 0
  var songs = Songs { local_artists: local_keys(state) }
  context = Context {
    policy,
    zone: tzdata.load(policy.time_zone) else panic("the zone was known when it was saved"),
    show_id: Frozen.of(copy show_id),
    slot,
    earlier: songs.plays_during(state, slot.start - reach, slot.start),
    later: songs.plays_during(state, slot.news, slot.news + reach),
  }

  (context, songs.items_of(state, show_id))
}
