// Gathers what the checks need from the stored data.
import error
import tzdata
import ./context { Context }
import ./plays { Item, Play, Song, lay_out, song_of }
import ./policy { Policy }
import ./state { State }
import ./tracks { Track, TrackId }

pub fn policy_of(state: State) -> Policy {
  state.policy else fail error.conflict("the director hasn't set the rules yet", code: "no_rules")
}

pub fn ordered_track(state: State, id: TrackId) -> Track {
  state.tracks.get(id) else panic("a track in a running order stays in the catalog")
}

fn local_keys(state: State) -> Set<Text> { Set.of(state.local_artists.all().keys()) }

pub fn all_songs(state: State) -> List<Frozen<Song>> {
  local_artists = local_keys(state)
  var songs = List<Frozen<Song>>()
  for row in state.tracks.all() {
    songs.push(Frozen.of(song_of(row.key(), row.value(), local_artists)))
  }

  songs
}

// Makes each song once, however often it's played.
type Songs { local_artists: Set<Text>, made: Map<Text, Frozen<Song>> = Map() }

// A show has no items until its order is submitted.
fn Songs.items_of(edit self, state: State, show_id: Str) -> List<Item> {
  order = state.orders.get(show_id) else return []
  order.entries.map(entry => match entry {
    :track(id) => Item.song(@song(state, id))
    :talk(seconds) => Item.talk(seconds)
  })
}

fn Songs.song(edit self, state: State, id: TrackId) -> Frozen<Song> {
  if @made.get(id) is some(song) { return song }
  song = Frozen.of(song_of(id, ordered_track(state, id), @local_artists))
  @made[id] = song
  song
}

// The plays of the shows that are on for any of the time between `from` and `until`.
fn Songs.plays_during(edit self, state: State, from: Int, until: Int) -> List<Play> {
  var plays = List<Play>()
  for (id, show) in state.shows_during(from, until) {
    plays.append(lay_out(Frozen.of(id), show.slot, @items_of(state, id)))
  }

  plays
}

// Returns a show's items, and what they're checked against. A limit can reach past the next show,
// so this takes in every show within the longest limit's period.
pub fn order_in_context(state: State, show_id: Str) -> (Context, List<Item>) {
  slot = error.found(state.shows.get(show_id)).slot
  policy = policy_of(state)
  reach = policy.limits.map(limit => limit.seconds()).max() else 0
  var songs = Songs { local_artists: local_keys(state) }
  context = Context {
    policy,
    zone: tzdata.load(policy.time_zone) else panic("the zone was known when it was saved"),
    show_id: Frozen.of(copy show_id),
    slot,
    earlier: songs.plays_during(state, slot.start - reach, slot.start),
    later: songs.plays_during(state, slot.news, slot.news + reach),
  }

  (context, songs.items_of(state, show_id))
}
