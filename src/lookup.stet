// Gathers what the checks need from the stored data.
import ./plays { Item, song_of }
import ./state { State }
import ./tracks { Track, TrackId }

pub fn local_keys(state: State) -> Set<Text> { Set.of(state.local_artists.all().keys()) }

pub fn ordered_track(state: State, id: TrackId) -> Track {
  state.tracks.get(id) else panic("a track in a running order stays in the catalog")
}

// A show has no items until its order is submitted.
pub fn items_of(state: State, show_id: Str, local_artists: Set<Text>) -> List<Item> {
  order = state.orders.get(show_id) else return []
  order.entries.map(entry => match entry {
    :track(id) => Item.song(Frozen.of(song_of(id, ordered_track(state, id), local_artists)))
    :talk(seconds) => Item.talk(seconds)
  })
}
