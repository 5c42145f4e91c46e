// Which tracks are in a crate. That isn't stored, since it goes by the catalog as it is now.
import error
import server/http
import ./state { State }
import ./tracks { Name, name_key }

// The `crate` in a query. An empty one names no crate, and mustn't mean the whole catalog.
pub data CrateChoice { crate: Text? }
pub CrateChoice is http.Query { null_is_none = false }

// Returns the ids of the crate's tracks, or fails with 404. It goes through the indexes, since
// working out the key of every tag in a large catalog would take too long.
pub fn tracks_in(state: State, crate_id: Str) -> Set<Text> {
  crate = error.found(state.crates.get(crate_id))
  var ids = credited_to(state, crate.artists)
  ids.add_all(tagged_with(state, crate.tags))
  for (_, id) in state.listed_tracks.all().under(crate_id).keys() { ids.add(id) }

  excepted = credited_to(state, crate.except_artists)
  ids.retain(id => {
    track = state.tracks.get(id) else panic("a listed track is in the catalog")
    not excepted.has(id) and crate.min_seconds <= track.seconds <= crate.max_seconds
  })

  ids
}

fn credited_to(state: State, artists: [Name]) -> Set<Text> {
  var ids = Set<Text>()
  for key in keys_of(artists) {
    ids.extend(state.tracks.all_with_key(it => it.artist, key).keys())
  }

  ids
}

fn tagged_with(state: State, tags: [Name]) -> Set<Text> {
  var ids = Set<Text>()
  for key in keys_of(tags) {
    ids.extend(state.tracks.all_with_key(it => it.tag, key).keys())
  }

  ids
}

// A crate may spell one name in 200 ways, and its tracks should be gathered only once.
fn keys_of(names: [Name]) -> Set<Text> { Set.of(names.map(name => name_key(name))) }
