// Which tracks are in a crate. That isn't stored, since it goes by the catalog as it is now.
import error
import server/http
import ./names { Name, name_key }
import ./state { State }
import ./tracks { Track }

// The `crate` in a query. An empty one names no crate, and mustn't mean the whole catalog.
pub data CrateChoice { crate: Text? }
pub CrateChoice is http.Query { null_is_none = false }

spec fn share_a_name(names: [Name], others: [Name]) -> Bool {
  any name in names, other in others { name_key(name) == name_key(other) }
}

pub spec fn is_in_crate(state: State, crate_id: Str, id: Str) -> Bool {
  state.crates.row(crate_id) is some(crate)
    and state.tracks.row(id) is some(track)
    and (state.listed_tracks.row((crate_id, id)) is not none
      or share_a_name(track.artists, crate.artists)
      or share_a_name(track.tags, crate.tags))
    and not share_a_name(track.artists, crate.except_artists)
    and crate.min_seconds <= track.seconds <= crate.max_seconds
}

// Returns the ids of the crate's tracks, or fails with 404. It goes through the indexes, since
// working out the key of every tag in a large catalog would take too long.
pub fn tracks_in(state: State, crate_id: Str) -> Set<Text> {
  claim succeeds == (state.crates.row(crate_id) is not none)
  claim if succeeds {
    every id: Text { result.has(id) == is_in_crate(state, crate_id, id) }
  }

  crate = error.found(state.crates.get(crate_id))
  var ids = listed_in(state, crate_id)
  ids.add_all(with_any_name(state, :artists, crate.artists))
  ids.add_all(with_any_name(state, :tags, crate.tags))

  prove every id: Text {
    if is_in_crate(state, crate_id, id) { ids.has(id) }
  }

  excepted = with_any_name(state, :artists, crate.except_artists)
  ids.retain(id => {
    not excepted.has(id)
      and state.tracks.get(id) is some(track)
      and crate.min_seconds <= track.seconds <= crate.max_seconds
  })

  ids
}

fn listed_in(state: State, crate_id: Str) -> Set<Text> {
  claim every id: Text {
    result.has(id) == (state.listed_tracks.row((crate_id, id)) is not none)
  }

  Set.of(state.listed_tracks.all().under(crate_id).keys().map(((_, id)) => copy id))
}

// The two lists of names that a track has. Each has an index.
type NameList = artists | tags

spec fn names_in(track: Track, list: NameList) -> [Name] {
  match list {
    :artists => track.artists
    :tags => track.tags
  }
}

// The ids of the tracks that have any of these names in that list.
fn with_any_name(state: State, list: NameList, wanted: [Name]) -> Set<Text> {
  claim every id: Text {
    result.has(id)
      == (state.tracks.row(id) is some(track) and share_a_name(names_in(track, list), wanted))
  }

  keys = keys_of(wanted)
  var ids = Set<Text>()
  for done, key in keys {
    invariant every id: Text {
      ids.has(id)
        == (state.tracks.row(id) is some(track) and has_key_in(names_in(track, list), keys[..done]))
    }

    match list {
      :artists => ids.extend(state.tracks.all_with_key(it => it.artist, key).keys())
      :tags => ids.extend(state.tracks.all_with_key(it => it.tag, key).keys())
    }
  }

  ids
}

spec fn has_key_in(names: [Name], keys: [Text]) -> Bool {
  any name in names { keys.has(name_key(name)) }
}

// A crate may spell one name in 200 ways, and its tracks should be gathered only once.
fn keys_of(names: [Name]) -> List<Text> {
  claim every key: Text {
    result.has(key) == any name in names { name_key(name) == key }
  }

  Set.of(names.map(name => name_key(name))).keys()
}
