// The stored data, and the rules that it follows. Rows are kept in memory, and each change is
// synced to a log on disk before its response is sent.
import server/saved_state { Tx }
import server/store
import ./policy { Policy }
import ./tracks { Name, Track, name_key }

// Presenters have role 0.
pub const director_role = 1

pub data TrackIndexes { artist: store.Index<Text> }

pub TrackIndexes is store.Indexes<Text, Track> {
  fn add_keys(edit self, _id: Text, track: Track) {
    for artist in track.artists { @artist.add(name_key(artist)) }
  }
}

// Everyone at the station may read all of this.
pub type State {
  pub policy: Policy? = none,
  pub tracks: store.Table<Text, Track, store.InMemory, TrackIndexes> = store.Table(),
  pub local_artists: store.Table<Text, Name> = store.Table(),  // by `name_key`
}

pub State is store.Tables

pub const database = saved_state.Database<State>.new()

pub State is saved_state.Stored {
  keeps_members = true

  // This runs after every change, whichever route made it. If a rule is broken, nothing is saved.
  fn rules(before: State, after: State, edit tx: Tx) {
    // A new table won't compile until it's listed here.
    State { policy, tracks, local_artists } = after
    is_director = tx.role >= director_role
    tx.guard_rule("only the director changes the rules", is_director or policy == before.policy)

    same_catalog = tracks.all_changes(before.tracks, (_, _, _) => false)
      and local_artists.all_changes(before.local_artists, (_, _, _) => false)
    tx.guard_rule("only the director changes the catalog", is_director or same_catalog)
  }
}
