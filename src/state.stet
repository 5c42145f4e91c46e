// The stored data, and the rules that it follows. Rows are kept in memory, and each change is
// synced to a log on disk before its response is sent.
import server/saved_state { Tx }
import server/store
import ./policy { Policy }
import ./slots { Slot, longest_show }
import ./tracks { Name, Track, name_key }

// Presenters have role 0.
pub const director_role = 1

pub data TrackIndexes { artist: store.Index<Text> }

pub TrackIndexes is store.Indexes<Text, Track> {
  fn add_keys(edit self, _id: Text, track: Track) {
    for artist in track.artists { @artist.add(name_key(artist)) }
  }
}

// A show keeps the id of a presenter who has been removed, since its tracks still count against the
// shows around it.
pub data Show { name: Name, presenter_id: Text, slot: Slot }

pub data ShowIndexes { start: store.Index<Int> }

pub ShowIndexes is store.Indexes<Text, Show> {
  fn add_keys(edit self, _id: Text, show: Show) { @start.add(show.slot.start) }
}

// Everyone at the station may read all of this.
pub type State {
  pub policy: Policy? = none,
  pub tracks: store.Table<Text, Track, store.InMemory, TrackIndexes> = store.Table(),
  pub local_artists: store.Table<Text, Name> = store.Table(),  // by `name_key`
  pub shows: store.Table<Text, Show, store.InMemory, ShowIndexes> = store.Table(),
}

pub State is store.Tables

pub const database = saved_state.Database<State>.new()

// The shows that are on for any of the time between `from` and `until`, in order, with their ids.
pub fn State.shows_during(self, from: Int, until: Int) -> List<(Text, Show)> {
  nearby = @shows.all_by(it => it.start).from(from - longest_show).before(until)
  nearby.to_list().filter(((_, show)) => show.slot.news > from)
}

pub State is saved_state.Stored {
  keeps_members = true

  // This runs after every change, whichever route made it. If a rule is broken, nothing is saved.
  fn rules(before: State, after: State, edit tx: Tx) {
    // A new table won't compile until it's listed here.
    State { policy, tracks, local_artists, shows } = after
    is_director = tx.role >= director_role
    tx.guard_rule("only the director changes the rules", is_director or policy == before.policy)

    same_catalog = tracks.all_changes(before.tracks, (_, _, _) => false)
      and local_artists.all_changes(before.local_artists, (_, _, _) => false)
    tx.guard_rule("only the director changes the catalog", is_director or same_catalog)

    same_schedule = shows.all_changes(before.shows, (_, _, _) => false)
    tx.guard_rule("only the director changes the schedule", is_director or same_schedule)

    // The routes leave this test to the rule, whose message makes it a 409.
    is_alone = shows.all_new_values(
      before.shows,
      show => show.slot,
      slot => after.shows_during(slot.start, slot.news).size == 1,
    )
    tx.guard_rule("shows don't overlap", is_alone, message: "Another show is on at that time.")
  }
}
