// The stored data, and the rules that it follows. Rows are kept in memory, and each change is
// synced to a log on disk before its response is sent.
part state_rules

import json { Json }
import server/saved_state { Tx }
import server/store
import ./names { CrateNames, Name, name_key }
import ./policy { Policy }
import ./slots { Slot, longest_show }
import ./tracks { Seconds, Track, TrackId }

// Presenters have role 0.
pub const director_role = 1

pub data TrackIndexes { artist: store.Index<Text>, tag: store.Index<Text> }

pub TrackIndexes is store.Indexes<Text, Track> {
  fn add_keys(edit self, _id: Text, track: Track) {
    claim every key: Text {
      @artist.has(key)
        == ((old @artist).has(key) or track.artists.any(name => name_key(name) == key))
    }

    claim every key: Text {
      @tag.has(key) == ((old @tag).has(key) or track.tags.any(name => name_key(name) == key))
    }

    for artist in track.artists { @artist.add(name_key(artist)) }
    for tag in track.tags { @tag.add(name_key(tag)) }
  }
}

// A show keeps the id of a presenter who has been removed, since its tracks still count against the
// shows around it.
pub data Show { name: Name, presenter_id: Text, slot: Slot }

pub spec fn Show.is_on_during(self, from: Int, until: Int) -> Bool {
  @slot.start < until and from < @slot.news
}

pub data ShowIndexes { start: store.Index<Int> }

pub ShowIndexes is store.Indexes<Text, Show> {
  fn add_keys(edit self, _id: Text, show: Show) { @start.add(show.slot.start) }
}

pub type Entry = track(TrackId) | talk(Seconds)
pub Entry is Json

pub const max_entries = 500
pub type Entries = List<Entry> where it.size <= max_entries, "can't have more than 500 items"

pub data Order { entries: Entries }
pub data OrderIndexes { track: store.Index<Text> }

pub OrderIndexes is store.Indexes<Text, Order> {
  fn add_keys(edit self, _show_id: Text, order: Order) {
    for entry in order.entries {
      if entry is :track(id) { @track.add(id) }
    }
  }
}

pub const max_crates = 20  // for each account

pub data Crate {
  owner_id: Text,
  name: Name,
  artists: CrateNames<Name>,
  tags: CrateNames<Name>,
  except_artists: CrateNames<Name>,
  min_seconds: Seconds,
  max_seconds: Seconds,
}

pub data CrateIndexes { owner: store.Index<Text> }

pub CrateIndexes is store.Indexes<Text, Crate> {
  fn add_keys(edit self, _id: Text, crate: Crate) { @owner.add(crate.owner_id) }
}

pub data ListedTrackIndexes { track: store.Index<Text> }

pub ListedTrackIndexes is store.Indexes<(Text, Text), Int> {
  fn add_keys(edit self, key: (Text, Text), _place: Int) { @track.add(key.1) }
}

// Everyone at the station may read all of this.
pub type State {
  pub policy: Policy? = none,
  pub tracks: store.Table<Text, Track, store.InMemory, TrackIndexes> = store.Table(),

  // The ids of the tracks that the station no longer has. It's apart from `tracks`, so that sending
  // a track again leaves it withdrawn.
  pub withdrawn_tracks: store.Table<Text, ()> = store.Table(),

  // A row's key is what `name_key` gave when it was saved. That can differ from one release to the
  // next, so match by the names.
  pub local_artists: store.Table<Text, Name> = store.Table(),

  pub shows: store.Table<Text, Show, store.InMemory, ShowIndexes> = store.Table(),
  pub orders: store.Table<Text, Order, store.InMemory, OrderIndexes> = store.Table(),  // by show

  pub crates: store.Table<Text, Crate, store.InMemory, CrateIndexes> = store.Table(),

  // Each id's place in its crate's `tracks`, by crate and track. If the ids were in the crates'
  // rows, deleting a track could mean rewriting more of those than one change may.
  pub listed_tracks: store.Table<(Text, Text), Int, store.InMemory, ListedTrackIndexes> =
    store.Table(),

  // Everyone who has ever lost the role, by the `unicode.name_key` of their account's name.
  pub former_directors: store.Table<Text, ()> = store.Table(),
}

pub State is store.Tables

pub const database = saved_state.Database<State>.new()

// The shows that are on for any of the time between `from` and `until`, in order, with their ids.
pub fn State.shows_during(self, from: Int, until: Int) -> List<(Text, Show)> {
  claim every (id, show) in result { @shows.row(id) == show and show.is_on_during(from, until) }
  claim every id: Text {
    if @shows.row(id) is some(show) and show.is_on_during(from, until) { result.has((id, show)) }
  }

  nearby = @shows.all_by(it => it.start).from(from - longest_show).before(until)
  nearby.to_list().filter(((_, show)) => show.slot.news > from)
}

pub spec fn has_no_overlap(state: State) -> Bool {
  every id: Text, other_id: Text {
    if id != other_id
        and state.shows.row(id) is some(show)
        and state.shows.row(other_id) is some(other) {
      not other.is_on_during(show.slot.start, show.slot.news)
    }
  }
}

// Whether no show but this one is on for any of the slot.
pub fn State.has_room_for(self, id: Str, slot: Slot) -> Bool {
  claim result == every other_id: Text {
    if @shows.row(other_id) is some(other) and other.is_on_during(slot.start, slot.news) {
      other_id == id
    }
  }

  @shows_during(slot.start, slot.news).all(((other_id, _)) => other_id == id)
}

pub proof fn new_state_has_no_overlap() { claim has_no_overlap(State {}) }

pub State is saved_state.Stored {
  keeps_members = true

  // This runs after every change, whichever route made it. If a rule is broken, nothing is saved.
  // Those with a `proved require` are also proved never to be broken by any route. That only works
  // for a line in this function, so it lists every rule, and state_rules.stet says what each means.
  fn rules(before: State, after: State, edit tx: Tx) {
    // A new table won't compile until it's listed here, as a reminder to give it rules.
    State {
      policy: _,
      tracks: _,
      withdrawn_tracks: _,
      local_artists: _,
      shows: _,
      orders: _,
      crates: _,
      listed_tracks: _,
      former_directors: _,
    } = after

    // Who may change what.
    tx.guard_rule("only a director changes a role, and stays one", may_change_roles(tx))

    kept_former = tx.keeps_rule(
      "only the director changes the former directors",
      may_change_former_directors(before, after, tx),
    )
    proved require kept_former

    kept_policy =
      tx.keeps_rule("only the director changes the rules", may_change_policy(before, after, tx))
    proved require kept_policy

    kept_catalog =
      tx.keeps_rule("only the director changes the catalog", may_change_catalog(before, after, tx))
    proved require kept_catalog

    kept_schedule =
      tx.keeps_rule("only the director changes the schedule", may_change_shows(before, after, tx))
    proved require kept_schedule

    kept_own_order = tx.keeps_rule(
      "a presenter changes only their own order",
      may_change_orders(before, after, tx),
    )
    proved require kept_own_order

    kept_own_crates = tx.keeps_rule(
      "a presenter changes only their own crates",
      may_change_crates(before, after, tx),
    )
    proved require kept_own_crates

    // What has to be true of the rows, whoever changes them.
    kept_withdrawn_exist =
      tx.keeps_rule("a withdrawn track is in the catalog", withdrawn_tracks_exist(before, after))
    proved require kept_withdrawn_exist

    tx.guard_rule("shows don't overlap", new_slots_are_free(before, after))
    proved require if has_no_overlap(before) { has_no_overlap(after) }

    kept_tracks_exist =
      tx.keeps_rule("an order's tracks are in the catalog", ordered_tracks_exist(before, after))
    proved require kept_tracks_exist

    tx.guard_rule(
      "a track in an order stays in the catalog",
      ordered_tracks_stay(before, after),
      message: "A running order has that track.",
    )

    kept_owners = tx.keeps_rule("a crate keeps its owner", crates_keep_owners(before, after))
    proved require kept_owners

    kept_few_crates = tx.keeps_rule("an account has up to 20 crates", crates_are_few(before, after))
    proved require kept_few_crates

    tx.guard_rule(
      "a listed track is in the catalog, and its crate exists",
      listed_tracks_exist(before, after),
    )
  }
}
