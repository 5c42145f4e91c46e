// What each of `State.rules` asks of a change, table by table. The `may_change` ones are about who
// makes it, and the others are about the rows that it leaves. They're `inline` because the proofs
// for every route can't otherwise follow them through the routes' loops.
part of state

fn is_by_director(tx: Tx) -> Bool { tx.role >= director_role }

// No row was added, edited or removed.
inline fn is_unchanged<K: store.SavedKey, V: Copy + Owned + Equal, By: store.Indexes<K, V>>(
  before: store.Table<K, V, store.InMemory, By>,
  after: store.Table<K, V, store.InMemory, By>,
) -> Bool {
  after.all_changes(before, (_, _, _) => false)
}

// Whoever changes a role is still a director afterward, so the station always has one.
fn may_change_roles(tx: Tx) -> Bool {
  tx.members.new_roles().all(new => {
    is_by_director(tx) and (new.id != tx.user_id or new.role >= director_role)
  })
}

inline fn may_change_former_directors(before: State, after: State, tx: Tx) -> Bool {
  is_by_director(tx) or is_unchanged(before.former_directors, after.former_directors)
}

inline fn may_change_policy(before: State, after: State, tx: Tx) -> Bool {
  is_by_director(tx) or after.policy == before.policy
}

inline fn may_change_catalog(before: State, after: State, tx: Tx) -> Bool {
  is_by_director(tx)
    or (is_unchanged(before.tracks, after.tracks)
      and is_unchanged(before.withdrawn_tracks, after.withdrawn_tracks)
      and is_unchanged(before.local_artists, after.local_artists))
}

inline fn withdrawn_tracks_exist(before: State, after: State) -> Bool {
  after.withdrawn_tracks.all_changes(before.withdrawn_tracks, (id, _, _) => not after.is_stray(id))
    and after.tracks.all_changes(before.tracks, (id, _, _) => not after.is_stray(id))
}

// Whether the list of withdrawn tracks has this id, though the catalog doesn't.
fn State.is_stray(self, id: Str) -> Bool { @withdrawn_tracks.has(id) and not @tracks.has(id) }

inline fn may_change_shows(before: State, after: State, tx: Tx) -> Bool {
  is_by_director(tx) or is_unchanged(before.shows, after.shows)
}

inline fn new_slots_are_free(before: State, after: State) -> Bool {
  after.shows.all_new_values(
    before.shows,
    show => show.slot,
    slot => after.shows_during(slot.start, slot.news).size == 1,
  )
}

inline fn may_change_orders(before: State, after: State, tx: Tx) -> Bool {
  is_by_director(tx) or after.orders.all_changes(before.orders, (show_id, _, _) => {
    before.shows.get(show_id) is some(show) and show.presenter_id == tx.user_id
  })
}

inline fn ordered_tracks_exist(before: State, after: State) -> Bool {
  after.orders.all_new_values(
    before.orders,
    order => order.entries,
    entries => entries.all(entry => entry is not :track(id) or after.tracks.has(id)),
  )
}

inline fn ordered_tracks_stay(before: State, after: State) -> Bool {
  after.tracks.all_changes(before.tracks, (id, _, _) => {
    after.tracks.has(id) or after.orders.count_by(it => it.track, id) == 0
  })
}

inline fn may_change_crates(before: State, after: State, tx: Tx) -> Bool {
  if is_by_director(tx) { return true }

  own_crates = after.crates.all_changes(before.crates, (id, _, _) => {
    (before.owner_of(id) else after.owner_of(id)) == tx.user_id
  })

  own_lists = after.listed_tracks.all_changes(before.listed_tracks, ((id, _), _, _) => {
    (before.owner_of(id) else after.owner_of(id)) == tx.user_id
  })

  own_crates and own_lists
}

// This doesn't copy the crate, since a rule asks it for each of the crate's tracks.
fn State.owner_of(self, crate_id: Str) -> Text? {
  @crates.read(crate_id, crate => copy crate.owner_id)
}

inline fn crates_keep_owners(before: State, after: State) -> Bool {
  after.crates.all_changes(before.crates, (_, old_crate, new_crate) => {
    old_crate is none or new_crate is none or old_crate?.owner_id == new_crate?.owner_id
  })
}

inline fn crates_are_few(before: State, after: State) -> Bool {
  after.crates.all_new_values(
    before.crates,
    crate => crate.owner_id,
    owner_id => after.crates.count_by(it => it.owner, owner_id) <= max_crates,
  )
}

// A listed track and its crate both exist. That could be broken by listing a track, by deleting
// one, or by deleting a crate.
inline fn listed_tracks_exist(before: State, after: State) -> Bool {
  State { tracks, crates, listed_tracks, .. } = after
  listed_tracks.all_changes(before.listed_tracks, ((crate_id, id), _, place) => {
    place is none or (crates.has(crate_id) and tracks.has(id))
  })
    and tracks.all_changes(before.tracks, (id, _, _) => {
      tracks.has(id) or listed_tracks.count_by(it => it.track, id) == 0
    })
    and crates.all_changes(before.crates, (id, _, _) => {
      crates.has(id) or listed_tracks.count_under(id) == 0
    })
}
