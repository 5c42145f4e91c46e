// These tests break each rule in `State.rules` on purpose. The routes never do, so nothing else
// would notice if a rule were weakened or removed.
import server/members

const jingle = Track {
  title: "Jingle",
  artists: ["Kite"],
  album: none,
  seconds: 9,
  explicit: false,
}

fn show_at(start: slots.Instant, news: slots.Instant) -> Show {
  Show { name: "Drive", presenter_id: "ann", slot: Slot { start, news } }
}

fn crate_of(owner_id: Str) -> Crate {
  Crate {
    owner_id,
    name: "Jazz",
    artists: [],
    tags: ["jazz"],
    except_artists: [],
    min_seconds: 1,
    max_seconds: 7_200,
  }
}

fn station() -> State {
  var state = State {}
  state.tracks.insert("spare", jingle)
  state.shows.insert("drive", show_at(100, 200))
  state.tracks.insert("opener", jingle)
  state.tracks.insert("lost", jingle)
  state.withdrawn_tracks.insert("lost", ())
  state.orders.insert("drive", Order { entries: [:track("opener")] })
  state.crates.insert("jazz", crate_of("ann"))
  state.crates.insert("picks", crate_of("ann"))
  state.tracks.insert("pick", jingle)
  state.listed_tracks.insert(("picks", "pick"), 0)
  state
}

// Returns whether the rules let this member make the edit. Only "dee" is a director.
fn is_allowed(member: Str, make_edit: fn(edit State)) -> Bool {
  before = station()
  role = if member == "dee" { director_role } else { 0 }
  var after = copy before, tx = saved_state.fake_tx(member, Moment.epoch(), role)
  make_edit(edit after)
  saved_state.run_rules(before, after, edit tx)
  tx.broken_rule is none
}

fn is_only_for_director(make_edit: fn(edit State)) -> Bool {
  is_allowed("dee", make_edit) and not is_allowed("ann", make_edit)
}

test "only the director changes the catalog" {
  expect is_only_for_director(state => state.tracks.insert("new", jingle))
  expect is_only_for_director(state => state.tracks.put("spare", Track { ..jingle, seconds: 8 }))
  expect is_only_for_director(state => state.tracks.remove("spare"))
  expect is_only_for_director(state => state.local_artists.put("kite", "Kite"))
  expect is_only_for_director(state => state.withdrawn_tracks.put("spare", ()))
  expect is_only_for_director(state => state.withdrawn_tracks.remove("lost"))
}

test "a withdrawn track is in the catalog" {
  expect not is_allowed("dee", state => state.withdrawn_tracks.put("x", ()))
  expect not is_allowed("dee", state => state.tracks.remove("lost"))
}

test "only the director changes the rules" {
  lax = Policy { time_zone: "UTC", limits: [], explicit_hours: [], min_local_percent: 0 }
  expect is_only_for_director(state => state.policy = lax)
}

test "only a director changes a role, and doesn't lower their own" {
  (own_role, new_role) = (each(0, director_role), each(0, director_role))
  is_own = each(true, false)
  var tx = saved_state.fake_tx("", Moment.epoch(), own_role)
  ann = members.add_account(edit tx, "ann", members.no_password(), database).id
  bo = members.add_account(edit tx, "bo", members.no_password(), database).id
  saved_state.act_as(edit tx, ann)
  members.set_role(
    edit tx,
    if is_own { ann } else { bo },
    new_role,
    members.allowed_by_app(),
    database,
  )
  saved_state.run_rules(station(), station(), edit tx)
  expect (tx.broken_rule is none) == (own_role == director_role and not (is_own and new_role == 0))
}

test "only the director changes the former directors" {
  expect is_only_for_director(state => state.former_directors.put("cy", ()))
}

test "only the director changes the schedule" {
  expect is_only_for_director(state => state.shows.insert("late", show_at(300, 400)))
  expect is_only_for_director(state => state.shows.put("drive", show_at(100, 201)))
  expect is_only_for_director(state => state.shows.remove("drive"))
}

test "shows may touch, but not overlap" {
  (start, news) = (each(0, 99, 100, 199, 200), each(100, 101, 200, 201))
  if start < news {
    is_clear = news <= 100 or start >= 200
    expect is_allowed("dee", state => state.shows.insert("new", show_at(start, news))) == is_clear
  }
}

test "a presenter changes only their own order" {
  order = Order { entries: [:talk(5)] }
  expect is_allowed(each("ann", "dee"), state => state.orders.put("drive", order))
  expect not is_allowed("bo", state => state.orders.put("drive", order))
  expect not is_allowed("bo", state => state.orders.remove("drive"))
}

test "an order's tracks are in the catalog, and stay there" {
  expect not is_allowed("dee", state => state.orders.put("drive", Order { entries: [:track("x")] }))
  expect not is_allowed("dee", state => state.tracks.remove("opener"))
}

fn is_only_for_ann_or_director(make_edit: fn(edit State)) -> Bool {
  is_allowed("ann", make_edit) and is_allowed("dee", make_edit) and not is_allowed("bo", make_edit)
}

test "a presenter changes only their own crates" {
  renamed = Crate { ..crate_of("ann"), name: "Late" }
  expect is_only_for_ann_or_director(state => state.crates.insert("new", crate_of("ann")))
  expect is_only_for_ann_or_director(state => state.crates.put("jazz", renamed))
  expect is_only_for_ann_or_director(state => state.crates.remove("jazz"))
  expect is_only_for_ann_or_director(state => state.listed_tracks.put(("jazz", "spare"), 0))
  expect is_only_for_ann_or_director(state => state.listed_tracks.put(("picks", "pick"), 1))
  expect is_only_for_ann_or_director(state => state.listed_tracks.remove(("picks", "pick")))
}

test "a listed track is in the catalog, and its crate exists" {
  expect not is_allowed("dee", state => state.listed_tracks.put(("jazz", "x"), 0))
  expect not is_allowed("dee", state => state.listed_tracks.put(("x", "spare"), 0))
  expect not is_allowed("dee", state => state.tracks.remove("pick"))
  expect not is_allowed("dee", state => state.crates.remove("picks"))
}

test "a crate keeps its owner" {
  expect not is_allowed(each("ann", "bo", "dee"), state => state.crates.put("jazz", crate_of("bo")))
}

test "an account has up to 20 crates" {
  more = each(18, 19)  // Ann has two already.
  expect (more == 18) == is_allowed("ann", state => {
    for i in 0..more { state.crates.insert("new{i}", crate_of("ann")) }
  })
}
