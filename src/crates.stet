// The routes for crates, in which presenters describe their own music.
import error
import json { Json }
import server/http { Created, Reply, Request, Response, SignedIn }
import server/saved_state { Tx }
import server/verbs { Verbs }
import ./names { CrateNames, Name, VisibleName }
import ./state { Crate, database, director_role, max_crates, State }
import ./tracks { Seconds, TrackId }

pub fn add_routes(edit router: http.Router<Text>) {
  router.read("GET /crates", list_crates)
  router.read("GET /crates/:id", show_crate)
  router.write("DELETE /crates/:id", delete_crate)

  // The largest crate fits, even if each of its bytes is sent as a six-byte escape.
  router.with(http.Options { max_body: 2_000_000, cpu: 2s }, group => {
    group.write("POST /crates", add_crate)
    group.write("PUT /crates/:id", replace_crate)
  })
}

type TrackIds = List<TrackId> where it.size <= 2_000, "can't have more than 2,000 tracks"

data NewCrate {
  name: VisibleName,
  tracks: TrackIds = [],
  artists: CrateNames<VisibleName> = [],
  tags: CrateNames<VisibleName> = [],
  except_artists: CrateNames<VisibleName> = [],
  min_seconds: Seconds = 1,
  max_seconds: Seconds = 7_200,
} where min_seconds <= max_seconds, "min_seconds can't be above max_seconds"

NewCrate is Json

data CrateView {
  id: Text,
  owner_id: Text,
  name: Name,
  tracks: List<Text>,
  artists: CrateNames<Name>,
  tags: CrateNames<Name>,
  except_artists: CrateNames<Name>,
  min_seconds: Seconds,
  max_seconds: Seconds,
}

CrateView is Json

fn view_of(state: State, id: Str) -> CrateView {
  Crate { owner_id, name, artists, tags, except_artists, min_seconds, max_seconds } =
    error.found(state.crates.get(id))
  listed = state.listed_tracks.all().under(id).to_list().sorted_by(((_, place)) => place)
  tracks = listed.map(((key, _)) => copy key.1)
  CrateView { id, owner_id, name, tracks, artists, tags, except_artists, min_seconds, max_seconds }
}

fn save(edit state: State, id: Str, owner_id: Str, new: NewCrate) {
  NewCrate { name, tracks, artists, tags, except_artists, min_seconds, max_seconds } = new
  error.check(Set.of(tracks).size == tracks.size, "a track is listed twice", code: "repeated_id")
  unlist_tracks(edit state, id)
  for place, track_id in tracks {
    if not state.tracks.has(track_id) {
      unknown = error.bad_request("that track isn't in the catalog", code: "unknown_track")
      fail error.with_field(unknown, "tracks[{place}]")
    }

    state.listed_tracks.put((id, track_id), place)
  }

  crate = Crate { owner_id, name, artists, tags, except_artists, min_seconds, max_seconds }
  state.crates.put(id, crate)
}

fn unlist_tracks(edit state: State, id: Str) {
  for key in state.listed_tracks.all().under(id).keys() { state.listed_tracks.remove(key) }
}

fn remove(edit state: State, id: Str) {
  unlist_tracks(edit state, id)
  state.crates.remove(id)
}

fn add_crate(caller: SignedIn<Text>, request: Request, new: NewCrate) -> Response {
  database.write(request, caller, (state, tx) => {
    if state.crates.count_by(it => it.owner, tx.user_id) >= max_crates {
      fail error.conflict("an account can't have more than 20 crates")
    }

    id = tx.new_id()
    if state.crates.has(id) { panic("the id is new") }
    save(edit state, id, tx.user_id, new)
    Created(view_of(state, id)).respond()
  })
}

// Fails unless there's such a crate, and the caller may change it.
fn crate_to_change(state: State, tx: Tx, id: Str) -> Crate {
  crate = error.found(state.crates.get(id))
  if crate.owner_id != tx.user_id and tx.role < director_role {
    fail error.forbidden("this is another presenter's crate")
  }

  crate
}

fn replace_crate(caller: SignedIn<Text>, request: Request, id: Str, new: NewCrate) -> Response {
  database.write(request, caller, (state, tx) => {
    crate = crate_to_change(state, tx, id)
    save(edit state, id, crate.owner_id, new)
    http.json_of(200, view_of(state, id))
  })
}

fn delete_crate(caller: SignedIn<Text>, request: Request, id: Str) -> Response {
  database.write(request, caller, (state, tx) => {
    _ = crate_to_change(state, tx, id)
    remove(edit state, id)
    http.empty(204)
  })
}

pub fn remove_all_owned_by(edit state: State, owner_id: Str) {
  for id in state.crates.all_with_key(it => it.owner, owner_id).keys() { remove(edit state, id) }
}

fn show_crate(_: SignedIn<Text>, request: Request, id: Str) -> CrateView {
  database.read(request, state => view_of(state, id))
}

data Label { id: Text, owner_id: Text, name: Text }
data Labels is Json { crates: List<Label> }

fn list_crates(_: SignedIn<Text>, request: Request) -> Labels {
  database.read(request, state => {
    labels = state.crates.all().map(row => {
      row.read(crate => Label { id: row.key(), owner_id: crate.owner_id, name: crate.name })
    })

    Labels { crates: labels.sorted_by(label => (label.name[..], label.id[..])) }
  })
}
