// The routes for the station's catalog.
import error
import json { Json }
import system
import server/http { Request, Response, SignedIn, Staff, WithSlashes }
import server/store
import server/verbs { Verbs }
import ./crate_contents { CrateChoice, tracks_in }
import ./names { Album, Credits, Name, Tags, VisibleName, name_key }
import ./state { database, State }
import ./tracks { Seconds, Track, TrackId }

pub fn add_routes(edit router: http.Router<Text>) {
  router.with(http.Options { cpu: 10s }, group => group.read("GET /tracks", list_tracks))
  router.read("GET /tracks/:id", show_track)
  router.write("DELETE /tracks/:id", delete_track)
  router.read("GET /withdrawn-tracks", list_withdrawn_tracks)
  router.write("PUT /withdrawn-tracks/:id", withdraw_track)
  router.write("DELETE /withdrawn-tracks/:id", restore_track)
  router.read("GET /local-artists", list_local_artists)
  router.write("PUT /local-artists/:name*", add_local_artist)
  router.write("DELETE /local-artists/:name*", remove_local_artist)
  router.with(http.Options { max_body: 2_000_000, cpu: 2s }, group => {
    group.write("POST /tracks", save_tracks)
  })
}

// A track as it's shown.
pub data Listing {
  id: TrackId,
  title: Name,
  artists: Credits<Name>,
  album: Album<Name>?,
  seconds: Seconds,
  explicit: Bool,
  tags: Tags<Name> = [],
}

pub Listing is Json { omits_defaults = true }

pub fn listing_of(id: TrackId, track: Track) -> Listing {
  Track { title, artists, album, seconds, explicit, tags } = track
  Listing { id, title, artists, album, seconds, explicit, tags }
}

// `explicit` has no default, so that leaving it out can't put a track on the air at the wrong hour.
data NewTrack {
  id: TrackId,
  title: VisibleName,
  artists: Credits<VisibleName>,
  album: Album<VisibleName>?,
  seconds: Seconds,
  explicit: Bool,
  tags: Tags<VisibleName> = [],
}

fn NewTrack.to_stored(self) -> Track {
  NewTrack { title, artists, seconds, explicit, tags, .. } = self
  album = @album.map(new => Album<Name> { title: new.title, artist: new.artist })
  Track { title, artists, album, seconds, explicit, tags }
}

type Batch = List<NewTrack> where it.size <= 1_000, "can't have more than 1,000 tracks"
data NewTracks is Json { tracks: Batch }
data SavedTracks is Json { added: Int, replaced: Int }

fn save_tracks(caller: Staff<Text>, request: Request, new: NewTracks) -> Response {
  ids = Set.of(new.tracks.map(track => track.id))
  error.check(ids.size == new.tracks.size, "two tracks have the same id", code: "repeated_id")

  database.write(request, caller, (state, _) => {
    replaced = new.tracks.count(track => state.tracks.has(track.id))
    for track in new.tracks { state.tracks.put(track.id, track.to_stored()) }
    http.json_of(200, SavedTracks { added: new.tracks.size - replaced, replaced })
  })
}

pub type PageSize = Int where 1 <= it <= 200

data TrackSearch is http.Query {
  artist: Name?,
  tag: Name?,
  cursor: Text = "",
  limit: PageSize = 50,
}

data Listings is Json { tracks: List<Listing>, next: Text? }

fn list_tracks(
  _: SignedIn<Text>,
  request: Request,
  search: TrackSearch,
  choice: CrateChoice,
) -> Listings {
  database.read(request, state => {
    crate = choice.crate.map(id => tracks_in(state, id))
    if search.artist is some(artist) {
      search.page_of(state.tracks.all_with_key(it => it.artist, name_key(artist)), crate)
    } else if search.tag is some(tag) {
      search.page_of(state.tracks.all_with_key(it => it.tag, name_key(tag)), crate)
    } else {
      search.page_of(state.tracks.all(), crate)
    }
  })
}

// `rows` are already narrowed to the artist, if there is one.
fn TrackSearch.page_of<O: store.Order<Text, Track, store.InMemory>>(
  self,
  take rows: store.Iter<Text, Track, store.InMemory, O>,
  crate: Set<Text>?,
) -> Listings {
  tag_key = @tag.map(tag => name_key(tag))
  page = rows.page(
    @cursor,
    @limit,
    (id, track) => {
      if crate is some(ids) and not ids.has(id) { return none }
      if tag_key is some(key) and not track.tags.any(tag => name_key(tag) == key) { return none }
      some(listing_of(id, track))
    },
    max_bytes: system.no_limit,  // or large tracks would end a page early
  )

  Listings { tracks: page.items, next: page.next }
}

fn show_track(_: SignedIn<Text>, id: TrackId) -> Listing {
  listing_of(id, error.found(database.state().tracks.get(id)))
}

fn delete_track(caller: Staff<Text>, request: Request, id: TrackId) -> Response {
  database.write(request, caller, (state, _) => {
    if not state.tracks.has(id) { fail error.not_found() }
    state.tracks.remove(id)
    state.withdrawn_tracks.remove(id)
    for key in state.listed_tracks.all_with_key(it => it.track, id).keys() {
      state.listed_tracks.remove(key)
    }

    http.empty(204)
  })
}

data WithdrawnTracks is Json { tracks: List<Text> }

fn list_withdrawn_tracks(_: SignedIn<Text>, request: Request) -> WithdrawnTracks {
  database.read(request, state => WithdrawnTracks { tracks: state.withdrawn_tracks.all().keys() })
}

fn withdraw_track(caller: Staff<Text>, request: Request, id: TrackId) -> Response {
  database.write(request, caller, (state, _) => {
    if not state.tracks.has(id) { fail error.not_found() }
    state.withdrawn_tracks.put(id, ())
    http.empty(204)
  })
}

fn restore_track(caller: Staff<Text>, request: Request, id: TrackId) -> Response {
  database.write(request, caller, (state, _) => {
    if not state.withdrawn_tracks.has(id) { fail error.not_found() }
    state.withdrawn_tracks.remove(id)
    http.empty(204)
  })
}

data LocalArtists is Json { artists: List<Name> }

fn list_local_artists(_: SignedIn<Text>, request: Request) -> LocalArtists {
  database.read(request, state => LocalArtists { artists: state.local_artists.all().values() })
}

fn bad_name() -> error.Error { error.bad_request("a name can't be blank or over 300 bytes") }

// Takes every spelling of the artist off the list of local ones. Returns false if there was none.
fn unlist(edit state: State, artist: Name) -> Bool {
  wanted = name_key(artist)
  rows = state.local_artists.all().to_list().filter(((_, name)) => name_key(name) == wanted)
  for (key, _) in rows { state.local_artists.remove(key) }
  not rows.is_empty()
}

fn add_local_artist(caller: Staff<Text>, request: Request, name: WithSlashes) -> Response {
  artist = VisibleName.of(name.text) else fail bad_name()
  database.write(request, caller, (state, _) => {
    _ = unlist(edit state, artist)
    state.local_artists.put(name_key(artist), artist)
    http.empty(204)
  })
}

fn remove_local_artist(caller: Staff<Text>, request: Request, name: WithSlashes) -> Response {
  artist = Name.of(name.text) else fail bad_name()
  database.write(request, caller, (state, _) => {
    if not unlist(edit state, artist) { fail error.not_found() }
    http.empty(204)
  })
}
