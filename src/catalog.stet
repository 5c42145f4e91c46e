// The routes for the station's catalog.
import error
import json { Json }
import server/http { Request, Response, Staff }
import server/verbs { Verbs }
import ./state { database }
import ./tracks { Album, Credits, Name, Seconds, Track, TrackId }

pub fn add_routes(edit router: http.Router<Text>) {
  router.with(http.Options { max_body: 2_000_000, cpu: 2s }, group => {
    group.write("POST /tracks", save_tracks)
  })
}

// A track as it's sent and received. `explicit` has no default, so that leaving it out can't put a
// track on the air at the wrong hour.
pub data Listing {
  id: TrackId,
  title: Name,
  artists: Credits,
  album: Album?,
  seconds: Seconds,
  explicit: Bool,
}

pub Listing is Json

fn Listing.track(self) -> Track {
  Track { title: @title, artists: @artists, album: @album, seconds: @seconds, explicit: @explicit }
}

type Batch = List<Listing> where it.size <= 1_000, "can't have more than 1,000 tracks"
data NewTracks is Json { tracks: Batch }
data SavedTracks is Json { added: Int, replaced: Int }

fn save_tracks(caller: Staff<Text>, request: Request, new: NewTracks) -> Response {
  ids = Set.of(new.tracks.map(listing => listing.id))
  error.check(ids.size == new.tracks.size, "two tracks have the same id", code: "repeated_id")

  database.write(request, caller, (state, _) => {
    replaced = new.tracks.count(listing => state.tracks.has(listing.id))
    for listing in new.tracks { state.tracks.put(listing.id, listing.track()) }
    http.json_of(200, SavedTracks { added: new.tracks.size - replaced, replaced })
  })
}
