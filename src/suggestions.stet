// The routes that suggest tracks. Each suggestion is for the order as it's stored, and is meant to
// be taken by itself.
import error
import json { Json }
import server/http { Request, SignedIn }
import server/verbs { Verbs }
import ./catalog { Listing, listing_of }
import ./context { Context }
import ./effort { usual_effort }
import ./fills { fills }
import ./lookup
import ./plays { Item, Song, seconds_left }
import ./replacements { replacements }
import ./safe_sets { with_set }
import ./safe_swaps { with_swap }
import ./state { database, max_entries, State }

pub fn add_routes(edit router: http.Router<Text>) {
  router.with(http.Options { cpu: 10s }, group => {
    group.read("GET /shows/:id/order/:position/replacements", suggest_replacements)
    group.read("GET /shows/:id/fills", suggest_fills)
  })
}

type ReplacementCount = Int where 1 <= it <= 20
data ReplacementSearch is http.Query { limit: ReplacementCount = 5 }

// `seconds_left` is what there would be before the news, once the suggestion was taken.
data Replacement { track: Listing, seconds_left: Int }
data ReplacementsView is Json { replacements: List<Replacement>, is_exhaustive: Bool }

fn suggest_replacements(
  _: SignedIn<Text>,
  request: Request,
  id: Str,
  position: Int,
  search: ReplacementSearch,
) -> ReplacementsView {
  database.read(request, state => {
    (context, items) = lookup.order_in_context(state, id)
    if not (1 <= position <= items.size) { fail error.not_found() }
    index = position - 1
    if items[index] is :talk(_) {
      fail error.conflict("that item is talk", code: "not_a_track")
    }

    found = replacements(context, items, index, lookup.all_songs(state), search.limit, usual_effort)
    views = found.songs.map(song => Replacement {
      track: listing_for(state, song),
      seconds_left: seconds_left(context.slot, with_swap(items, index, song)),
    })

    ReplacementsView { replacements: views, is_exhaustive: found.is_exhaustive }
  })
}

type SetSize = Int where 1 <= it <= 8
data FillSearch is http.Query { max_tracks: SetSize = 4 }
data SetView { tracks: List<Listing>, seconds_left: Int }
data FillsView is Json { gap_seconds: Int, sets: List<SetView>, is_exhaustive: Bool }

fn suggest_fills(_: SignedIn<Text>, request: Request, id: Str, search: FillSearch) -> FillsView {
  database.read(request, state => {
    (context, items) = lookup.order_in_context(state, id)

    // The order has to be small enough to submit with the set in it.
    max_tracks = min(search.max_tracks, max_entries - items.size)
    found = fills(context, items, lookup.all_songs(state), max_tracks, usual_effort)
    FillsView {
      gap_seconds: seconds_left(context.slot, items),
      sets: found.sets.map(set => set_view(state, context, items, set)),
      is_exhaustive: found.is_exhaustive,
    }
  })
}

fn set_view(state: State, context: Context, items: [Item], set: [Frozen<Song>]) -> SetView {
  SetView {
    tracks: set.map(song => listing_for(state, song)),
    seconds_left: seconds_left(context.slot, with_set(items, set)),
  }
}

fn listing_for(state: State, song: Song) -> Listing {
  listing_of(song.id, state.tracks.get(song.id) else panic("a song comes from the catalog"))
}
