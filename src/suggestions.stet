// The routes that suggest tracks. Each suggestion is for the order as it's stored, and is meant to
// be taken by itself.
import error
import json { Json }
import server/http { Request, SignedIn }
import server/verbs { Verbs }
import ./broadcast { entries_of, entry_seconds, is_stored_song }
import ./catalog { Listing, listing_of }
import ./context { Context }
import ./crate_contents { CrateChoice, is_in_crate, tracks_in }
import ./effort { usual_effort }
import ./fills { fills }
import ./lookup
import ./plays { Item, Song, seconds_left }
import ./replacements { replacements }
import ./safe_sets { is_safe_set, with_set }
import ./safe_swaps { judge_swap, with_swap }
import ./state { database, max_entries, State }

pub fn add_routes(edit router: http.Router<Text>) {
  router.with(http.Options { cpu: 10s }, group => {
    group.read("GET /shows/:id/order/:position/replacements", suggest_replacements)
    group.read("GET /shows/:id/fills", suggest_fills)
  })
}

type ReplacementCount = Int where 1 <= it <= 20
data ReplacementSearch is http.Query { limit: ReplacementCount = 5 }

// `seconds_left` is what there would be before the news, once the suggestion was taken.
data Replacement { track: Listing, seconds_left: Int }
data ReplacementsView is Json { replacements: List<Replacement>, is_exhaustive: Bool }

fn suggest_replacements(
  _: SignedIn<Text>,
  request: Request,
  id: Str,
  position: Int,
  search: ReplacementSearch,
  choice: CrateChoice,
) -> ReplacementsView {
  database.read(
    request,
    state => replacements_view(state, id, position, search.limit, choice.crate),
  )
}

fn replacements_view(
  state: State,
  show_id: Str,
  position: Int,
  limit: ReplacementCount,
  crate_id: Text?,
) -> ReplacementsView {
  claim if succeeds { result.replacements.size <= limit }
  claim if succeeds {
    every offered in result.replacements { state.withdrawn_tracks.row(offered.track.id) is none }
  }

  claim if succeeds and crate_id is some(id) {
    state.crates.row(id) is not none
      and every offered in result.replacements { is_in_crate(state, id, offered.track.id) }
  }

  claim if succeeds and lookup.order_in_context(state, show_id) returns (context, items) {
    1 <= position <= items.size
      and items[position - 1] is :song(_)
      and every offered in result.replacements {
        offered.seconds_left
            == seconds_left(context.slot, items)
              + items[position - 1].seconds()
              - offered.track.seconds
          and any song: Frozen<Song> {
            is_listing_of(state, offered.track, song)
              and judge_swap(context, items, position - 1, song) is :safe
          }
      }
  }

  crate = crate_id.map(id => tracks_in(state, id))
  (context, items) = lookup.order_in_context(state, show_id)
  if not (1 <= position <= items.size) { fail error.not_found() }
  index = position - 1
  if items[index] is :talk(_) {
    fail error.conflict("that item is talk", code: "not_a_track")
  }

  found =
    replacements(context, items, index, lookup.suggestible_songs(state, crate), limit, usual_effort)
  views = found.songs.map(song => Replacement {
    track: listing_for(state, song),
    seconds_left: seconds_left(context.slot, with_swap(items, index, song)),
  })

  ReplacementsView { replacements: views, is_exhaustive: found.is_exhaustive }
}

type SetSize = Int where 1 <= it <= 8
data FillSearch is http.Query { max_tracks: SetSize = 4 }

// This is kept as text, since one that's too large for an Int gets 404 and not 400.
type Integer = Text where is_integer(it), "must be an integer"

fn is_integer(text: Str) -> Bool {
  _ = text.parse_int() catch e { return e is :too_large }
  true
}

data SetPosition { before: Integer? }
SetPosition is http.Query { null_is_none = false }

data SetView { tracks: List<Listing>, seconds_left: Int }
data FillsView is Json { gap_seconds: Int, sets: List<SetView>, is_exhaustive: Bool }

fn suggest_fills(
  _: SignedIn<Text>,
  request: Request,
  id: Str,
  search: FillSearch,
  asked: SetPosition,
  choice: CrateChoice,
) -> FillsView {
  before = asked.before.map(text => error.found(text.to_int()))
  database.read(request, state => fills_view(state, id, before, search.max_tracks, choice.crate))
}

// The sets go just before the item at the position `before`, or else at the end.
fn fills_view(
  state: State,
  show_id: Str,
  before: Int?,
  wanted: SetSize,
  crate_id: Text?,
) -> FillsView {
  // By the stored order and the lengths that are sent, each set ends by the news.
  claim if succeeds and state.shows.row(show_id) is some(show) {
    show.slot.start
        + entries_of(state, show_id).sum(entry => entry_seconds(state, entry))
        + result.gap_seconds
      == show.slot.news
  }

  claim if succeeds {
    every offered in result.sets {
      offered.seconds_left >= 0
        and offered.tracks.sum(track => track.seconds) + offered.seconds_left == result.gap_seconds
        and offered.tracks.size <= min(wanted, 500 - entries_of(state, show_id).size)
    }
  }

  // The closest to the news come first, and fewer tracks win a tie.
  claim if succeeds {
    every j in 0..result.sets.size, i in 0..j {
      (first, second) = (result.sets[i], result.sets[j])
      first.seconds_left < second.seconds_left
        or (first.seconds_left == second.seconds_left and first.tracks.size <= second.tracks.size)
    }
  }

  claim if succeeds {
    every offered in result.sets, track in offered.tracks {
      state.withdrawn_tracks.row(track.id) is none
    }
  }

  claim if succeeds and crate_id is some(id) {
    state.crates.row(id) is not none
      and every offered in result.sets, track in offered.tracks { is_in_crate(state, id, track.id) }
  }

  claim if succeeds and lookup.order_in_context(state, show_id) returns (context, items) {
    at = if before is some(asked) { asked - 1 } else { items.size }
    0 <= at <= items.size and every offered in result.sets {
      any set: List<Frozen<Song>> {
        are_listings_of(state, offered.tracks, set) and is_safe_set(context, items, at, set)
      }
    }
  }

  crate = crate_id.map(id => tracks_in(state, id))
  (context, items) = lookup.order_in_context(state, show_id)
  position = before else (items.size + 1)
  if not (1 <= position <= items.size + 1) { fail error.not_found() }
  index = position - 1

  // The order has to be small enough to submit with the set in it.
  max_tracks = min(wanted, max_entries - items.size)
  found =
    fills(context, items, index, lookup.suggestible_songs(state, crate), max_tracks, usual_effort)
  FillsView {
    gap_seconds: seconds_left(context.slot, items),
    sets: found.sets.map(set => set_view(state, context, items, index, set)),
    is_exhaustive: found.is_exhaustive,
  }
}

fn set_view(
  state: State,
  context: Context,
  items: [Item],
  index: Size,
  set: [Frozen<Song>],
) -> SetView {
  require index <= items.size
  proved require every song in set { is_stored_song(state, song) }
  claim are_listings_of(state, result.tracks, set)
  claim result.tracks.sum(track => track.seconds) == set.sum(song => song.seconds)
  claim result.seconds_left == seconds_left(context.slot, items) - set.sum(song => song.seconds)

  SetView {
    tracks: set.map(song => listing_for(state, song)),
    seconds_left: seconds_left(context.slot, with_set(items, index, set)),
  }
}

// What's sent is the catalog's track that was checked.
spec fn is_listing_of(state: State, listing: Listing, song: Song) -> Bool {
  is_stored_song(state, song) and listing.id == song.id and listing.seconds == song.seconds
}

spec fn are_listings_of(state: State, listings: [Listing], set: [Frozen<Song>]) -> Bool {
  listings.size == set.size and every i, song in set { is_listing_of(state, listings[i], song) }
}

fn listing_for(state: State, song: Song) -> Listing {
  listing_of(song.id, state.tracks.get(song.id) else panic("a song comes from the catalog"))
}
