// Searches for short sets that fill the gap between the end of a running order and the news.
import ./context { Context }
import ./effort { Effort, cost_of_check }
import ./plays { Item, Song, seconds_left, stand_in }
import ./quota { locals_needed, share_of }
import ./safe_sets { is_safe_set, with_set }
import ./safety { is_clear }
import ./shortlist { shortlist }

pub const set_count = 3

// `is_exhaustive` is false if the search ran out of effort, so that it may have missed a closer
// fit.
pub data Fills { sets: List<List<Frozen<Song>>>, is_exhaustive: Bool }

// Returns the set that ends closest to the news, then the closest of the tracks that are left, and
// so on. Of two that end together, the one with fewer tracks wins.
pub fn fills(
  context: Context,
  items: [Item],
  catalog: [Frozen<Song>],
  max_tracks: Size,
  effort: Size,
) -> Fills {
  claim every set in result.sets { is_safe_set(context, items, items.size, set) }
  claim every set in result.sets { set.size <= max_tracks and are_from(set, catalog) }

  gap = seconds_left(context.slot, items)
  var pool = shortlist(context, items, items.size, context.slot.news - 1, catalog)
  pool.retain(song => song.seconds <= gap)
  pool.sort_by_int(song => -song.seconds)

  var sets = List<List<Frozen<Song>>>(), is_exhaustive = true
  for _ in 0..set_count {
    invariant are_from(pool, catalog)

    locals = pool.filter(song => song.is_local)
    problem = Problem {
      context,
      items,
      gap,
      pool,
      locals,
      check_cost: cost_of_check(context, items),
    }

    var best = Best {}
    for size in 1..=min(max_tracks, pool.size) {
      invariant best.set.size <= max_tracks and are_from(best.set, pool)

      // Each size has its own share, so that a hopeless one can't use up the others'. It doesn't
      // depend on `max_tracks`, or allowing longer sets could lose a short one.
      var share = Effort(effort / (set_count * size))
      problem.search(size, edit best, edit share)
      if share.is_spent() { is_exhaustive = false }
    }

    if best.set.is_empty() { break }
    if not is_safe_set(context, items, items.size, best.set) {
      panic("the search checks each track of a set")
    }

    pool.retain(song => not has_song(best.set, song))
    sets.push(best.set)
  }

  // A search that was cut short may have been beaten by a later one.
  Fills { sets: sets.sorted_by(set => -length_of(set)), is_exhaustive }
}

spec fn are_from(songs: [Frozen<Song>], catalog: [Frozen<Song>]) -> Bool {
  every song in songs { catalog.has(song) }
}

// `pool` has the longest tracks first, and `locals` is the local ones among them.
type Problem {
  context: read Context,
  items: [Item],
  gap: Int,
  pool: [Frozen<Song>],
  locals: [Frozen<Song>],
  check_cost: Int,
}

data Best { set: List<Frozen<Song>> = [], seconds: Int = 0 }

// What a set still lacks: that many more tracks, of which at least `locals` are local.
data Lack { tracks: Int, locals: Int }

fn Problem.search(self, size: Size, edit best: Best, edit effort: Effort) {
  proved require are_from(@locals, @pool)
  claim best == old best or (best.set.size == size and are_from(best.set, @pool))

  locals = locals_needed(share_of(@items), size, @context.policy.min_local_percent)
  var chosen = List<Frozen<Song>>()
  if locals <= @locals.size {
    @extend(edit chosen, Lack { tracks: size, locals }, edit best, edit effort)
  }
}

// Tries each track next that could lead to a closer fit than `best`. Every order is tried, since a
// track may only become playable partway through the gap.
fn Problem.extend(
  self,
  edit chosen: List<Frozen<Song>>,
  lack: Lack,
  edit best: Best,
  edit effort: Effort,
) {
  require lack.tracks >= 0
  proved require are_from(@locals, @pool) and are_from(chosen, @pool)
  decreases lack.tracks

  claim chosen == old chosen
  claim best == old best
    or (best.set.size == chosen.size + lack.tracks and are_from(best.set, @pool))

  filled = length_of(chosen)
  if lack.tracks == 0 {
    best = Best { set: chosen, seconds: filled }
    return
  }

  room = @gap - filled
  longest_rest = length_of(@pool.first_items(lack.tracks - 1))
  shortest_rest = length_of(@pool.last_items(lack.tracks - 1))
  choices = if lack.locals == lack.tracks { @locals } else { @pool }
  for song in choices[choices.partition_point(song => song.seconds + shortest_rest > room)..] {
    can_improve = min(filled + song.seconds + longest_rest, @gap) > best.seconds
    if not can_improve or not effort.spend(1) { return }

    rest = Lack {
      tracks: lack.tracks - 1,
      locals: if song.is_local { max(lack.locals - 1, 0) } else { lack.locals },
    }

    if song.seconds + length_of(@locals.last_items(rest.locals)) > room { continue }
    if has_song(chosen, song) or @context.is_out_of_hours_at(song, @context.slot.news - room) {
      continue
    }

    chosen.push(song)
    if effort.spend(@check_cost) and @ends_clear(chosen, rest) {
      // allow(deep-input): there's one level for each track of a short set
      @extend(edit chosen, rest, edit best, edit effort)
    }

    _ = chosen.pop()
  }
}

// Whether the last of `chosen` takes part in no violation. If more tracks are to come, one stands
// in for them, or it would seem to be in a row with the next show's first.
fn Problem.ends_clear(self, chosen: [Frozen<Song>], rest: Lack) -> Bool {
  var after = with_set(@items, @items.size, chosen)
  index = after.size - 1
  if rest.tracks > 0 { after.push(:song(Frozen.of(stand_in))) }
  is_clear(@context, after, index)
}

pub fn length_of(set: [Frozen<Song>]) -> Int { set.sum(song => song.seconds) }

fn has_song(set: [Frozen<Song>], song: Song) -> Bool { set.any(other => other.id == song.id) }
