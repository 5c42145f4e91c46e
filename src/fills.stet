// Searches for short sets that fill the time that a running order leaves before the news.
import ./context { Context }
import ./effort { Effort, cost_of_check }
import ./explicit { HoursTable }
import ./leeway { Leeway }
import ./plays { Item, Song, Subject, stand_ins, start_of, subjects_in }
import ./quota { locals_needed, share_of }
import ./safe_sets { is_safe_set, with_set }
import ./safety { is_clear }
import ./shortlist { shortlist_for_set }

pub const set_count = 3

// `is_exhaustive` is false if the search ran out of effort, so that it may have missed a closer
// fit.
pub data Fills { sets: List<List<Frozen<Song>>>, is_exhaustive: Bool }

// Returns sets to go after the first `index` items: the one that ends the order closest to the
// news, then the closest of the tracks that are left, and so on. In a tie, fewer tracks win.
pub fn fills(
  context: Context,
  items: [Item],
  index: Size,
  catalog: [Frozen<Song>],
  max_tracks: Size,
  effort: Size,
) -> Fills {
  require index <= items.size

  claim every set in result.sets { is_safe_set(context, items, index, set) }
  claim every set in result.sets { set.size <= max_tracks and are_from(set, catalog) }

  // They're in that order however early the search stopped.
  claim every j in 0..result.sets.size, i in 0..j { goes_before(result.sets[i], result.sets[j]) }

  (start, leeway) = (start_of(context.slot, items, index), Leeway(context, items, index))
  var pool = shortlist_for_set(context, items, index, leeway.longest(), catalog)
  pool.sort_by_int(song => -song.seconds)

  hours = context.hours_table()
  var sets = List<List<Frozen<Song>>>(), is_exhaustive = true
  for _ in 0..set_count {
    invariant are_from(pool, catalog)

    locals = pool.filter(song => song.is_local)
    problem = Problem {
      context,
      items,
      index,
      start,
      leeway,
      hours,
      pushed: Set.of(subjects_in(items[index..])),
      pool,
      locals,
      check_cost: cost_of_check(context, items),
    }

    var best = Best {}
    for size in 1..=min(max_tracks, pool.size) {
      invariant best.set.size <= max_tracks and are_from(best.set, pool)

      // Each size has its own share, so that a hopeless one can't use up the others'. It doesn't
      // depend on `max_tracks`, or allowing longer sets could lose a short one.
      var share = Effort(effort / (set_count * size))
      problem.search(size, edit best, edit share)
      if share.is_spent() { is_exhaustive = false }
    }

    if best.set.is_empty() { break }
    if not is_safe_set(context, items, index, best.set) {
      panic("the search checks each track of a set")
    }

    pool.retain(song => not has_song(best.set, song))
    sets.push(best.set)
  }

  // A search that was cut short may have been beaten by a later one.
  Fills { sets: sets.sorted_by(set => (-length_of(set), set.size)), is_exhaustive }
}

spec fn goes_before(first: [Frozen<Song>], second: [Frozen<Song>]) -> Bool {
  lead = first.sum(song => song.seconds) - second.sum(song => song.seconds)
  lead > 0 or (lead == 0 and first.size <= second.size)
}

spec fn are_from(songs: [Frozen<Song>], catalog: [Frozen<Song>]) -> Bool {
  every song in songs { catalog.has(song) }
}

// The set begins at `start`, and `pushed` has the artists and albums of the items after it. `pool`
// has the longest tracks first, and `locals` is the local ones among them.
type Problem {
  context: read Context,
  items: [Item],
  index: Size,
  start: Int,
  leeway: read Leeway,
  hours: read HoursTable,
  pushed: Set<Subject>,
  pool: [Frozen<Song>],
  locals: [Frozen<Song>],
  check_cost: Int,
}

data Best { set: List<Frozen<Song>> = [], seconds: Int = 0 }

// What a set still lacks: that many more tracks, of which at least `locals` are local.
data Lack { tracks: Int, locals: Int }

fn Problem.search(self, size: Size, edit best: Best, edit effort: Effort) {
  proved require are_from(@locals, @pool)
  claim best == old best or (best.set.size == size and are_from(best.set, @pool))

  locals = locals_needed(share_of(@items), size, @context.policy.min_local_percent)
  var chosen = List<Frozen<Song>>()
  if locals <= @locals.size {
    @extend(edit chosen, Lack { tracks: size, locals }, edit best, edit effort)
  }
}

// Tries each track next that could lead to a closer fit than `best`. Every order is tried, since a
// track may only become playable partway through the gap.
fn Problem.extend(
  self,
  edit chosen: List<Frozen<Song>>,
  lack: Lack,
  edit best: Best,
  edit effort: Effort,
) {
  require lack.tracks >= 0
  proved require are_from(@locals, @pool) and are_from(chosen, @pool)
  decreases lack.tracks

  claim chosen == old chosen
  claim best == old best
    or (best.set.size == chosen.size + lack.tracks and are_from(best.set, @pool))

  filled = length_of(chosen)
  if lack.tracks == 0 {
    best = Best { set: chosen, seconds: filled }
    return
  }

  room = @leeway.longest() - filled
  longest_rest = length_of(@pool.first_items(lack.tracks - 1))
  shortest_rest = length_of(@pool.last_items(lack.tracks - 1))
  choices = if lack.locals == lack.tracks { @locals } else { @pool }
  for song in choices[choices.partition_point(song => song.seconds + shortest_rest > room)..] {
    // The longest that the set could be. It only falls, as the tracks get shorter.
    reach = @leeway.longest_up_to(filled + song.seconds + longest_rest)
    if reach <= best.seconds or not effort.spend(1) { return }
    if reach < filled + song.seconds + shortest_rest { continue }

    rest = Lack {
      tracks: lack.tracks - 1,
      locals: if song.is_local { max(lack.locals - 1, 0) } else { lack.locals },
    }

    if song.seconds + length_of(@locals.last_items(rest.locals)) > room { continue }
    if has_song(chosen, song) or not @hours.allows(song, @start + filled) { continue }
    if not @stay_clear(chosen, reach, edit effort) { return }

    chosen.push(song)
    if effort.spend(@check_cost) and @is_clear_in(chosen, chosen.size - 1, reach) {
      // allow(deep-input): there's one level for each track of a short set
      @extend(edit chosen, rest, edit best, edit effort)
    }

    _ = chosen.pop()
  }
}

// Whether the tracks that were chosen are still clear if the set lasts only `seconds`. A shorter
// set leaves them nearer to the items after it, which matters only if they share a subject.
fn Problem.stay_clear(self, chosen: [Frozen<Song>], seconds: Int, edit effort: Effort) -> Bool {
  for i, song in chosen {
    if not song.subjects.any(subject => @pushed.has(subject)) { continue }
    if not effort.spend(@check_cost) or not @is_clear_in(chosen, i, seconds) { return false }
  }

  true
}

// Whether `chosen[i]` takes part in no violation, in a set that lasts `seconds`. Any tracks that
// are to come have stand-ins, or it would seem to be in a row with whatever follows the set.
fn Problem.is_clear_in(self, chosen: [Frozen<Song>], i: Size, seconds: Int) -> Bool {
  set = chosen + stand_ins(seconds - length_of(chosen))
  is_clear(@context, with_set(@items, @index, set), @index + i)
}

pub fn length_of(set: [Frozen<Song>]) -> Int { set.sum(song => song.seconds) }

fn has_song(set: [Frozen<Song>], song: Song) -> Bool { set.any(other => other.id == song.id) }
