// Searches for the one set that ends a running order closest to the news.
import ./context { Context }
import ./effort { Effort, cost_of_check }
import ./explicit { HoursTable }
import ./leeway { Leeway }
import ./plays { Item, Song, Subject, stand_ins, start_of, subjects_in }
import ./quota { locals_needed, share_of }
import ./safe_sets { with_set }
import ./safety { is_clear }

// Where a set goes: after the first `index` items, which end at `start`. `pushed` has the artists
// and albums of the items after it.
pub type Gap {
  context: read Context,
  items: [Item],
  index: Size,
  start: Int,
  leeway: Leeway,
  hours: HoursTable,
  pushed: Set<Subject>,
  check_cost: Int,
}

pub fn Gap.new(context: Context, items: [Item], index: Size) -> Gap {
  require index <= items.size

  Gap {
    context,
    items,
    index,
    start: start_of(context.slot, items, index),
    leeway: Leeway(context, items, index),
    hours: context.hours_table(),
    pushed: Set.of(subjects_in(items[index..])),
    check_cost: cost_of_check(context, items),
  }
}

// The most seconds that a set may last.
pub fn Gap.longest(self) -> Size { @leeway.longest() }

// `set` is empty if none was found. `is_exhaustive` is false if the search ran out of effort.
pub data Closest { set: List<Frozen<Song>>, is_exhaustive: Bool }

// `songs` has to have the longest first. In a tie, fewer tracks win.
pub fn Gap.closest_set(self, songs: [Frozen<Song>], max_tracks: Size, effort: Size) -> Closest {
  claim result.set.size <= max_tracks and are_from(result.set, songs)

  locals = songs.filter(song => song.is_local)
  pool = Pool { songs, locals }
  var best = Best {}, is_exhaustive = true
  for size in 1..=min(max_tracks, songs.size) {
    // Each size has its own share, so that a hopeless one can't use up the others'. It doesn't
    // depend on `max_tracks`, or allowing longer sets could lose a short one.
    var share = Effort(effort / size)
    @search(pool, size, edit best, edit share)
    if share.is_spent() { is_exhaustive = false }
  }

  Closest { set: best.set, is_exhaustive }
}

pub spec fn are_from(songs: [Frozen<Song>], catalog: [Frozen<Song>]) -> Bool {
  every song in songs { catalog.has(song) }
}

// The songs to choose from, and the local ones among them. Both have the longest first.
data Pool { songs: [Frozen<Song>], locals: [Frozen<Song>] }

data Best { set: List<Frozen<Song>> = [], seconds: Int = 0 }

// What a set still lacks: that many more tracks, of which at least `locals` are local.
data Lack { tracks: Int, locals: Int }

fn Gap.search(self, pool: Pool, size: Size, edit best: Best, edit effort: Effort) {
  proved require are_from(pool.locals, pool.songs)
  claim best == old best or (best.set.size == size and are_from(best.set, pool.songs))

  locals = locals_needed(share_of(@items), size, @context.policy.min_local_percent)
  var chosen = List<Frozen<Song>>()
  if locals <= pool.locals.size {
    @extend(pool, edit chosen, Lack { tracks: size, locals }, edit best, edit effort)
  }
}

// Tries each track next that could lead to a closer fit than `best`. Every order is tried, since a
// track may only become playable partway through the gap.
fn Gap.extend(
  self,
  pool: Pool,
  edit chosen: List<Frozen<Song>>,
  lack: Lack,
  edit best: Best,
  edit effort: Effort,
) {
  require lack.tracks >= 0
  proved require are_from(pool.locals, pool.songs) and are_from(chosen, pool.songs)
  decreases lack.tracks

  claim chosen == old chosen
  claim best == old best
    or (best.set.size == chosen.size + lack.tracks and are_from(best.set, pool.songs))

  filled = length_of(chosen)
  if lack.tracks == 0 {
    best = Best { set: chosen, seconds: filled }
    return
  }

  room = @leeway.longest() - filled
  longest_rest = length_of(pool.songs.first_items(lack.tracks - 1))
  shortest_rest = length_of(pool.songs.last_items(lack.tracks - 1))
  choices = if lack.locals == lack.tracks { pool.locals } else { pool.songs }
  for song in choices[choices.partition_point(song => song.seconds + shortest_rest > room)..] {
    // The longest that the set could be. It only falls, as the tracks get shorter.
    reach = @leeway.longest_up_to(filled + song.seconds + longest_rest)
    if reach <= best.seconds or not effort.spend(1) { return }
    if reach < filled + song.seconds + shortest_rest { continue }

    rest = Lack {
      tracks: lack.tracks - 1,
      locals: if song.is_local { max(lack.locals - 1, 0) } else { lack.locals },
    }

    if song.seconds + length_of(pool.locals.last_items(rest.locals)) > room { continue }
    if has_song(chosen, song) or not @hours.allows(song, @start + filled) { continue }
    if not @stay_clear(chosen, reach, edit effort) { return }

    chosen.push(song)
    if effort.spend(@check_cost) and @is_clear_in(chosen, chosen.size - 1, reach) {
      // allow(deep-input): there's one level for each track of a short set
      @extend(pool, edit chosen, rest, edit best, edit effort)
    }

    _ = chosen.pop()
  }
}

// Whether the tracks that were chosen are still clear if the set lasts only `seconds`. A shorter
// set leaves them nearer to the items after it, which matters only if they share a subject.
fn Gap.stay_clear(self, chosen: [Frozen<Song>], seconds: Int, edit effort: Effort) -> Bool {
  for i, song in chosen {
    if not song.subjects.any(subject => @pushed.has(subject)) { continue }
    if not effort.spend(@check_cost) or not @is_clear_in(chosen, i, seconds) { return false }
  }

  true
}

// Whether `chosen[i]` takes part in no violation, in a set that lasts `seconds`. Any tracks that
// are to come have stand-ins, or it would seem to be in a row with whatever follows the set.
fn Gap.is_clear_in(self, chosen: [Frozen<Song>], i: Size, seconds: Int) -> Bool {
  set = chosen + stand_ins(seconds - length_of(chosen))
  is_clear(@context, with_set(@items, @index, set), @index + i)
}

pub fn length_of(set: [Frozen<Song>]) -> Int { set.sum(song => song.seconds) }

pub fn has_song(set: [Frozen<Song>], song: Song) -> Bool { set.any(other => other.id == song.id) }
