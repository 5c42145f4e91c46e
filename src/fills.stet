// Searches for short sets that fill the time that a running order leaves before the news.
import ./closest_set { Gap, are_from, has_song, length_of }
import ./context { Context }
import ./plays { Item, Song }
import ./safe_sets { is_safe_set }
import ./shortlist { shortlist_for_set }

pub const set_count = 3

// `is_exhaustive` is false if the search ran out of effort, so that it may have missed a closer
// fit.
pub data Fills { sets: List<List<Frozen<Song>>>, is_exhaustive: Bool }

// Returns sets to go after the first `index` items: the one that ends the order closest to the
// news, then the closest of the tracks that are left, and so on. In a tie, fewer tracks win.
pub fn fills(
  context: Context,
  items: [Item],
  index: Size,
  catalog: [Frozen<Song>],
  max_tracks: Size,
  effort: Size,
) -> Fills {
  require index <= items.size

  claim every set in result.sets { is_safe_set(context, items, index, set) }
  claim every set in result.sets { set.size <= max_tracks and are_from(set, catalog) }

  // They're in that order however early the search stopped.
  claim every j in 0..result.sets.size, i in 0..j { goes_before(result.sets[i], result.sets[j]) }

  gap = Gap(context, items, index)
  var pool = longest_first(shortlist_for_set(context, items, index, gap.longest(), catalog))
  var sets = List<List<Frozen<Song>>>(), is_exhaustive = true
  for _ in 0..set_count {
    invariant are_from(pool, catalog)

    closest = gap.closest_set(pool, max_tracks, effort / set_count)
    if not closest.is_exhaustive { is_exhaustive = false }
    if closest.set.is_empty() { break }
    if not is_safe_set(context, items, index, closest.set) {
      panic("the search checks each track of a set")
    }

    pool.retain(song => not has_song(closest.set, song))
    sets.push(closest.set)
  }

  Fills { sets: closest_first(sets), is_exhaustive }
}

fn longest_first(take songs: List<Frozen<Song>>) -> List<Frozen<Song>> {
  var sorted = songs
  sorted.sort_by_int(song => -song.seconds)
  sorted
}

// The rounds may not find them in this order, since one that's cut short can be beaten by a later
// one.
fn closest_first(sets: [List<Frozen<Song>>]) -> List<List<Frozen<Song>>> {
  sets.sorted_by(set => (-length_of(set), set.size))
}

spec fn goes_before(first: [Frozen<Song>], second: [Frozen<Song>]) -> Bool {
  lead = first.sum(song => song.seconds) - second.sum(song => song.seconds)
  lead > 0 or (lead == 0 and first.size <= second.size)
}
