// Searches for tracks to play in place of one in a running order.
import ./context { Context }
import ./effort { Effort, cost_of_check }
import ./plays { Item, Song, seconds_left, stand_in, start_of }
import ./quota { share_of }
import ./safe_swaps { judge_swap, with_swap }
import ./safety { keeps_local_share }
import ./shortlist { shortlist_for_swap }

// `is_exhaustive` is false if the search ran out of effort before it had found enough.
pub data Replacements { songs: List<Frozen<Song>>, is_exhaustive: Bool }

// Returns up to `wanted` replacements for the track at `index`, the best first.
pub fn replacements(
  context: Context,
  items: [Item],
  index: Size,
  catalog: [Frozen<Song>],
  wanted: Size,
  effort: Size,
) -> Replacements {
  require index < items.size and items[index] is :song(_)

  claim every song in result.songs { judge_swap(context, items, index, song) is :safe }
  claim result.songs.size <= wanted and every song in result.songs { catalog.has(song) }

  check_cost = cost_of_check(context, items)
  var songs = List<Frozen<Song>>(), wrong_lengths = Set<Int>(), allowance = Effort(effort)
  for song in candidates(context, items, index, catalog) {
    if songs.size == wanted { break }
    if wrong_lengths.has(song.seconds) { continue }
    if not allowance.spend(check_cost) { return Replacements { songs, is_exhaustive: false } }
    match judge_swap(context, items, index, song) {
      :safe => songs.push(song)
      :wrong_song => {}
      :wrong_length => {
        // That took a check of the whole show, under each limit.
        _ = allowance.spend(check_cost * (3 + context.policy.limits.size))
        wrong_lengths.add(song.seconds)
      }
    }
  }

  Replacements { songs, is_exhaustive: true }
}

// The songs that can't be ruled out at a glance. Those that end an overrun come first, then local
// ones if the show is short of them, and then those that move the rest of the show least.
fn candidates(
  context: Context,
  items: [Item],
  index: Size,
  catalog: [Frozen<Song>],
) -> List<Frozen<Song>> {
  claim every song in result { catalog.has(song) }

  (start, length) = (start_of(context.slot, items, index), items[index].seconds())
  left = seconds_left(context.slot, items)
  longest = min(length + max(left, 0), context.slot.news - start)
  is_short = share_of(items).deficit(context.policy.min_local_percent) > 0
  must_be_local =
    not keeps_local_share(context, items, with_swap(items, index, Frozen.of(stand_in)))

  hours = context.hours_table()
  var songs = shortlist_for_swap(context, items, index, catalog).filter(song => {
    song.seconds <= longest and (song.is_local or not must_be_local) and hours.allows(song, start)
  })

  songs.sort_by(
    song => (
      song.seconds > length + left,
      is_short and not song.is_local,
      (song.seconds - length).abs(),
    )
  )
  songs
}
