// The minimum share of local tracks in a show.
import ./plays { Item }
import ./policy { Percent }

pub data Share { local: Size, tracks: Size }

// How many local tracks the items have over the minimum, in hundredths. It's negative if they have
// too few.
pub spec fn local_margin(items: [Item], percent: Int) -> Int {
  100 * items.count(item => item is :song(song) and song.is_local)
    - percent * items.count(item => item is :song(_))
}

// A show that meets the local share still does, and one that's short gets no shorter.
pub spec fn share_is_no_worse(before: [Item], after: [Item], percent: Int) -> Bool {
  local_margin(after, percent) >= min(local_margin(before, percent), 0)
}

pub fn share_of(items: [Item]) -> Share {
  Share {
    local: items.count(item => item is :song(song) and song.is_local),
    tracks: items.count(item => item is :song(_)),
  }
}

// How far the share is below the minimum, in hundredths of a track. Nothing is rounded, so 1 of 3
// doesn't pass for 34%.
pub fn Share.deficit(self, percent: Percent) -> Int {
  claim (result == 0) == (100 * @local >= percent * @tracks)

  max(percent * @tracks - 100 * @local, 0)
}

// How many tracks would have to be swapped for local ones.
pub fn Share.tracks_short(self, percent: Percent) -> Int {
  claim result >= 0 and 100 * (@local + result) >= percent * @tracks
  claim result == 0 or 100 * (@local + result - 1) < percent * @tracks

  @deficit(percent).ceil_div(100)
}

// How many of `added` more tracks have to be local, so that the share is no worse for them.
pub fn locals_needed(share: Share, added: Size, percent: Percent) -> Int {
  spare = max(100 * share.local - percent * share.tracks, 0)
  max(percent * added - spare, 0).ceil_div(100)
}

expect Share { local: 1, tracks: 3 }.tracks_short(33) == 0
expect Share { local: 1, tracks: 3 }.tracks_short(34) == 1
expect Share { local: 0, tracks: 0 }.tracks_short(100) == 0
