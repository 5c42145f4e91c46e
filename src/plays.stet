// A running order as the checks see it, and when each of its items is on the air.
import ./names { Album, Name, name_key }
import ./slots { Instant, Slot }
import ./tracks { Seconds, Track, TrackId }

// What a repetition limit counts. The texts are keys from `name_key`.
pub type Subject = artist(Text) | album(title: Text, artist: Text)

pub fn artist_subject(name: Str) -> Subject { :artist(name_key(name)) }

pub fn album_subject(album: Album<Name>) -> Subject {
  :album(name_key(album.title), name_key(album.artist))
}

// A track, with what the rules need to know of it.
pub data Song {
  id: TrackId,
  subjects: List<Subject>,
  seconds: Seconds,
  is_explicit: Bool,
  is_local: Bool,
}

pub spec fn is_song_of(song: Song, track: Track) -> Bool {
  song.seconds == track.seconds
    and song.is_explicit == track.explicit
    and (every subject: Subject { song.subjects.has(subject) == credits(track, subject) })
}

// A track counts for every artist who's credited on it and for its album, and for nothing else.
spec fn credits(track: Track, subject: Subject) -> Bool {
  match subject {
    :artist(key) => any artist in track.artists { name_key(artist) == key }
    :album(title, artist) => track.album is some(album)
      and name_key(album.title) == title
      and name_key(album.artist) == artist
  }
}

// `local_artists` has the key of each local artist's name.
pub fn song_of(id: TrackId, track: Track, local_artists: Set<Text>) -> Song {
  // A collaboration counts for every credited artist.
  claim result.id == id and is_song_of(result, track)
  claim result.is_local == any artist in track.artists { local_artists.has(name_key(artist)) }

  // The artists come first, as they're credited, which is how a report finds their names.
  claim every credit, artist in track.artists {
    credit < result.subjects.size and result.subjects[credit] == artist_subject(artist)
  }

  keys = track.artists.map(artist => name_key(artist))
  is_local = keys.any(key => local_artists.has(key))
  var subjects = keys.map(key => Subject.artist(key))
  if track.album is some(album) { subjects.push(album_subject(album)) }
  Song { id, subjects, seconds: track.seconds, is_explicit: track.explicit, is_local }
}

// Takes the place of a track that a search has yet to choose.
pub const stand_in = Song {
  id: "next",
  subjects: [],
  seconds: 1,
  is_explicit: false,
  is_local: false,
}

// Takes the place of that many seconds of them. That may need several, as a track is up to 2 hours.
pub fn stand_ins(seconds: Size) -> List<Frozen<Song>> {
  count = seconds.ceil_div(7_200)
  List.filled_by(count, i => Frozen.of(Song { ..stand_in, seconds: (seconds + i) / count }))
}

test "stand-ins last as long as they're asked to" {
  seconds = each(0, 1, 7_200, 7_201, 86_399, 86_400)
  expect stand_ins(seconds).sum(song => song.seconds) == seconds
}

pub type Item = song(Frozen<Song>) | talk(Seconds)

pub fn Item.seconds(self) -> Seconds {
  match self {
    :song(song) => song.seconds
    :talk(seconds) => seconds
  }
}

pub fn Item.counts_for(self, subject: Subject) -> Bool {
  self is :song(song) and song.subjects.has(subject)
}

// Every artist and album in the items, with repeats.
pub fn subjects_in(items: [Item]) -> List<Subject> {
  claim every item in items, subject: Subject {
    if item.counts_for(subject) { result.has(subject) }
  }

  var subjects = List<Subject>()
  for item in items {
    if item is :song(song) { subjects.extend(song.subjects) }
  }

  subjects
}

// When the item at `index` starts, if those before it are played in full. With `items.size`, it's
// when the last one ends.
pub fn start_of(slot: Slot, items: [Item], index: Size) -> Int {
  require index <= items.size

  slot.start + items[..index].sum(item => item.seconds())
}

// This is negative if the items run past the news.
pub fn seconds_left(slot: Slot, items: [Item]) -> Int {
  claim slot.start + items.sum(item => item.seconds()) + result == slot.news

  slot.news - start_of(slot, items, items.size)
}

pub fn runs_past_news(slot: Slot, items: [Item], index: Size) -> Bool {
  require index < items.size

  claim result
    == (slot.start + items[..index].sum(item => item.seconds()) + items[index].seconds()
      > slot.news)

  start_of(slot, items, index + 1) > slot.news
}

// An item on the air. `index` is its place in its own show's order.
pub data Play { item: Item, show_id: Frozen<Text>, index: Size, start: Instant, end: Instant }

// A track that would start at or after the news is cut to nothing.
fn Play.is_aired_song(self) -> Bool { @item is :song(_) and @start < @end }

// Each item has its time. The news starts on time, so whatever would run past it is cut there, but
// it still counts as played.
pub spec fn is_laid_out(plays: [Play], show_id: Frozen<Text>, slot: Slot, items: [Item]) -> Bool {
  plays.size == items.size
    and (every index in 0..items.size { identical(plays[index].item, items[index]) })
    and (every index, play in plays {
      play.index == index
        and identical(play.show_id, show_id)
        and play.start == min(slot.start + items[..index].sum(item => item.seconds()), slot.news)
        and play.end == min(slot.start + items[..index + 1].sum(item => item.seconds()), slot.news)
    })
}

pub fn lay_out(show_id: Frozen<Text>, slot: Slot, items: [Item]) -> List<Play> {
  claim is_laid_out(result, show_id, slot, items)
  claim every play in result { slot.start <= play.start <= play.end <= slot.news }
  claim every i in 1..result.size { result[i - 1].end == result[i].start }

  var plays = List<Play>(), start: Instant = slot.start
  for index, item in items {
    end = min(start + item.seconds(), slot.news)
    plays.push(Play { item, show_id, index, start, end })
    start = end
  }

  plays
}

pub fn is_in_time_order(plays: [Play]) -> Bool {
  every i in 1..plays.size {
    plays[i - 1].start <= plays[i].start and plays[i - 1].end <= plays[i].end
  }
}

// The plays of several shows, in the order that a listener hears them.
// `songs_aired` is how many tracks have aired before each one. Without it, every artist's search
// for a run would go through all the tracks that never air.
pub type Timeline { pub readonly plays: List<Play>, songs_aired: List<Size> }
  where is_in_time_order(plays)
  claim @songs_aired.size == @plays.size
  claim every at, count in @songs_aired {
    count == @plays[..at].count(play => play.is_aired_song())
  }

pub fn Timeline.new(take plays: List<Play>) -> Timeline {
  require is_in_time_order(plays)

  claim identical(result.plays, old plays)

  var songs_aired = List<Size>(), count: Size = 0
  for play in plays {
    songs_aired.push(count)
    if play.is_aired_song() { count += 1 }
  }

  Timeline { plays, songs_aired }
}

// Whether any track airs from the play at `from` up to the one at `until`.
pub fn Timeline.airs_a_song(self, from: Size, until: Size) -> Bool {
  require from <= until < @plays.size

  claim result == any at in from..until { @plays[at].is_aired_song() }

  @songs_aired[from] < @songs_aired[until]
}
