// A running order as the checks see it, and when each of its items is on the air.
import ./slots { Slot }
import ./tracks { Album, Seconds, Track, TrackId, name_key }

// What a repetition limit counts. The texts are keys from `name_key`.
pub type Subject = artist(Text) | album(title: Text, artist: Text)

pub fn artist_subject(name: Str) -> Subject { :artist(name_key(name)) }

pub fn album_subject(album: Album) -> Subject {
  :album(name_key(album.title), name_key(album.artist))
}

// A track, with what the rules need to know of it.
pub data Song {
  id: TrackId,
  subjects: List<Subject>,
  seconds: Seconds,
  is_explicit: Bool,
  is_local: Bool,
}

// `local_artists` has the key of each local artist's name.
pub fn song_of(id: TrackId, track: Track, local_artists: Set<Text>) -> Song {
  // A collaboration counts for every credited artist.
  claim every artist in track.artists { result.subjects.has(artist_subject(artist)) }
  claim if track.album is some(album) { result.subjects.has(album_subject(album)) }
  claim result.seconds == track.seconds and result.is_explicit == track.explicit

  var subjects = track.artists.map(artist => artist_subject(artist))
  is_local = subjects.any(subject => subject is :artist(key) and local_artists.has(key))
  if track.album is some(album) { subjects.push(album_subject(album)) }
  Song { id, subjects, seconds: track.seconds, is_explicit: track.explicit, is_local }
}

pub type Item = song(Frozen<Song>) | talk(Seconds)

pub fn Item.seconds(self) -> Seconds {
  match self {
    :song(song) => song.seconds
    :talk(seconds) => seconds
  }
}

// When the item at `index` starts, if those before it are played in full. With `items.size`, it's
// when the last one ends.
pub fn start_of(slot: Slot, items: [Item], index: Size) -> Int {
  require index <= items.size

  slot.start + items[..index].sum(item => item.seconds())
}

// This is negative if the items run past the news.
pub fn seconds_left(slot: Slot, items: [Item]) -> Int {
  slot.news - start_of(slot, items, items.size)
}

pub fn runs_past_news(slot: Slot, items: [Item], index: Size) -> Bool {
  require index < items.size

  start_of(slot, items, index + 1) > slot.news
}
