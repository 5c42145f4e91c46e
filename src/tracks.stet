// What the catalog says about a track.
import json { Json }
import ./names { Name }

const id_characters = ascii_set_where(c => c is 'a'..='z' | 'A'..='Z' | '0'..='9' | '-' | '_')

// The station's own number for a track, such as the one in its playout system.
pub type TrackId = Text
  where 1 <= it.size <= 64 and it.bytes.all(c => id_characters.has(c)),
    "must be 1 to 64 letters, digits, hyphens or underscores"

pub type Credits = List<Name> where 1 <= it.size <= 20, "must name 1 to 20 artists"
pub type Tags = List<Name> where it.size <= 10, "can't have more than 10 tags"

// The length of a track, or of a presenter's talk.
pub type Seconds = Int where 1 <= it <= 7_200

// `artist` is who the whole album is filed under, such as "Various Artists". It tells one
// "Greatest Hits" from another, and keeps a compilation together.
pub data Album is Json { title: Name, artist: Name }

pub data Track {
  title: Name,
  artists: Credits,
  album: Album?,
  seconds: Seconds,
  explicit: Bool,
  tags: Tags = [],
}
