// What the catalog says about a track.
import ./names { Album, Credits, Name, Tags }

const id_characters = ascii_set_where(c => c is 'a'..='z' | 'A'..='Z' | '0'..='9' | '-' | '_')

// The station's own number for a track, such as the one in its playout system.
pub type TrackId = Text
  where 1 <= it.size <= 64 and it.bytes.all(c => id_characters.has(c)),
    "must be 1 to 64 letters, digits, hyphens or underscores"

// The length of a track, or of a presenter's talk.
pub type Seconds = Int where 1 <= it <= 7_200

pub data Track {
  title: Name,
  artists: Credits<Name>,
  album: Album<Name>?,
  seconds: Seconds,
  explicit: Bool,
  tags: Tags<Name> = [],
}
