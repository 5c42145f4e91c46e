// The names of artists, albums, tags, crates and shows, and which spellings are the same name.
import json { Json }
import unicode

// A name as it's stored or looked up. Older data may have one that nobody can see, and still has to
// open, so this can't be any stricter.
pub type Name = Text
  where it.size <= 300 and not unicode.trim(it).is_empty(), "can't be blank or over 300 bytes"

// A name as it's sent to be saved.
pub type VisibleName = Name
  where it.chars.any(c => not c.is_space() and not is_ignored(c)),
    "can't be blank or over 300 bytes"

// Each of these holds either kind of name. N is `Name` in what's stored or shown, and `VisibleName`
// in what's sent to be saved.
pub type Credits<N> = List<N> where 1 <= it.size <= 20, "must name 1 to 20 artists"
pub type Tags<N> = List<N> where it.size <= 10, "can't have more than 10 tags"
pub type CrateNames<N> = List<N> where it.size <= 200, "can't have more than 200 names"

// `artist` is who the whole album is filed under, such as "Various Artists". It tells one
// "Greatest Hits" from another, and keeps a compilation together.
pub data Album<N> { title: N, artist: N }

pub Album<N: Json> is Json

// Whether a character is invisible, and isn't a space.
fn is_ignored(c: Char) -> Bool {
  match c {
    '\u{0}'..='\u{1f}' | '\u{7f}'..='\u{9f}' => not c.is_space()  // the control characters
    else => unicode.is_default_ignorable(c)
  }
}

// Two names are the same if their keys are. A stray space, a curly apostrophe or a typeset hyphen
// would otherwise make a second artist, with a limit of their own.
pub fn name_key(name: Str) -> Text {
  // This comes first, since an accent only combines with a plain letter that's right before it.
  var plain = ""
  for c in name.chars {
    match c {
      '\u{ff01}'..='\u{ff5e}' => plain.push(u8(Int(c) - 0xff01) + '!')  // the full-width forms
      else => if not is_ignored(c) { plain.push_char(c) }
    }
  }

  var key = ""
  for c in unicode.name_key(plain).chars {
    match c {
      '‘' | '’' | '‛' | 'ʼ' | 'ʻ' | 'ʹ' | '′' | '`' | '´' => key.add("'")
      '\u{2010}'..='\u{2015}' | '\u{2212}' | '\u{fe58}' | '\u{fe63}' => key.add("-")

      // Turkish pairs ı with I, and i with İ, which by now is an i and a dot.
      'ı' => key.add("i")
      '\u{307}' if key.ends_with("i") => {}
      else => key.push_char(c)
    }
  }

  unicode.words(key).join(" ")
}

expect name_key("  Guns  N’\u{a0}ROSES ") == name_key("Guns N' Roses")
expect name_key("Bjo\u{308}rk") == name_key("BJÖRK")
expect name_key("Low Tide") != name_key("Lowtide")
expect name_key("ﾐｽﾁﾙ") != name_key("ミスチル")
