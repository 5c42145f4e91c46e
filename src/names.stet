// The names of artists, albums, tags, crates and shows, and which spellings are the same name.
import unicode

// A name as it's stored or looked up. Older data may have one that nobody can see, so a route that
// saves a name takes a `VisibleName`.
pub type Name = Text
  where it.size <= 300 and not unicode.trim(it).is_empty(), "can't be blank or over 300 bytes"

pub type VisibleName = Name
  where it.chars.any(c => not c.is_space() and not is_ignored(c)),
    "can't be blank or over 300 bytes"

// Whether a character is invisible, and isn't a space.
fn is_ignored(c: Char) -> Bool {
  match c {
    '\u{0}'..='\u{1f}' | '\u{7f}'..='\u{9f}' => not c.is_space()  // the control characters
    else => unicode.is_default_ignorable(c)
  }
}

// Two names are the same if their keys are. A stray space, a curly apostrophe or a typeset hyphen
// would otherwise make a second artist, with a limit of their own.
pub fn name_key(name: Str) -> Text {
  // This comes first, since an accent only combines with a plain letter that's right before it.
  var plain = ""
  for c in name.chars {
    match c {
      '\u{ff01}'..='\u{ff5e}' => plain.push(u8(Int(c) - 0xff01) + '!')  // the full-width forms
      else => if not is_ignored(c) { plain.push_char(c) }
    }
  }

  var key = ""
  for c in unicode.name_key(plain).chars {
    match c {
      '‘' | '’' | '‛' | 'ʼ' | 'ʻ' | 'ʹ' | '′' | '`' | '´' => key.add("'")
      '\u{2010}'..='\u{2015}' | '\u{2212}' | '\u{fe58}' | '\u{fe63}' => key.add("-")

      // Turkish pairs ı with I, and i with İ, which by now is an i and a dot.
      'ı' => key.add("i")
      '\u{307}' if key.ends_with("i") => {}
      else => key.push_char(c)
    }
  }

  unicode.words(key).join(" ")
}

expect name_key("  Guns  N’\u{a0}ROSES ") == name_key("Guns N' Roses")
expect name_key("Bjo\u{308}rk") == name_key("BJÖRK")
expect name_key("Low Tide") != name_key("Lowtide")
expect name_key("ﾐｽﾁﾙ") != name_key("ミスチル")
