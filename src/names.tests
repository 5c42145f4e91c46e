// Every proof takes `name_key`'s word for which names match, so these try it on all of Unicode.

fn for_each_character(check: fn(Char)) {
  for code in 0..=0x10_ffff {
    if Char.of(u32(code)) is some(c) { check(c) }
  }
}

test "every space is a space, all that's invisible is ignored, and anything else counts" {
  set_time_limit(120s)
  for_each_character(c => {
    if c.is_space() {
      expect name_key("{c}Low{c}{c}Tide{c}") == name_key("Low Tide")
    } else if unicode.is_default_ignorable(c) or unicode.category(c) is :control {
      expect name_key("{c} Bjo{c}\u{308}rk {c}") == name_key("Björk")
    } else {
      expect name_key("a{c}b") is not "ab" | "a b"
    }
  })
}

test "a control character that's a space keeps words apart" {
  key = name_key("Kite{each('\t', '\n', '\u{b}', '\u{c}', '\r', '\u{85}')}Club")
  expect key == name_key("Kite Club") and key != name_key("KiteClub")
}

test "no letter's case, or way of encoding its accent, makes a second artist" {
  set_time_limit(120s)
  for_each_character(c => {
    if not unicode.is_letter(c) { return }
    name = "{c}"
    for other in [unicode.upper(name), unicode.lower(name), unicode.nfd(name)] {
      expect other == name or name_key(other) == name_key(name)
    }
  })

  expect name_key("İPEK") == name_key("ipek")  // Only Turkish pairs these.
}

test "no style of apostrophe makes a second artist" {
  mark = each('‘', '’', '‛', 'ʼ', 'ʻ', 'ʹ', '′', '`', '´', '＇')
  expect name_key("{mark}Til Rock {mark}n{mark} Roll") == name_key("'Til Rock 'n' Roll")
}

const hyphens = "\u{2010}\u{2011}\u{2012}\u{2013}\u{2014}\u{2015}\u{2212}\u{fe58}\u{fe63}\u{ff0d}"

test "every style of hyphen is the plain one, and nothing else is" {
  set_time_limit(120s)
  plain = name_key("-Jay-Z-")
  for_each_character(c => {
    expect (name_key("{c}Jay{c}Z{c}") == plain) == (c == '-' or hyphens.char_list().has(c))
  })
}

// Unicode's own tables say which character each one is a wide form of.
test "no character's width makes a second artist, whatever accent follows it" {
  for code in 0xff01..=0xff5e {
    wide = "{Char.of(u32(code)) else panic("not a character")}"
    plain = unicode.nfkc(wide)
    expect name_key("{wide}a{wide}") == name_key("{plain}a{plain}")
    for accent_code in 0x300..=0x36f {
      accent = Char.of(u32(accent_code)) else panic("not a character")
      expect name_key("{wide}{accent}") == name_key(unicode.nfc("{plain}{accent}"))
    }
  }
}

test "accents, double quotes, ellipses and other apostrophes make a different name" {
  (name, other) = each(
    ("Björk", "Bjork"),
    ("Νίκος", "ΝΙΚΟΣ"),
    ("Ștefan", "Ştefan"),
    ("\"Weird Al\"", "“Weird Al”"),
    ("...And Oceans", "…And Oceans"),
    ("B'z", "B\u{55a}z"),
    ("B'z", "B\u{5f3}z"),
    ("B'z", "B\u{2bd}z"),
  )
  expect name_key(name) != name_key(other)
}
