// The key by which a word of that origin is compared.
fn Origin.key(self, spelling: Str) -> Text {
  word = Word { origin: self, number: 1, spelling }
  if self == :written { word.written_key() } else { word.supplied_key() }
}

test "a supplied word is marked, and doesn't move the written ones" {
  words = number([
    Typed { origin: :written, spelling: "μακάριοι" },
    Typed { origin: :supplied, spelling: "εἰσίν" },
    Typed { origin: :written, spelling: "οἱ" },
    Typed { origin: :supplied, spelling: "" },
  ])
  expect words.map(word => "{word.id()} {word.shown()}")
    == ["1 μακάριοι", "s1 (supplied: εἰσίν)", "2 οἱ", "s2 (supplied)"]
}

test "a key ignores punctuation, case and how an accent is encoded" {
  origin = each(Origin.all)
  expect origin.key("«Λόγος,") == origin.key("λόγος")
  expect origin.key("λ\u{1f79}γος") == origin.key("λ\u{3cc}γος")
  expect origin.key("λο\u{301}γος") == origin.key("λ\u{3cc}γος")
  expect origin.key("δι\u{2bc}") == origin.key("δι\u{2019}")
    and origin.key("δι\u{1fbd}") == origin.key("δι'")
}

test "a key keeps accents and breathings" {
  origin = each(Origin.all)
  expect origin.key("τίς") != origin.key("τις")
  expect origin.key("αὑτοῦ") != origin.key("αὐτοῦ")
}

test "a grave matches an acute, and a last breathing an apostrophe, only in a written word" {
  origin = each(Origin.all)
  (one, other) = each(("δὲ", "δέ"), ("δἰ", "δι’"))
  expect (origin.key(one) == origin.key(other)) == (origin == :written)
}

test "a breathing that's typed before a capital is the capital's" {
  origin = each(Origin.all)
  expect origin.key("\u{1fbf}Ιησοῦς") == origin.key("Ἰησοῦς")
  expect origin.key("\u{1ffe}Η") != origin.key("\u{1fbf}Η")
}

// The signs that stand before a capital, and the accents that they stand for.
table Sign          | typed: Str         | accents: Str {
  smooth            | "\u{1fbf}"         | "\u{313}"
  koronis           | "\u{1fbd}"         | "\u{313}"
  rough             | "\u{1ffe}"         | "\u{314}"
  smooth_grave      | "\u{1fcd}"         | "\u{313}\u{300}"
  smooth_acute      | "\u{1fce}"         | "\u{313}\u{301}"
  smooth_circumflex | "\u{1fcf}"         | "\u{313}\u{342}"
  rough_grave       | "\u{1fdd}"         | "\u{314}\u{300}"
  rough_acute       | "\u{1fde}"         | "\u{314}\u{301}"
  rough_circumflex  | "\u{1fdf}"         | "\u{314}\u{342}"
  rough_then_oxia   | "\u{1ffe}\u{1ffd}" | "\u{314}\u{301}"
  rough_then_varia  | "\u{1ffe}\u{1fef}" | "\u{314}\u{300}"
  rough_then_tilde  | "\u{1ffe}\u{1fc0}" | "\u{314}\u{342}"
  tonos             | "\u{384}"          | "\u{301}"
}

test "two spellings have one key just when their accents are the same, however they're encoded" {
  (origin, sign, other) = (each(Origin.all), each(Sign.all), each(Sign.all))
  letter = each("Α", "Ε", "Η", "Ι", "Ο", "Υ", "Ω", "Ρ", "ῌ", "ο")
  apart = "«{sign.typed}{letter}ς,"
  joined = unicode.nfc("{letter}{other.accents}ς")
  is_same = if origin == :written {
    sign.accents.replace("\u{300}", "\u{301}") == other.accents.replace("\u{300}", "\u{301}")
  } else {
    sign.accents == other.accents
  }

  for spelling in [apart, unicode.nfc(apart), unicode.nfd(apart)] {
    expect (origin.key(spelling) == origin.key(joined)) == is_same
  }
}

test "a breathing's sign is punctuation where it marks an elision or a quotation" {
  origin = each(Origin.all)
  expect origin.key("ἀπ\u{1fbf}") == origin.key("ἀπ’")
    and origin.key("\u{1fbf}γώ") == origin.key("’γώ")
  expect origin.key("\u{1ffe}αὐτός\u{1fbf}") == origin.key("αὐτός")
}
