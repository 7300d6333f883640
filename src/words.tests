fn key_of(spelling: Str) -> Text { Word { origin: :written, number: 1, spelling }.key() }

test "a supplied word is marked, and doesn't move the written ones" {
  words = number([
    Typed { origin: :written, spelling: "μακάριοι" },
    Typed { origin: :supplied, spelling: "εἰσίν" },
    Typed { origin: :written, spelling: "οἱ" },
    Typed { origin: :supplied, spelling: "" },
  ])
  expect words.map(word => "{word.id()} {word.shown()}")
    == ["1 μακάριοι", "s1 (supplied: εἰσίν)", "2 οἱ", "s2 (supplied)"]
}

test "a key ignores punctuation, case and how an accent is encoded" {
  expect key_of("«Λόγος,") == key_of("λόγος")
  expect key_of("λ\u{1f79}γος") == key_of("λ\u{3cc}γος")
  expect key_of("λο\u{301}γος") == key_of("λ\u{3cc}γος")
  expect key_of("δι\u{2bc}") == key_of("δι\u{2019}") and key_of("δι\u{1fbd}") == key_of("δι'")
}

test "a key keeps accents and breathings" {
  expect key_of("τίς") != key_of("τις")
  expect key_of("αὑτοῦ") != key_of("αὐτοῦ")
}

test "a breathing that's typed before a capital is the capital's" {
  expect key_of("\u{1fbf}Ιησοῦς") == key_of("Ἰησοῦς")
  expect key_of("\u{1ffe}Η") != key_of("\u{1fbf}Η")
}

// The signs that stand before a capital, and the accents that they stand for.
table Sign          | typed: Str         | accents: Str {
  smooth            | "\u{1fbf}"         | "\u{313}"
  koronis           | "\u{1fbd}"         | "\u{313}"
  rough             | "\u{1ffe}"         | "\u{314}"
  smooth_grave      | "\u{1fcd}"         | "\u{313}\u{300}"
  smooth_acute      | "\u{1fce}"         | "\u{313}\u{301}"
  smooth_circumflex | "\u{1fcf}"         | "\u{313}\u{342}"
  rough_grave       | "\u{1fdd}"         | "\u{314}\u{300}"
  rough_acute       | "\u{1fde}"         | "\u{314}\u{301}"
  rough_circumflex  | "\u{1fdf}"         | "\u{314}\u{342}"
  rough_then_oxia   | "\u{1ffe}\u{1ffd}" | "\u{314}\u{301}"
  rough_then_varia  | "\u{1ffe}\u{1fef}" | "\u{314}\u{300}"
  rough_then_tilde  | "\u{1ffe}\u{1fc0}" | "\u{314}\u{342}"
  tonos             | "\u{384}"          | "\u{301}"
}

test "two spellings have one key just when their accents are the same, however they're encoded" {
  (sign, other) = (each(Sign.all), each(Sign.all))
  letter = each("Α", "Ε", "Η", "Ι", "Ο", "Υ", "Ω", "Ρ", "ῌ", "ο")
  apart = "«{sign.typed}{letter}ς,"
  joined = unicode.nfc("{letter}{other.accents}ς")
  for spelling in [apart, unicode.nfc(apart), unicode.nfd(apart)] {
    expect (key_of(spelling) == key_of(joined)) == (sign.accents == other.accents)
  }
}

test "a breathing's sign is punctuation where it marks an elision or a quotation" {
  expect key_of("ἀπ\u{1fbf}") == key_of("ἀπ’") and key_of("\u{1fbf}γώ") == key_of("’γώ")
  expect key_of("\u{1ffe}αὐτός\u{1fbf}") == key_of("αὐτός")
}
