fn key_of(spelling: Str) -> Text { Word { origin: :written, number: 1, spelling }.key() }

test "a supplied word is marked, and doesn't move the written ones" {
  words = number([
    Typed { origin: :written, spelling: "μακάριοι" },
    Typed { origin: :supplied, spelling: "εἰσίν" },
    Typed { origin: :written, spelling: "οἱ" },
    Typed { origin: :supplied, spelling: "" },
  ])
  expect words.map(word => "{word.id()} {word.shown()}")
    == ["1 μακάριοι", "s1 (supplied: εἰσίν)", "2 οἱ", "s2 (supplied)"]
}

test "a key ignores punctuation, case and how an accent is encoded" {
  expect key_of("«Λόγος,") == key_of("λόγος")
  expect key_of("λ\u{1f79}γος") == key_of("λ\u{3cc}γος")
  expect key_of("λο\u{301}γος") == key_of("λ\u{3cc}γος")
  expect key_of("δι\u{2bc}") == key_of("δι\u{2019}") and key_of("δι\u{1fbd}") == key_of("δι'")
}

test "a key keeps accents and breathings" {
  expect key_of("τίς") != key_of("τις")
  expect key_of("αὑτοῦ") != key_of("αὐτοῦ")
}

test "a breathing that's typed before a capital is the capital's" {
  expect key_of("\u{1fbf}Ιησοῦς") == key_of("Ἰησοῦς")
  expect key_of("\u{1ffe}Η") != key_of("\u{1fbf}Η")
}
