pub fn words_of(text: Str) -> Text {
  parse(text)[0].words.map(word => "{word.id()}={word.shown()}").join(" ")
}

pub fn mistake_in(text: Str) -> Text {
  _ = parse(text) catch e { return "{e.line}:{e.column}: {e.message}" }
  "no mistake"
}

test "labels, tags and nesting are read" {
  sentence = parse("[S [@a πολλοὺς] [V ἔχει] [NP:object@a φίλους]]")[0]
  expect sentence.brackets.map(bracket => bracket.label?.text() else "-")
    == ["S", "-", "V", "NP:object"]
  expect sentence.brackets.map(bracket => bracket.tag else "-") == ["-", "a", "-", "a"]
  expect sentence.brackets.map(bracket => bracket.outer) == [none, 0, 0, 0]
  expect sentence.holders == [1, 2, 3]
}

test "a file has titles, comments and any line endings" {
  sentences =
    parse("\u{feff}# week 1\r\n=  John  11:35\r\n[S ἐδάκρυσεν # aorist ]\r ὁ\u{a0}Ἰησοῦς][S ἀμήν]")
  expect sentences.map(sentence => sentence.title else "-") == ["John 11:35", "-"]
  expect sentences.map(sentence => sentence.words.size) == [3, 1]
  expect parse(" # nothing yet\n").is_empty()
}

test "a star supplies a word" {
  expect words_of("[S μακάριοι [V *εἰσίν] οἱ * πτωχοί]")
    == "1=μακάριοι s1=(supplied: εἰσίν) 2=οἱ s2=(supplied) 3=πτωχοί"
}

test "an editor's brackets and other signs can be escaped" {
  expect words_of(`[NP \[τοῦ\] \*θεοῦ\\ \#α \=β]`) == `1=[τοῦ] 2=*θεοῦ\ 3=#α 4==β`
}

test "a mistake is reported where it is" {
  expect mistake_in("[S\n  [V ἦν") == "2:3: this [ is never closed"
  expect mistake_in("[S [V ἦν]\n= next\n[S ἦν]") == "1:1: this [ is never closed"
  expect mistake_in("[S ἦν]]") == "1:7: this ] has no [ to close"
  expect mistake_in("[S ἦν] λόγος") == "1:8: this stands outside any sentence's brackets"
  expect mistake_in("= one\n= two\n[S ἦν]") == "2:1: expected a sentence after the title"
  expect mistake_in("=\n[S ἦν]") == "1:2: expected a title after ="
  expect mistake_in("[S *ἦν .]") == "1:1: this sentence has no written word"
  expect mistake_in("[S ἦ\u{1b}ν]") == "1:5: this is a control character"
  expect mistake_in("= a\u{1b}\n[S ἦν]") == "1:4: this is a control character"
  expect mistake_in(`[S \ἦν]`).starts_with(`1:4: a \ has to be followed`)
}

test "nothing can swallow a written word, or pass off a supplied one" {
  bad_label =
    each("[ὁ λόγος]", "[ NP ὁ]", "[NPὁ λόγος]", "[NP: ὁ]", "[NP@ ὁ]", "[:x ὁ]", "[@ὁ λόγος]")
  expect mistake_in(bad_label).starts_with("1:1: expected a label")
  expect mistake_in("= title [S ἦν]\n[S ἦν]").contains("a title needs a line of its own")
  expect mistake_in("[S ἦν (*ἐστίν)]").starts_with("1:8: a * has to begin")
}

test "any word is read back exactly as it was spelled" (before: Text, after: Text) {
  var spelling = "", typed = ""
  for c in "{before}ω{after}".chars {
    if c.is_space() or unicode.category(c) == :control { continue }
    if c is '[' | ']' | '*' | '#' | '=' | '\\' { typed += "\\" }
    typed.push_char(c)
    spelling.push_char(c)
  }

  text = "[S α [N {typed}] β]"
  pieces = spelling.replace("–", "—").split_text("—").map(piece => piece.char_list())
  if pieces.count(piece => piece.any(c => words.is_letter(c))) == 1 {
    expect words_of(text) == "1=α 2={spelling} 3=β"
  } else {
    // A dash stands between its letters. The test of dashes says just where that parts it.
    found = parse(text)[0].words.map(word => word.shown())
    expect found.size > 3 and found[0] == "α" and found[found.size - 1] == "β"
    expect found.join("") == "α{spelling}β"
  }
}

pub type Sort = word | supplied | opener | closer | nothing

pub table Piece | typed: Str   | spelling: Str | sort: Sort {
  word          | "λόγος"      | "λόγος"       | :word
  elided        | "«ἀλλ’"      | "«ἀλλ’"       | :word
  escaped       | `\[τοῦ\]\\`  | `[τοῦ]\`      | :word
  with_signs    | `α\#β=γ`     | "α#β=γ"       | :word
  bracketed     | "[N θεός·]"  | "θεός·"       | :word
  supplied      | "*ἦν,"       | "ἦν,"         | :supplied
  star          | "[V *]"      | ""            | :supplied
  quote         | "«"          | "«"           | :opener
  editor_opens  | `\[`         | "["           | :opener
  comma         | ","          | ","           | :closer
  editor_closes | `\]·`        | "]·"          | :closer
  asterisk      | `\*`         | "*"           | :closer
  comment       | "# [ὁ *\\\r" | ""            | :nothing
}

test "a comment after a title isn't part of it" {
  expect parse("= John 11:35 # easy\n[S ἐδάκρυσεν]")[0].title == "John 11:35"
}

test "a title keeps a # that's escaped or that begins a number" {
  expect parse("= Exercise #3 \\#b # [easy]\n[S ἦν]")[0].title == "Exercise #3 #b"
}

test "a comment that touches a word isn't taken for more words" {
  expect mistake_in("[S [V ἦν],# my note\n]").starts_with("1:11: a # needs a space before it")
}

// Each sentence's title and words.
pub fn contents(text: Str) -> List<(Text?, List<Word>)> {
  parse(text).map(sentence => (sentence.title, sentence.words))
}

test "a comment at the end of any line changes nothing, or is refused for touching a word" (
  note: List<Piece>,
) {
  var lines: List<Text> = [
    "",
    "= Acts 1:5",
    "[S [V α]",
    "β",
    "*γ",
    "[N δ],",
    `\[ε\]`,
    "]",
    "= Exercise #3",
    "[S ζ]",
  ]
  expected = contents(lines.join("\n"))
  (at, gap) = (each(0..lines.size), each(" ", ""))
  lines[at] += "{gap}#{note.map(piece => piece.typed.trim()).join(" ")}"
  if gap == "" and 3 <= at <= 6 {
    expect mistake_in(lines.join("\n")).contains("a # needs a space before it")
  } else {
    expect contents(lines.join("\n")) == expected
  }
}

table Item | typed: Str {
  sentence | "[S α]"
  long     | "[S α # note\nβ]"
  title    | "= T\n[S α]"
  space    | " "
  line_end | "\n"
  carriage | "\r"
  comment  | "# = note\n"
}

test "a file is refused just when a title shares its line, and at that title" (items: List<Item>) {
  var text = "", line_is_used = false, mistake: Text? = none
  for item in items {
    if item == :title and line_is_used and mistake is none {
      place = scan.position(text, text.size)
      mistake = "{place.line}:{place.column}: a title needs a line of its own"
    }

    text += item.typed
    if item != :space { line_is_used = item is :sentence | :long | :title }
  }

  expect mistake_in(text) == (mistake else "no mistake")
}

test "byte order marks change nothing outside the sentences, however many there are" (
  items: List<(Item, Bool)>,
) {
  var plain = "", marked = ""
  for (item, has_mark) in items {
    typed = if item == :title { "\n{item.typed}" } else { item.typed }
    plain += typed
    marked += if has_mark { "\u{feff}{typed.replace("\n[", "\n\u{feff}[")}\u{feff}" } else { typed }
  }

  expect contents(marked) == contents(plain)
}

test "a byte order mark doesn't give a title a line of its own" {
  expect mistake_in("[S α]\u{feff}= T\n[S β]") == "1:7: a title needs a line of its own"
}

test "inside a sentence, a byte order mark is kept like any other mark" {
  expect words_of("[S [V α] \u{feff} β\u{feff}γ]") == "1=α\u{feff} 2=β\u{feff}γ"
}

// Each sentence's words, composed, with the brackets that hold them. It's none if the file is
// refused.
pub fn reading(text: Str) -> List<(List<Text>, List<Size>)>? {
  sentences = parse(text) catch _ { return none }
  sentences.map(
    sentence => (
      sentence.words.map(word => unicode.nfc("{word.id()}={word.shown()}")),
      sentence.holders,
    )
  )
}

test "a file is read alike composed and decomposed, whichever character stands wherever" {
  place = each(
    "[S _[V α] β]",
    "[S [V α]_ β]",
    "[S α _ β]",
    "[S _α_]",
    "[S α—_—β]",
    "[S *α _]",
    "_[S α]_[S β]_",
  )

  // Latin, Greek, and the punctuation and symbols.
  for code in 0x80..0x3000 {
    character = "{Char.of(u32(code)) else never}"
    if unicode.nfd(character) == character { continue }

    text = place.replace("_", character)
    expect reading(unicode.nfd(text)) == reading(text)
    expect reading(unicode.nfc(text)) == reading(text)
  }
}

test "a decomposed ≠ doesn't begin a title" {
  expect words_of("[S α =\u{338} β]") == "1=α=\u{338} 2=β"
}
