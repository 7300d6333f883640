fn words_of(text: Str) -> Text {
  parse(text)[0].words.map(word => "{word.id()}={word.shown()}").join(" ")
}

fn mistake_in(text: Str) -> Text {
  _ = parse(text) catch e { return "{e.line}:{e.column}: {e.message}" }
  "no mistake"
}

test "labels, tags and nesting are read" {
  sentence = parse("[S [@a πολλοὺς] [V ἔχει] [NP:object@a φίλους]]")[0]
  expect sentence.brackets.map(bracket => bracket.label?.text() else "-")
    == ["S", "-", "V", "NP:object"]
  expect sentence.brackets.map(bracket => bracket.tag else "-") == ["-", "a", "-", "a"]
  expect sentence.brackets.map(bracket => bracket.outer) == [none, 0, 0, 0]
  expect sentence.holders == [1, 2, 3]
}

test "a file has titles, comments and any line endings" {
  sentences =
    parse("\u{feff}# week 1\r\n=  John  11:35\r\n[S ἐδάκρυσεν # aorist ]\r ὁ\u{a0}Ἰησοῦς][S ἀμήν]")
  expect sentences.map(sentence => sentence.title else "-") == ["John 11:35", "-"]
  expect sentences.map(sentence => sentence.words.size) == [3, 1]
  expect parse(" # nothing yet\n").is_empty()
}

test "a star supplies a word" {
  expect words_of("[S μακάριοι [V *εἰσίν] οἱ * πτωχοί]")
    == "1=μακάριοι s1=(supplied: εἰσίν) 2=οἱ s2=(supplied) 3=πτωχοί"
}

test "punctuation joins a written word, and takes no position" {
  expect words_of("[S [V λέγει]· « [V ἔρχου] *σύ » .]") == "1=λέγει· 2=«ἔρχου». s1=(supplied: σύ)"
  expect words_of("[S — ναί ( ]") == "1=—ναί("
}

test "an editor's brackets and other signs can be escaped" {
  expect words_of(`[NP \[τοῦ\] \*θεοῦ\\ \#α \=β]`) == `1=[τοῦ] 2=*θεοῦ\ 3=#α 4==β`
}

test "a mistake is reported where it is" {
  expect mistake_in("[S\n  [V ἦν") == "2:3: this [ is never closed"
  expect mistake_in("[S [V ἦν]\n= next\n[S ἦν]") == "1:1: this [ is never closed"
  expect mistake_in("[S ἦν]]") == "1:7: this ] has no [ to close"
  expect mistake_in("[S ἦν] λόγος") == "1:8: this stands outside any sentence's brackets"
  expect mistake_in("= one\n= two\n[S ἦν]") == "2:1: expected a sentence after the title"
  expect mistake_in("=\n[S ἦν]") == "1:2: expected a title after ="
  expect mistake_in("[S *ἦν .]") == "1:1: this sentence has no written word"
  expect mistake_in("[S ἦ\u{1b}ν]") == "1:5: this is a control character"
  expect mistake_in("= a\u{1b}\n[S ἦν]") == "1:4: this is a control character"
  expect mistake_in(`[S \ἦν]`).starts_with(`1:4: a \ has to be followed`)
}

test "nothing can swallow a written word, or pass off a supplied one" {
  bad_label =
    each("[ὁ λόγος]", "[ NP ὁ]", "[NPὁ λόγος]", "[NP: ὁ]", "[NP@ ὁ]", "[:x ὁ]", "[@ὁ λόγος]")
  expect mistake_in(bad_label).starts_with("1:1: expected a label")
  expect mistake_in("= title [S ἦν]\n[S ἦν]").contains("a title needs a line of its own")
  expect mistake_in("[S ἦν (*ἐστίν)]").starts_with("1:8: a * has to begin")
}

test "any word is read back exactly as it was spelled" (before: Text, after: Text) {
  var spelling = "", typed = ""
  for c in "{before}ω{after}".chars {
    if c.is_space() or unicode.category(c) == :control { continue }
    if c is '[' | ']' | '*' | '#' | '=' | '\\' { typed += "\\" }
    typed.push_char(c)
    spelling.push_char(c)
  }

  text = "[S α [N {typed}] β]"
  pieces = spelling.replace("–", "—").split_text("—").map(piece => piece.char_list())
  if pieces.count(piece => piece.any(c => is_letter(c))) == 1 {
    expect words_of(text) == "1=α 2={spelling} 3=β"
  } else {
    // A dash stands between its letters. The test of dashes says just where that parts it.
    found = parse(text)[0].words.map(word => word.shown())
    expect found.size > 3 and found[0] == "α" and found[found.size - 1] == "β"
    expect found.join("") == "α{spelling}β"
  }
}

type Sort = word | supplied | opener | closer | nothing

table Piece     | typed: Str   | spelling: Str | sort: Sort {
  word          | "λόγος"      | "λόγος"       | :word
  elided        | "«ἀλλ’"      | "«ἀλλ’"       | :word
  escaped       | `\[τοῦ\]\\`  | `[τοῦ]\`      | :word
  with_signs    | `α\#β=γ`     | "α#β=γ"       | :word
  bracketed     | "[N θεός·]"  | "θεός·"       | :word
  supplied      | "*ἦν,"       | "ἦν,"         | :supplied
  star          | "[V *]"      | ""            | :supplied
  quote         | "«"          | "«"           | :opener
  editor_opens  | `\[`         | "["           | :opener
  comma         | ","          | ","           | :closer
  editor_closes | `\]·`        | "]·"          | :closer
  asterisk      | `\*`         | "*"           | :closer
  comment       | "# [ὁ *\\\r" | ""            | :nothing
}

// The written word that a lone mark joins, by the rule in NOTES.md.
fn owner_of_mark(pieces: [Piece], mark: Size) -> Size? {
  next = pieces[mark..].find_where(piece => piece.sort == :word).map(at => mark + at)
  previous = pieces[..mark].find_last_where(piece => piece.sort == :word) else return next
  if pieces[previous..mark + 1].any(piece => piece.sort == :opener) {
    next else previous
  } else {
    previous
  }
}

test "each lone mark joins the word that the notes say" (before: List<Piece>, after: List<Piece>) {
  pieces = before + [Piece.word] + after
  var expected = List<Text>()
  for at, piece in pieces {
    if piece.sort is not :word | :supplied { continue }

    var spelling = if piece.sort == :supplied { "*" } else { "" }
    for other, part in pieces {
      is_mark = part.sort is :opener | :closer
      if other == at or (is_mark and owner_of_mark(pieces, other) == at) {
        spelling += part.spelling
      }
    }

    expected.push(spelling)
  }

  sentence = parse("[S {pieces.map(piece => piece.typed).join(each(" ", "\n", "\u{a0}"))}]")[0]
  expect sentence.words.map(
    word => "{if word.origin == :supplied { "*" } else { "" }}{word.spelling}"
  ) == expected
}

test "a comment after a title isn't part of it" {
  expect parse("= John 11:35 # easy\n[S ἐδάκρυσεν]")[0].title == "John 11:35"
}

test "a title keeps a # that's escaped or that begins a number" {
  expect parse("= Exercise #3 \\#b # [easy]\n[S ἦν]")[0].title == "Exercise #3 #b"
}

test "a comment that touches a word isn't taken for more words" {
  expect mistake_in("[S [V ἦν],# my note\n]").starts_with("1:11: a # needs a space before it")
}

// Each sentence's title and words.
fn contents(text: Str) -> List<(Text?, List<Word>)> {
  parse(text).map(sentence => (sentence.title, sentence.words))
}

test "a comment at the end of any line changes nothing, or is refused for touching a word" (
  note: List<Piece>,
) {
  var lines: List<Text> = [
    "",
    "= Acts 1:5",
    "[S [V α]",
    "β",
    "*γ",
    "[N δ],",
    `\[ε\]`,
    "]",
    "= Exercise #3",
    "[S ζ]",
  ]
  expected = contents(lines.join("\n"))
  (at, gap) = (each(0..lines.size), each(" ", ""))
  lines[at] += "{gap}#{note.map(piece => piece.typed.trim()).join(" ")}"
  if gap == "" and 3 <= at <= 6 {
    expect mistake_in(lines.join("\n")).contains("a # needs a space before it")
  } else {
    expect contents(lines.join("\n")) == expected
  }
}

test "a straight quotation mark opens the word that it's typed against" {
  expect words_of(`[S [V λέγει] "[V ἔρχου]"]`) == `1=λέγει 2="ἔρχου"`
}

test "a word's marks stay on it whether they're typed inside its brackets or against them" {
  marks = ["", "\"", "'", "«", "»", "„", "“", "(", ")", "⸀", "⸂", "—", "·", `\[`, `\]`]
  (before, after) = (each(marks), each(marks))
  (opening, closing) = each(("[N ", "]"), ("[NP [N ", "]]"))
  expect words_of("[S [V α] {before}{opening}β{closing}{after} [N γ]]")
    == words_of("[S [V α] {opening}{before}β{after}{closing} [N γ]]")
}

test "a dash between two words parts them" {
  expect words_of("[S ἀφιέναι ἁμαρτίας—τότε ὅ,τι]") == "1=ἀφιέναι 2=ἁμαρτίας— 3=τότε 4=ὅ,τι"
  expect words_of("[S α–—β,—«γ»]") == "1=α–— 2=β,— 3=«γ»"
}

test "a star supplies only the word before a dash" {
  expect words_of("[S *ἐστίν—τότε]") == "s1=(supplied: ἐστίν—) 1=τότε"
}

test "a hyphen parts nothing, and nor does a dash that lacks a letter on one side" {
  expect words_of("[S α-β —γ δ— 16–17 ε—ʼ]") == "1=α-β 2=—γ 3=δ— 4=16–17 5=ε—ʼ"
}

type Use = letter | dash | other

table Sign | typed: Str | use: Use {
  alpha    | "α"        | :letter
  accented | "ι\u{300}" | :letter
  em_dash  | "—"        | :dash
  en_dash  | "–"        | :dash
  hyphen   | "-"        | :other
  comma    | ","        | :other
  quote    | "«"        | :other
  elision  | "\u{2bc}"  | :other
  digit    | "7"        | :other
  escaped  | `\[`       | :other
}

test "a word parts just where a run of dashes has letters on both sides, as at a space" (
  signs: List<Sign>,
) {
  var typed = "", spaced = ""
  for at, sign in signs {
    typed += sign.typed
    spaced += sign.typed
    if sign.use == :dash
        and signs[..at].any(other => other.use == :letter)
        and signs[at..].any(other => other.use == :letter)
        and signs[at + 1].use != :dash {
      spaced += " "
    }
  }

  (opening, closing) = each(("ω ", " ω"), ("[N ω]", "[N ω]"), ("ω [N *", "]"))
  found = parse("[S {opening}{typed}{closing}]")[0]
  wanted = parse("[S {opening}{spaced}{closing}]")[0]
  expect found.words == wanted.words and found.holders == wanted.holders

  // Nothing but those spaces parts it.
  if not spaced.contains(" ") { expect parse("[S ω *{typed}]")[0].words.size == 2 }
}

table Item | typed: Str {
  sentence | "[S α]"
  long     | "[S α # note\nβ]"
  title    | "= T\n[S α]"
  space    | " "
  line_end | "\n"
  carriage | "\r"
  comment  | "# = note\n"
}

test "a file is refused just when a title shares its line, and at that title" (items: List<Item>) {
  var text = "", line_is_used = false, mistake: Text? = none
  for item in items {
    if item == :title and line_is_used and mistake is none {
      place = scan.position(text, text.size)
      mistake = "{place.line}:{place.column}: a title needs a line of its own"
    }

    text += item.typed
    if item != :space { line_is_used = item is :sentence | :long | :title }
  }

  expect mistake_in(text) == (mistake else "no mistake")
}

test "a raised dot stays with its word when a quotation opens right after it" {
  expect words_of("[S [V λέγει]·«[S [V ἔρχου]]»]") == "1=λέγει· 2=«ἔρχου»"
  expect words_of("[S λέγει ·« ἔρχου»]") == "1=λέγει· 2=«ἔρχου»"
}

table Mark | typed: Str | is_opening: Bool {
  dot      | "·"        | false
  closes   | "»"        | false
  straight | "\""       | false
  dash     | "—"        | false
  quote    | "«"        | true
  round    | "("        | true
  square   | `\[`       | true
}

fn run_of(marks: [Mark]) -> Text { marks.map(mark => mark.typed).join("") }

fn spelled(marks: [Mark]) -> Text { run_of(marks).replace(`\`, "") }

test "a run of marks goes to the one bracket that it touches, or parts before its first opener" (
  marks: List<Mark>,
) {
  (before, after) = (each("", " "), each("", " "))
  kept = match (before, after) {
    ("", " ") => marks.size
    (" ", "") => 0
    else => marks.find_where(mark => mark.is_opening) else marks.size
  }

  run = "{before}{run_of(marks)}{after}"
  (back, forward) = (spelled(marks[..kept]), spelled(marks[kept..]))
  expect words_of("[S [V α]{run}[N β]]") == "1=α{back} 2={forward}β"
  expect words_of("[S α [V *]{run}[V *] β]") == "1=α{back} s1=(supplied) s2=(supplied) 2={forward}β"

  // With a written word on just one side, there's nothing to part it between.
  expect words_of("[S [V *]{run}[N β]]") == "s1=(supplied) 1={spelled(marks)}β"
  expect words_of("[S [V α]{run}[N *]]") == "1=α{spelled(marks)} s1=(supplied)"
}

test "byte order marks change nothing outside the sentences, however many there are" (
  items: List<(Item, Bool)>,
) {
  var plain = "", marked = ""
  for (item, has_mark) in items {
    typed = if item == :title { "\n{item.typed}" } else { item.typed }
    plain += typed
    marked += if has_mark { "\u{feff}{typed.replace("\n[", "\n\u{feff}[")}\u{feff}" } else { typed }
  }

  expect contents(marked) == contents(plain)
}

test "a byte order mark doesn't give a title a line of its own" {
  expect mistake_in("[S α]\u{feff}= T\n[S β]") == "1:7: a title needs a line of its own"
}

test "inside a sentence, a byte order mark is kept like any other mark" {
  expect words_of("[S [V α] \u{feff} β\u{feff}γ]") == "1=α\u{feff} 2=β\u{feff}γ"
}

// Each sentence's words, composed, with the brackets that hold them. It's none if the file is
// refused.
fn reading(text: Str) -> List<(List<Text>, List<Size>)>? {
  sentences = parse(text) catch _ { return none }
  sentences.map(
    sentence => (
      sentence.words.map(word => unicode.nfc("{word.id()}={word.shown()}")),
      sentence.holders,
    )
  )
}

test "a file is read alike composed and decomposed, whichever character stands wherever" {
  place = each(
    "[S _[V α] β]",
    "[S [V α]_ β]",
    "[S α _ β]",
    "[S _α_]",
    "[S α—_—β]",
    "[S *α _]",
    "_[S α]_[S β]_",
  )

  // Latin, Greek, and the punctuation and symbols.
  for code in 0x80..0x3000 {
    character = "{Char.of(u32(code)) else never}"
    if unicode.nfd(character) == character { continue }

    text = place.replace("_", character)
    expect reading(unicode.nfd(text)) == reading(text)
    expect reading(unicode.nfc(text)) == reading(text)
  }
}

test "an accent with no letter joins a word as punctuation does" {
  expect words_of("[S [Conj ἀλλ]\u{313} [V ἦν] \u{301}]") == "1=ἀλλ\u{313} 2=ἦν\u{301}"
}

test "a decomposed ≠ doesn't begin a title" {
  expect words_of("[S α =\u{338} β]") == "1=α=\u{338} 2=β"
}

// What stands between the marks after one sentence and those before the next.
table Gap  | typed: Str       | is_touching: Bool {
  nothing  | ""               | true
  joined   | "\u{feff}"       | true
  space    | " "              | false
  line_end | "\n\u{feff}"     | false
  comment  | " # note.\n"     | false
  title    | "\n= «Title».\n" | false
}

test "marks that touch a sentence are read as if they stood just inside its brackets" (
  first: List<Mark>,
  closing: List<Mark>,
  opening: List<Mark>,
  last: List<Mark>,
) {
  (gap, body) = (each(Gap.all), each("α", "*ἦν [V α] β *", "( α β «"))
  between = closing + opening
  kept = if gap.is_touching {
    between.find_where(mark => mark.is_opening) else between.size
  } else {
    closing.size
  }

  outside =
    "{run_of(first)}[S {body}]{run_of(closing)}{gap.typed}{run_of(opening)}[S {body}]{run_of(last)}"
  inside = "[S {run_of(first)} {body} {run_of(between[..kept])}]{gap.typed}"
    + "[S {run_of(between[kept..])} {body} {run_of(last)}]"
  expect contents(outside) == contents(inside) and reading(outside) == reading(inside)
}

test "words outside a sentence are refused, and so are marks that touch none" (marks: List<Mark>) {
  run = run_of(marks + [Mark.dot])
  stray = each(
    " {run} ",
    "\n{run}\n= T\n",
    "{run} {run} {run}",
    "{run}α",
    "α{run} ",
    " {run}7",
    "{run}*",
    " *{run}",
    "{run}\u{1b}",
  )
  expect mistake_in("[S α]{stray}[S β]").ends_with("this stands outside any sentence's brackets")
}

test "marks after a sentence don't let a title share its line, or a comment touch them" {
  expect mistake_in("[S α].{each("", " ")}= T\n[S β]").ends_with("a title needs a line of its own")
  expect mistake_in("[S α].# note").starts_with("1:7: a # needs a space before it")
  expect mistake_in("[S α]# note") == "no mistake"
  expect mistake_in("[S α].]") == "1:7: this ] has no [ to close"
  expect mistake_in("«[S *]»") == "1:2: this sentence has no written word"
}
