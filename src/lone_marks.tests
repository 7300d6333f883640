import ./notation { Piece, contents, mistake_in, parse, reading, words_of }

test "punctuation joins a written word, and takes no position" {
  expect words_of("[S [V λέγει]· « [V ἔρχου] *σύ » .]") == "1=λέγει· 2=«ἔρχου». s1=(supplied: σύ)"
  expect words_of("[S — ναί ( ]") == "1=—ναί("
}

test "an accent with no letter joins a word as punctuation does" {
  expect words_of("[S [Conj ἀλλ]\u{313} [V ἦν] \u{301}]") == "1=ἀλλ\u{313} 2=ἦν\u{301}"
}

// The written word that a lone mark joins, by the rule in NOTES.md.
fn owner_of_mark(pieces: [Piece], mark: Size) -> Size? {
  next = pieces[mark..].find_where(piece => piece.sort == :word).map(at => mark + at)
  previous = pieces[..mark].find_last_where(piece => piece.sort == :word) else return next
  if pieces[previous..mark + 1].any(piece => piece.sort == :opener) {
    next else previous
  } else {
    previous
  }
}

test "each lone mark joins the word that the notes say" (before: List<Piece>, after: List<Piece>) {
  pieces = before + [Piece.word] + after
  var expected = List<Text>()
  for at, piece in pieces {
    if piece.sort is not :word | :supplied { continue }

    var spelling = if piece.sort == :supplied { "*" } else { "" }
    for other, part in pieces {
      is_mark = part.sort is :opener | :closer
      if other == at or (is_mark and owner_of_mark(pieces, other) == at) {
        spelling += part.spelling
      }
    }

    expected.push(spelling)
  }

  sentence = parse("[S {pieces.map(piece => piece.typed).join(each(" ", "\n", "\u{a0}"))}]")[0]
  expect sentence.words.map(
    word => "{if word.origin == :supplied { "*" } else { "" }}{word.spelling}"
  ) == expected
}

test "a straight quotation mark opens the word that it's typed against" {
  expect words_of(`[S [V λέγει] "[V ἔρχου]"]`) == `1=λέγει 2="ἔρχου"`
}

test "a word's marks stay on it whether they're typed inside its brackets or against them" {
  marks = ["", "\"", "'", "«", "»", "„", "“", "(", ")", "⸀", "⸂", "—", "·", `\[`, `\]`]
  (before, after) = (each(marks), each(marks))
  (opening, closing) = each(("[N ", "]"), ("[NP [N ", "]]"))
  expect words_of("[S [V α] {before}{opening}β{closing}{after} [N γ]]")
    == words_of("[S [V α] {opening}{before}β{after}{closing} [N γ]]")
}

test "a raised dot stays with its word when a quotation opens right after it" {
  expect words_of("[S [V λέγει]·«[S [V ἔρχου]]»]") == "1=λέγει· 2=«ἔρχου»"
  expect words_of("[S λέγει ·« ἔρχου»]") == "1=λέγει· 2=«ἔρχου»"
}

table Mark | typed: Str | is_opening: Bool {
  dot      | "·"        | false
  closes   | "»"        | false
  straight | "\""       | false
  dash     | "—"        | false
  quote    | "«"        | true
  round    | "("        | true
  square   | `\[`       | true
}

fn run_of(marks: [Mark]) -> Text { marks.map(mark => mark.typed).join("") }

fn spelled(marks: [Mark]) -> Text { run_of(marks).replace(`\`, "") }

test "a run of marks goes to the one bracket that it touches, or parts before its first opener" (
  marks: List<Mark>,
) {
  (before, after) = (each("", " "), each("", " "))
  kept = match (before, after) {
    ("", " ") => marks.size
    (" ", "") => 0
    else => marks.find_where(mark => mark.is_opening) else marks.size
  }

  run = "{before}{run_of(marks)}{after}"
  (back, forward) = (spelled(marks[..kept]), spelled(marks[kept..]))
  expect words_of("[S [V α]{run}[N β]]") == "1=α{back} 2={forward}β"
  expect words_of("[S α [V *]{run}[V *] β]") == "1=α{back} s1=(supplied) s2=(supplied) 2={forward}β"

  // With a written word on just one side, there's nothing to part it between.
  expect words_of("[S [V *]{run}[N β]]") == "s1=(supplied) 1={spelled(marks)}β"
  expect words_of("[S [V α]{run}[N *]]") == "1=α{spelled(marks)} s1=(supplied)"
}

// What stands between the marks after one sentence and those before the next.
table Gap  | typed: Str       | is_touching: Bool {
  nothing  | ""               | true
  joined   | "\u{feff}"       | true
  space    | " "              | false
  line_end | "\n\u{feff}"     | false
  comment  | " # note.\n"     | false
  title    | "\n= «Title».\n" | false
}

test "marks that touch a sentence are read as if they stood just inside its brackets" (
  first: List<Mark>,
  closing: List<Mark>,
  opening: List<Mark>,
  last: List<Mark>,
) {
  (gap, body) = (each(Gap.all), each("α", "*ἦν [V α] β *", "( α β «"))
  between = closing + opening
  kept = if gap.is_touching {
    between.find_where(mark => mark.is_opening) else between.size
  } else {
    closing.size
  }

  outside =
    "{run_of(first)}[S {body}]{run_of(closing)}{gap.typed}{run_of(opening)}[S {body}]{run_of(last)}"
  inside = "[S {run_of(first)} {body} {run_of(between[..kept])}]{gap.typed}"
    + "[S {run_of(between[kept..])} {body} {run_of(last)}]"
  expect contents(outside) == contents(inside) and reading(outside) == reading(inside)
}

test "words outside a sentence are refused, and so are marks that touch none" (marks: List<Mark>) {
  run = run_of(marks + [Mark.dot])
  stray = each(
    " {run} ",
    "\n{run}\n= T\n",
    "{run} {run} {run}",
    "{run}α",
    "α{run} ",
    " {run}7",
    "{run}*",
    " *{run}",
    "{run}\u{1b}",
  )
  expect mistake_in("[S α]{stray}[S β]").ends_with("this stands outside any sentence's brackets")
}

test "marks after a sentence don't let a title share its line, or a comment touch them" {
  expect mistake_in("[S α].{each("", " ")}= T\n[S β]").ends_with("a title needs a line of its own")
  expect mistake_in("[S α].# note").starts_with("1:7: a # needs a space before it")
  expect mistake_in("[S α]# note") == "no mistake"
  expect mistake_in("[S α].]") == "1:7: this ] has no [ to close"
  expect mistake_in("«[S *]»") == "1:2: this sentence has no written word"
}
