// Draws words and labels, and types them as different editions and keyboards would. Which are the
// same is known from how they were drawn, and not from their keys.
import unicode
import ./compare
import ./document
import ./notation
import ./rules
import ./samples { sample_rules }

// A word's first letter with its accents, and the same with those typed before it.
table Start    | typed: Str | apart: Str   | has_consonant: Bool {
  smooth       | "Ἀ"        | "\u{1fbf}Α"  | false
  rough        | "Ἁ"        | "\u{1ffe}Α"  | false
  accented     | "Ἄ"        | "\u{1fce}Α"  | false
  circumflex   | "Ἆ"        | "\u{1fcf}Α"  | false
  diphthong    | "Οὐ"       | "\u{1fbf}Οὐ" | false  // here the sign is a quotation mark
  no_breathing | "Ου"       | "Ου"         | false
  rho          | "Ῥ"        | "\u{1ffe}Ρ"  | true
  consonant    | "Δ"        | "\u{1fbf}Δ"  | true
}

table Ending   | typed: Str | has_consonant: Bool {
  vowel        | "ε"        | false
  acute        | "έ"        | false
  circumflex   | "ῆ"        | false
  subscript    | "ῃ"        | false
  rough        | "ἡ"        | false
  inner_smooth | "ἐε"       | false
  consonant    | "λλ"       | true
  iota         | "δι"       | true
  rho          | "αρ"       | true
  rough_rho    | "αῥ"       | true
  two_rhos     | "ῤῥω"      | true
  plain_rhos   | "ρρω"      | true
  crasis       | "κἀγώ"     | true
  no_crasis    | "καγώ"     | true
}

table Elision | typed: Str | is_breathing: Bool {
  nothing     | ""         | false
  apostrophe  | "’"        | false
  modifier    | "\u{2bc}"  | false
  sign        | "\u{1fbd}" | false
  smooth      | "\u{313}"  | true
  koronis     | "\u{343}"  | true
}

type Saved = as_typed | composed | decomposed

fn Saved.of(self, text: Str) -> Text {
  match self {
    :as_typed => text
    :composed => unicode.nfc(text)
    :decomposed => unicode.nfd(text)
  }
}

data Typing { is_apart: Bool, has_grave: Bool, elision: Elision, is_quoted: Bool, saved: Saved }
data Spelling { start: Start, ending: Ending, typing: Typing }

fn Spelling.text(self) -> Text {
  start = if @typing.is_apart { @start.apart } else { @start.typed }
  var text = "{start}{@ending.typed}{@typing.elision.typed}"
  if @typing.has_grave {
    text =
      text.replace("έ", "ὲ").replace("ώ", "ὼ").replace("Ἄ", "Ἂ").replace("\u{1fce}", "\u{1fcd}")
  }

  if @typing.is_quoted { text = "«{text}»·" }
  @typing.saved.of(text)
}

// An apostrophe is punctuation, but a word with no consonant keeps a breathing at its end.
fn Spelling.word(self) -> (Start, Ending, Bool) {
  has_consonant = @start.has_consonant or @ending.has_consonant
  (@start, @ending, @typing.elision.is_breathing and not has_consonant)
}

test "two spellings match just when they're one word, in a copy and in the postpositives" (
  hers: Spelling,
  typing: Typing,
) {
  head_rules = rules.parse(sample_rules)
  listing = rules.parse("postpositives {hers.text()}")
  teacher = document.read("t", "[S {hers.text()}]", head_rules)
  for theirs in Start.all.map(start => Spelling { ..hers, start, typing })
      + Ending.all.map(ending => Spelling { ..hers, ending, typing }) {
    text = "[S {theirs.text()}]"
    is_same = hers.word() == theirs.word()
    expect compare.compare(teacher, document.read("s", text, head_rules)).is_same == is_same
    expect listing.lists(notation.parse(text)[0].words[0]) == is_same
  }
}

table Letter | typed: Str {
  plain      | "a"
  umlaut     | "ä"
  capital    | "Ä"
  two_marks  | "e\u{302}\u{323}"  // not in Unicode's order
  angstrom   | "\u{212b}"
  hindi      | "र्ता"
  nukta      | "\u{958}"
  thai       | "ผู้"
  korean     | "한"
  digit      | "2"
}

type Name = List<Letter> where 1 <= it.size <= 3

fn typed(name: Name, saved: Saved) -> Text { saved.of(name.map(letter => letter.typed).join("")) }

test "a name is the same kind, role or tag however each use of it is encoded" (
  name: Name,
  other: Name,
  saved: [Saved; 5],
) {
  [a, b, c, d, e] = saved.map(form => typed(name, form)) else never
  head_rules = rules.parse(
    "clause S{a} led by V{b}:{c}\ncoordination C{d} joined by J{e}, :j{a} led by first conjunct"
  )
  hers = "[C{a} [S{b}@{c} α] [J{d} καὶ] [@{e} [V{e}:{d} β]] [X:j{b} καὶ] [N:{a} γ]]"
  teacher = document.read("t", hers, head_rules)
  expect teacher.reports.is_empty()
  expect teacher.entries[0].analysis?.functions.map(function => function.part)
    == [:member, :conjunction, :member, :conjunction, :conjunct]

  // Any other name is another role, even if only its case or a mark differs.
  for role in [name, other] {
    theirs = saved[1].of(hers.replace("[N:{a} ", "[N:{typed(role, saved[2])} "))
    expect compare.compare(teacher, document.read("s", theirs, head_rules)).is_same
      == (role == name)
  }
}

test "a name with a Greek letter, or a mark that's on no letter, is still refused" (
  name: Name,
  saved: Saved,
) {
  good = typed(name, saved)
  bad = saved.of(each("{good}ά", "ὁ{good}", "{good}\u{2126}", "\u{301}{good}", "{good}-\u{301}"))
  expect notation.parse(each("[_ α]", "[N:_ α]", "[N@_ α]").replace("_", bad)) fails _
  expect rules.parse(each("phrase _ led by N", "phrase N led by :_").replace("_", bad)) fails _
}
