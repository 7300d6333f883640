// Draws words, and types them as different editions and keyboards would. Which are the same word is
// known from how they were drawn, and not from their keys.
import unicode
import ./compare
import ./document
import ./notation
import ./rules
import ./samples { sample_rules }

// A word's first letter with its accents, and the same with those typed before it.
table Start    | typed: Str | apart: Str   | has_consonant: Bool {
  smooth       | "Ἀ"        | "\u{1fbf}Α"  | false
  rough        | "Ἁ"        | "\u{1ffe}Α"  | false
  accented     | "Ἄ"        | "\u{1fce}Α"  | false
  circumflex   | "Ἆ"        | "\u{1fcf}Α"  | false
  diphthong    | "Οὐ"       | "\u{1fbf}Οὐ" | false  // here the sign is a quotation mark
  no_breathing | "Ου"       | "Ου"         | false
  rho          | "Ῥ"        | "\u{1ffe}Ρ"  | true
  consonant    | "Δ"        | "\u{1fbf}Δ"  | true
}

table Ending   | typed: Str | has_consonant: Bool {
  vowel        | "ε"        | false
  acute        | "έ"        | false
  circumflex   | "ῆ"        | false
  subscript    | "ῃ"        | false
  rough        | "ἡ"        | false
  inner_smooth | "ἐε"       | false
  consonant    | "λλ"       | true
  iota         | "δι"       | true
  rho          | "αρ"       | true
  rough_rho    | "αῥ"       | true
  two_rhos     | "ῤῥω"      | true
  plain_rhos   | "ρρω"      | true
  crasis       | "κἀγώ"     | true
  no_crasis    | "καγώ"     | true
}

table Elision | typed: Str | is_breathing: Bool {
  nothing     | ""         | false
  apostrophe  | "’"        | false
  modifier    | "\u{2bc}"  | false
  sign        | "\u{1fbd}" | false
  smooth      | "\u{313}"  | true
  koronis     | "\u{343}"  | true
}

type Saved = as_typed | composed | decomposed

data Typing { is_apart: Bool, has_grave: Bool, elision: Elision, is_quoted: Bool, saved: Saved }
data Spelling { start: Start, ending: Ending, typing: Typing }

fn Spelling.text(self) -> Text {
  start = if @typing.is_apart { @start.apart } else { @start.typed }
  var text = "{start}{@ending.typed}{@typing.elision.typed}"
  if @typing.has_grave {
    text =
      text.replace("έ", "ὲ").replace("ώ", "ὼ").replace("Ἄ", "Ἂ").replace("\u{1fce}", "\u{1fcd}")
  }

  if @typing.is_quoted { text = "«{text}»·" }
  match @typing.saved {
    :as_typed => text
    :composed => unicode.nfc(text)
    :decomposed => unicode.nfd(text)
  }
}

// An apostrophe is punctuation, but a word with no consonant keeps a breathing at its end.
fn Spelling.word(self) -> (Start, Ending, Bool) {
  has_consonant = @start.has_consonant or @ending.has_consonant
  (@start, @ending, @typing.elision.is_breathing and not has_consonant)
}

test "two spellings match just when they're one word, in a copy and in the postpositives" (
  hers: Spelling,
  typing: Typing,
) {
  head_rules = rules.parse(sample_rules)
  listing = rules.parse("postpositives {hers.text()}")
  teacher = document.read("t", "[S {hers.text()}]", head_rules)
  for theirs in Start.all.map(start => Spelling { ..hers, start, typing })
      + Ending.all.map(ending => Spelling { ..hers, ending, typing }) {
    text = "[S {theirs.text()}]"
    is_same = hers.word() == theirs.word()
    expect compare.compare(teacher, document.read("s", text, head_rules)).is_same == is_same
    expect listing.lists(notation.parse(text)[0].words[0]) == is_same
  }
}
