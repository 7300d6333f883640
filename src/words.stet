// The words of a sentence, and how each one is named in the output.
import unicode
import ./accents

pub type Origin = written | supplied

// A word as it was typed, with its punctuation.
pub data Typed { origin: Origin, spelling: Text }

// Written and supplied words are counted separately, so a written word's number is its position in
// the Greek text, whatever has been supplied around it.
pub type Word {
  pub readonly origin: Origin,
  pub readonly number: Size,
  pub readonly spelling: Text,
}

// Each word's number is its position among the written words, or among the supplied ones.
pub spec fn are_numbered(words: [Word]) -> Bool {
  every at, word in words {
    word.number == 1 + words[..at].count(earlier => earlier.origin == word.origin)
  }
}

pub fn number(typed: [Typed]) -> List<Word> {
  claim result.size == typed.size
  claim every at, word in result {
    word.spelling == typed[at].spelling
      and word.origin == typed[at].origin
      and word.number == 1 + typed[..at].count(earlier => earlier.origin == word.origin)
  }

  claim are_numbered(result)

  var numbered = List<Word>(), written = 0, supplied = 0
  for at, word in typed {
    invariant written == typed[..at].count(earlier => earlier.origin == :written)
    invariant supplied == typed[..at].count(earlier => earlier.origin == :supplied)

    edit count = if word.origin == :written { written } else { supplied }
    count += 1
    numbered.push(Word { origin: word.origin, number: count, spelling: word.spelling })
  }

  numbered
}

// Returns "3" for the third written word, and "s1" for the first supplied one.
pub fn Word.id(self) -> Text {
  claim if @origin == :written { parsed_int(result) == @number } else { result.starts_with("s") }

  match @origin {
    :written => "{@number}"
    :supplied => "s{@number}"
  }
}

// An id names one word of its sentence, so a supplied word's is never a written word's.
pub proof fn ids_differ(words: [Word], one: Size, other: Size) {
  require are_numbered(words) and one < other < words.size
  claim words[one].id() != words[other].id()
}

// All output spells a word through this.
pub fn Word.shown(self) -> Text {
  claim if @origin == :written { result == @spelling } else { result.starts_with("(supplied") }
  claim if @origin == :supplied and @spelling != "" { result == "(supplied: {@spelling})" }

  match @origin {
    :written => @spelling
    :supplied if @spelling.is_empty() => "(supplied)"
    :supplied => "(supplied: {@spelling})"
  }
}

// Two supplied words are spelled alike if they have the same key. It leaves out punctuation, case
// and how a keyboard encodes an accent. The accents themselves count.
pub fn Word.supplied_key(self) -> Text { unicode.name_key(@unpunctuated()) }

// Two written words are spelled alike if they have the same key. It leaves out all that a supplied
// word's does, and two more ways in which editions vary. A grave counts as the acute that it stands
// for, so δὲ has the key of δέ, and an elision counts as punctuation however it's typed.
pub fn Word.written_key(self) -> Text {
  unicode.name_key(accents.drop_elision(@unpunctuated()).replace("\u{300}", "\u{301}"))
}

// Returns the word decomposed, with no punctuation.
fn Word.unpunctuated(self) -> Text {
  var kept = ""
  for c in accents.attach_leading(@spelling).chars {
    if not is_punctuation(c) { kept.push_char(c) }
  }

  kept
}

// Unicode counts U+02BC as a letter, but Greek editions use it for the apostrophe of elision.
pub fn is_punctuation(c: Char) -> Bool {
  unicode.is_punctuation_or_symbol(c) or unicode.is_default_ignorable(c) or c == '\u{2bc}'
}

pub fn is_letter(c: Char) -> Bool { unicode.is_letter(c) and not is_punctuation(c) }

// An accent or a vowel sign, which goes on the character before it.
pub fn is_combining(c: Char) -> Bool {
  unicode.category(c) is :nonspacing_mark | :spacing_mark | :enclosing_mark
}

// Marks alone don't make a word. Combining ones count, since a sign such as ῎ decomposes to a
// symbol and an accent.
pub fn is_mark(c: Char) -> Bool { is_punctuation(c) or is_combining(c) }
