// Which words a file has, by README.md's table of the markup. Only claims use this, and it shares
// nothing with the reader but what a letter and a mark are.
part typed_lemmas

import ./words { Origin, Typed, is_letter, is_mark }

// A word as it stands in the file, or a run of marks that stands alone.
pub spec data Token { origin: Origin, chars: List<Char> }

pub spec fn chars_of(text: Str) -> [Char] { text.chars.remaining() }

pub spec fn token_of(word: Typed) -> Token {
  Token { origin: word.origin, chars: chars_of(word.spelling) }
}

pub spec fn typed_tokens(typed: [Typed]) -> [Token] { typed.map(word => token_of(word)) }

pub spec fn tokens_of_file(text: [Char]) -> [Token] { tokens(text, 0) }

// `depth` is how many brackets are open where `text` begins.
pub spec fn tokens(text: [Char], depth: Int) -> [Token] {
  decreases text.size

  c = text.first() else return []
  rest = text[1..]
  if c == '#' or begins_title(text) { return tokens(after_line(rest), depth) }
  if c == '[' { return tokens(after_label(rest), depth + 1) }
  if c == ']' { return tokens(rest, depth - 1) }
  if c.is_space() or (c == '\u{feff}' and depth == 0) { return tokens(rest, depth) }

  // Outside a sentence there are only marks, so each character stands alone.
  if depth == 0 and c == '\\' and rest.size > 0 {
    return [alone(rest[0])] + tokens(rest[1..], depth)
  }

  if depth == 0 { return [alone(c)] + tokens(rest, depth) }
  if c == '*' {
    return parted(:supplied, spelling(rest), 0, 0) + tokens(after_word(rest), depth)
  }

  parted(:written, spelling(text), 0, 0) + tokens(after_word(text), depth)
}

spec fn alone(c: Char) -> Token { Token { origin: :written, chars: [c] } }

pub spec fn one_by_one(marks: [Char]) -> [Token] {
  claim written_text(result) == marks
  claim if without_marks(marks).size == 0 {
    bare_words(result).size == 0 and written_words(result).size == 0
  }

  marks.map(c => alone(c))
}

// A = with U+0338 on it is a decomposed ≠.
pub spec fn begins_title(text: [Char]) -> Bool { text.first() == '=' and text.get(1) != '\u{338}' }

// A run of dashes ends just before `at`, and the word has letters on both sides of it.
pub spec fn parts_before(word: [Char], at: Int) -> Bool {
  0 < at < word.size
    and word[at - 1] is '—' | '–'
    and word[at] is not '—' | '–'
    and (any before in 0..at { is_letter(word[before]) })
    and any after in at..word.size { is_letter(word[after]) }
}

// The parts of a word from `start` on, given that it doesn't part again before `at`. A * belongs to
// the first part alone.
pub spec fn parted(origin: Origin, word: [Char], start: Int, at: Int) -> [Token] {
  require 0 <= start <= at <= word.size
  decreases word.size - at
  claim result.flat_map(token => token.chars) == word[start..]

  if at == word.size { return [Token { origin, chars: word[start..] }] }
  if not parts_before(word, at) { return parted(origin, word, start, at + 1) }
  [Token { origin, chars: word[start..at] }] + parted(:written, word, at, at + 1)
}

spec fn is_break(c: Char) -> Bool { c == '[' or c == ']' or c.is_space() }

spec fn ends_line(c: Char) -> Bool {
  c is '\n' | '\u{b}' | '\u{c}' | '\r' | '\u{85}' | '\u{2028}' | '\u{2029}'
}

pub spec fn after_line(text: [Char]) -> [Char] {
  claim result.size <= text.size

  if text.size == 0 or ends_line(text[0]) { text } else { after_line(text[1..]) }
}

pub spec fn after_label(text: [Char]) -> [Char] {
  claim result.size <= text.size

  if text.size == 0 or is_break(text[0]) { text } else { after_label(text[1..]) }
}

// The word that `text` begins with. A backslash stands for the character after it.
pub spec fn spelling(text: [Char]) -> [Char] {
  if text.size == 0 or is_break(text[0]) { return [] }
  if text[0] == '\\' and text.size > 1 { return [text[1]] + spelling(text[2..]) }
  [text[0]] + spelling(text[1..])
}

pub spec fn after_word(text: [Char]) -> [Char] {
  claim result.size <= text.size
  claim if text.size > 0 and not is_break(text[0]) { result.size < text.size }

  if text.size == 0 or is_break(text[0]) { return text }
  after_word(text[if text[0] == '\\' and text.size > 1 { 2 } else { 1 }..])
}

// Every letter and mark of the written text, in order.
pub spec fn written_text(typed: [Token]) -> [Char] {
  typed.flat_map(token => if token.origin == :written { token.chars } else { [] })
}

pub spec fn without_marks(chars: [Char]) -> [Char] { chars.filter(c => not is_mark(c)) }

// A word needs more than marks, but a number such as 16 is one.
pub spec fn is_word(spelling: Str) -> Bool { without_marks(chars_of(spelling)).size > 0 }

// The words, with the written ones' marks left out, since those may join a neighbor.
pub spec fn bare_words(typed: [Token]) -> [Token] { typed.flat_map(token => bare(token)) }

pub spec fn bare(token: Token) -> [Token] {
  if token.origin == :supplied { return [token] }
  if without_marks(token.chars).size == 0 { return [] }
  [Token { origin: :written, chars: without_marks(token.chars) }]
}

// The words that are done and the marks that wait have all that was typed, parted in the same way.
pub spec fn accounts_for(done: [Token], waiting: [Char], typed: [Token]) -> Bool {
  written_text(done) + waiting == written_text(typed)
    and bare_words(done) == bare_words(typed)
    and are_whole(done, typed)
}

// Each written word that was typed is found in one piece in its own place, with its accents and
// punctuation. Marks that stood alone may have joined it at either end.
pub spec fn are_whole(found: [Token], typed: [Token]) -> Bool {
  written_words(found).size == written_words(typed).size
    and every at, word in written_words(typed) {
      stands_in(word.chars, written_words(found)[at].chars)
    }
}

spec fn written_words(typed: [Token]) -> [Token] {
  typed.filter(token => token.origin == :written and without_marks(token.chars).size > 0)
}

spec fn stands_in(piece: [Char], word: [Char]) -> Bool {
  any start in 0..=word.size - piece.size { word[start..start + piece.size] == piece }
}
