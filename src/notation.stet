// Reads a file of bracketed sentences. Nothing here recurses, so brackets may nest to any depth.
import scan
import unicode
import ./draft { Draft, are_marks }
import ./labels { Label }
import ./line_ends { is_line_end }
import ./lone_marks { leaning }
import ./typed_words {
  Token, after_label, after_line, after_word, are_whole, bare_words, begins_title, chars_of,
  is_word, one_by_one, parted, tokens, tokens_of_file, written_text,
}
import ./words { Typed, Word, is_mark }

// One pair of brackets. It has a label, a tag or both.
pub data Bracket {
  label: Label?,
  tag: Text?,
  outer: Size?,  // the bracket that it stands directly in
  offset: Size,  // where it opens in the file, in bytes
}

pub type Sentence {
  pub readonly title: Text?,
  pub readonly words: List<Word>,
  pub readonly holders: List<Size>,      // the innermost bracket around each word
  pub readonly brackets: List<Bracket>,  // in the order that they open
}
  claim 0 < @words.size == @holders.size and every holder in @holders { holder < @brackets.size }
  claim words.are_numbered(@words)
  claim are_nested(@brackets)
  // Marks never take a position, wherever they're typed and however they're encoded.
  claim every word in @words { word.origin == :supplied or is_word(word.spelling) }

// The first bracket holds the whole sentence, and each other one stands in an earlier one.
pub spec fn are_nested(brackets: [Bracket]) -> Bool {
  brackets.size > 0 and every at, bracket in brackets {
    (bracket.label is not none or bracket.tag is not none)
      and if bracket.outer is some(outer) { outer < at } else { at == 0 }
  }
}

const outside_any_sentence = "this stands outside any sentence's brackets"

const comment_needs_space =
  "a # needs a space before it to begin a comment. For a written one, type \\#"

// Fails with a scan.ParseError at the first mistake.
pub fn parse(text: Str) -> List<Sentence> {
  // No letter or mark of the written text is lost, doubled or moved.
  claim if succeeds {
    written_text(all_words(result)) == written_text(tokens_of_file(chars_of(text)))
  }

  // Words part just where the markup says, and just the ones with a * are supplied.
  claim if succeeds {
    bare_words(all_words(result)) == bare_words(tokens_of_file(chars_of(text)))
  }

  // A written word stays whole, so no accent is parted from its letter.
  claim if succeeds { are_whole(all_words(result), tokens_of_file(chars_of(text))) }

  var input = scan.new(text), sentences = List<Sentence>(), draft = Draft.new()
  loop {
    invariant draft.given + tokens(ahead(input), 0) == tokens_of_file(chars_of(text))
    invariant draft.ended == all_words(sentences) and is_between_sentences(draft, input)

    last_end = input.offset()
    skip_gap(edit input)
    if input.is_at_end() { return sentences }

    // Otherwise a reference that follows its sentence would head the next one.
    if is_at_title(input)
        and not sentences.is_empty()
        and not input.text_since(last_end).chars.any(c => is_line_end(c)) {
      fail input.error("a title needs a line of its own")
    }

    title = if is_at_title(input) { some(read_title(edit input)) } else { none }
    skip_gap(edit input)
    if input.is_at_end() or is_at_title(input) {
      fail input.error("expected a sentence after the title")
    }

    sentences.push(read_sentence(edit input, edit draft, title))
  }
}

spec fn ahead(input: scan.Scanner) -> [Char] { chars_of(input.rest) }

spec fn tokens_of(sentence: Sentence) -> [Token] {
  sentence.words.map(word => Token { origin: word.origin, chars: chars_of(word.spelling) })
}

spec fn all_words(sentences: [Sentence]) -> [Token] {
  sentences.flat_map(sentence => tokens_of(sentence))
}

// Marks wait between two sentences only if they touch the second.
spec fn is_between_sentences(draft: Draft, input: scan.Scanner) -> Bool {
  draft.words.size == 0 and (draft.waiting.is_empty() or ahead(input).first() == '[')
}

// Skips what may stand between sentences. Files that were joined may each begin with a byte order
// mark.
fn skip_gap(edit input: scan.Scanner) {
  claim tokens(ahead(input), 0) == tokens(ahead(old input), 0)
  claim if ahead(input).first() is some(c) { not c.is_space() and c != '#' }
  claim if ahead(old input).first() == '[' { ahead(input) == ahead(old input) }

  loop {
    invariant tokens(ahead(input), 0) == tokens(ahead(old input), 0)
    invariant if ahead(old input).first() == '[' { ahead(input) == ahead(old input) }

    skip_blanks(edit input)
    if input.peek() != '\u{feff}' { return }

    _ = input.next()
  }
}

// Skips spaces and comments.
fn skip_blanks(edit input: scan.Scanner) {
  claim every depth: Size {
    tokens(ahead(input), depth) == tokens(ahead(old input), depth)
  }

  claim if ahead(input).first() is some(c) { not c.is_space() and c != '#' }
  claim if ahead(old input).first() == '[' { ahead(input) == ahead(old input) }

  while input.peek() is some(c) and (c.is_space() or c == '#') {
    invariant every depth: Size {
      tokens(ahead(input), depth) == tokens(ahead(old input), depth)
    }

    invariant if ahead(old input).first() == '[' { ahead(input) == ahead(old input) }

    _ = input.next()
    if c == '#' { skip_comment(edit input) }
  }
}

fn skip_comment(edit input: scan.Scanner) {
  claim ahead(input) == after_line(ahead(old input))

  while input.peek() is some(c) and not is_line_end(c) {
    invariant after_line(ahead(input)) == after_line(ahead(old input))

    _ = input.next()
  }
}

fn is_control(c: Char) -> Bool { unicode.category(c) == :control and not c.is_space() }

fn ends_token(c: Char) -> Bool { c.is_space() or c is '[' | ']' }

// A = with U+0338 on it is a decomposed ≠, which is a mark like any other.
fn is_at_title(input: scan.Scanner) -> Bool {
  claim result == begins_title(ahead(input))

  var lookahead = input
  lookahead.next() == '=' and lookahead.peek() != '\u{338}'
}

fn read_title(edit input: scan.Scanner) -> Text {
  proved require begins_title(ahead(input))
  claim if succeeds { ahead(input) == after_line(ahead(old input)[1..]) }

  _ = input.next()
  var typed = ""
  while input.peek() is some(c) and not is_line_end(c) {
    invariant after_line(ahead(input)) == after_line(ahead(old input)[1..])

    if is_control(c) { fail input.error("this is a control character") }
    if c == '[' {
      fail input.error("a title needs a line of its own, with no [")
    }

    _ = input.next()

    // A # before a digit is part of the title, as in `Exercise #3`.
    if c == '#' and not (input.peek() is some(next) and next.is_digit()) {
      skip_comment(edit input)
    } else {
      typed.push_char(if c == '\\' { read_escaped(edit input) } else { c })
    }
  }

  title = unicode.words(typed)
  if title.is_empty() { fail input.error("expected a title after =") }

  title.join(" ")
}

// Reads the run of marks that stands here, outside any sentence. It may be empty.
fn read_outer_marks(edit input: scan.Scanner) -> Text {
  claim if succeeds {
    are_marks(result)
      and one_by_one(chars_of(result)) + tokens(ahead(input), 0) == tokens(ahead(old input), 0)
  }

  start = input.offset()
  var marks = ""
  while input.peek() is some(c) and not ends_token(c) and c != '#' and not is_at_title(input) {
    invariant are_marks(marks)
    invariant one_by_one(chars_of(marks)) + tokens(ahead(input), 0) == tokens(ahead(old input), 0)

    spec unread = tokens(ahead(input), 0)
    _ = input.next()
    if c == '\u{feff}' { continue }

    mark = if c == '\\' { read_escaped(edit input) } else { c }
    if c == '*' or not is_mark(mark) { fail input.error_at(start, outside_any_sentence) }
    prove unread == one_by_one([mark]) + tokens(ahead(input), 0)
    prove one_by_one(chars_of(marks) + [mark]) == one_by_one(chars_of(marks)) + one_by_one([mark])
    marks.push_char(mark)
  }

  marks
}

// Reads a sentence, with the marks that touch it on either side.
fn read_sentence(edit input: scan.Scanner, edit draft: Draft, title: Text?) -> Sentence {
  proved require draft.words.size == 0
  claim if succeeds {
    draft.given + tokens(ahead(input), 0) == old draft.given + tokens(ahead(old input), 0)
  }

  claim if succeeds {
    draft.ended == old draft.ended + tokens_of(result) and is_between_sentences(draft, input)
  }

  if input.peek() == ']' { fail input.error("this ] has no [ to close") }

  start = input.offset()
  draft.begin_sentence(read_outer_marks(edit input))
  if input.peek() != '[' { fail input.error_at(start, outside_any_sentence) }

  brackets = read_brackets(edit input, edit draft)
  if draft.last_written is none {
    fail input.error_at(brackets[0].offset, "this sentence has no written word")
  }

  marks = read_outer_marks(edit input)
  if not marks.is_empty() and input.peek() == '#' { fail input.error(comment_needs_space) }

  (typed, holders) = draft.end_sentence(marks, leaning(true, input.peek() == '['))
  Sentence { title, words: words.number(typed), holders, brackets }
}

// Reads from a sentence's first bracket to its last, and hands the words between to the draft.
fn read_brackets(edit input: scan.Scanner, edit draft: Draft) -> List<Bracket> {
  proved require ahead(input).first() == '[' and draft.words.size == 0
  claim if succeeds {
    draft.given + tokens(ahead(input), 0) == old draft.given + tokens(ahead(old input), 0)
  }

  claim draft.ended == old draft.ended
  claim if succeeds {
    are_nested(result) and every holder in draft.holders { holder < result.size }
  }

  var brackets: List<Bracket> = [read_bracket(edit input, none)], unclosed: List<Size> = [0]
  while unclosed.last() is some(open) {
    invariant are_nested(brackets)
    invariant every at in unclosed { at < brackets.size }
    invariant draft.given + tokens(ahead(input), unclosed.size)
      == old draft.given + tokens(ahead(old input), 0)

    skip_blanks(edit input)
    if input.is_at_end() or is_at_title(input) {
      fail input.error_at(brackets[open].offset, "this [ is never closed")
    }

    match input.peek() {
      some('[') => {
        unclosed.push(brackets.size)
        brackets.push(read_bracket(edit input, open))
      }
      some(']') => {
        _ = input.eat("]")
        _ = unclosed.pop()
      }
      else => {
        follows_bracket = input.text[..input.offset()].ends_with("]")
        typed = read_word(edit input)
        draft.add(typed, open, leaning(follows_bracket, input.peek() == '['))
      }
    }
  }

  brackets
}

// Reads `[KIND:role@tag`, or `[@tag`.
fn read_bracket(edit input: scan.Scanner, outer: Size?) -> Bracket {
  proved require ahead(input).first() == '['
  claim if succeeds { ahead(input) == after_label(ahead(old input)[1..]) }
  claim if succeeds {
    result.outer == outer and (result.label is not none or result.tag is not none)
  }

  offset = input.offset()
  _ = input.eat("[")
  while input.peek() is some(c) and not ends_token(c) {
    invariant after_label(ahead(input)) == after_label(ahead(old input)[1..])

    _ = input.next()
  }

  (label, tag) = labels.parse(input.text_since(offset + 1)) else fail input.error_at(
    offset,
    "expected a label with no Greek letters, as in [NP, [NP:subject, [NP@a or [@a",
  )
  Bracket { label, tag, outer, offset }
}

fn read_word(edit input: scan.Scanner) -> Typed {
  proved require ahead(input).first() is some(c) and not ends_token(c) and c != '#'
  proved require not begins_title(ahead(input))
  claim if succeeds {
    every depth: Size {
      if depth > 0 {
        parted(result.origin, chars_of(result.spelling), 0, 0) + tokens(ahead(input), depth)
          == tokens(ahead(old input), depth)
      }
    }
  }

  origin: words.Origin = if input.eat("*") { :supplied } else { :written }
  spec word = ahead(input)
  var spelling = ""
  while input.peek() is some(c) and not ends_token(c) {
    invariant chars_of(spelling) + typed_words.spelling(ahead(input)) == typed_words.spelling(word)
    invariant after_word(ahead(input)) == after_word(word)

    // Otherwise an implied word, as in `(*ἐστίν)`, would pass for a written one.
    if c == '*' {
      fail input.error("a * has to begin its supplied word. For a written one, type \\*")
    }

    // Otherwise the words of a comment, as in `ἦν,# my note`, would pass for written ones.
    if c == '#' { fail input.error(comment_needs_space) }

    if is_control(c) { fail input.error("this is a control character") }
    _ = input.next()
    spelling.push_char(if c == '\\' { read_escaped(edit input) } else { c })
  }

  Typed { origin, spelling }
}

// Reads the character after a backslash.
fn read_escaped(edit input: scan.Scanner) -> Char {
  claim if succeeds {
    [result] + ahead(input) == ahead(old input) and not is_line_end(result)
  }

  backslash = input.offset() - 1
  match input.next() {
    some(c) if c is '[' | ']' | '*' | '#' | '=' | '\\' => c
    else => fail input.error_at(backslash, "a \\ has to be followed by one of [ ] * # = \\")
  }
}
