// Reads a file of bracketed sentences. Nothing here recurses, so brackets may nest to any depth.
part layout, reading_words

import scan
import unicode
import ./draft { Draft, are_marks }
import ./labels { Label }
import ./line_ends { is_line_end }
import ./lone_marks { leaning }
import ./typed_words {
  Token, after_label, after_line, after_word, are_whole, bare_words, begins_title, chars_of,
  is_word, one_by_one, parted, tokens, tokens_of_file, written_text,
}
import ./words { Typed, Word, is_mark }

// One pair of brackets. It has a label, a tag or both.
pub data Bracket {
  label: Label?,
  tag: Text?,
  outer: Size?,  // the bracket that it stands directly in
  offset: Size,  // where it opens in the file, in bytes
}

pub type Sentence {
  pub readonly title: Text?,
  pub readonly words: List<Word>,
  pub readonly holders: List<Size>,      // the innermost bracket around each word
  pub readonly brackets: List<Bracket>,  // in the order that they open
}
  claim 0 < @words.size == @holders.size and every holder in @holders { holder < @brackets.size }
  claim words.are_numbered(@words)
  claim are_nested(@brackets)
  // Marks never take a position, wherever they're typed and however they're encoded.
  claim every word in @words { word.origin == :supplied or is_word(word.spelling) }

// The first bracket holds the whole sentence, and each other one stands in an earlier one.
pub spec fn are_nested(brackets: [Bracket]) -> Bool {
  brackets.size > 0 and every at, bracket in brackets {
    (bracket.label is not none or bracket.tag is not none)
      and if bracket.outer is some(outer) { outer < at } else { at == 0 }
  }
}

// Fails with a scan.ParseError at the first mistake.
pub fn parse(text: Str) -> List<Sentence> {
  // No letter or mark of the written text is lost, doubled or moved.
  claim if succeeds {
    written_text(all_words(result)) == written_text(tokens_of_file(chars_of(text)))
  }

  // Words part just where the markup says, and just the ones with a * are supplied.
  claim if succeeds {
    bare_words(all_words(result)) == bare_words(tokens_of_file(chars_of(text)))
  }

  // A written word stays whole, so no accent is parted from its letter.
  claim if succeeds { are_whole(all_words(result), tokens_of_file(chars_of(text))) }

  var input = scan.new(text), sentences = List<Sentence>(), draft = Draft.new()
  loop {
    invariant draft.given + tokens(ahead(input), 0) == tokens_of_file(chars_of(text))
    invariant draft.ended == all_words(sentences) and is_between_sentences(draft, input)

    title = read_heading(edit input, is_first: sentences.is_empty())
    if input.is_at_end() { return sentences }

    sentences.push(read_sentence(edit input, edit draft, title))
  }
}

spec fn ahead(input: scan.Scanner) -> [Char] { chars_of(input.rest) }

spec fn tokens_of(sentence: Sentence) -> [Token] {
  sentence.words.map(word => Token { origin: word.origin, chars: chars_of(word.spelling) })
}

spec fn all_words(sentences: [Sentence]) -> [Token] {
  sentences.flat_map(sentence => tokens_of(sentence))
}

// Marks wait between two sentences only if they touch the second.
spec fn is_between_sentences(draft: Draft, input: scan.Scanner) -> Bool {
  draft.words.size == 0 and (draft.waiting.is_empty() or ahead(input).first() == '[')
}

// Reads a sentence, with the marks that touch it on either side.
fn read_sentence(edit input: scan.Scanner, edit draft: Draft, title: Text?) -> Sentence {
  proved require draft.words.size == 0
  claim if succeeds {
    draft.given + tokens(ahead(input), 0) == old draft.given + tokens(ahead(old input), 0)
  }

  claim if succeeds {
    draft.ended == old draft.ended + tokens_of(result) and is_between_sentences(draft, input)
  }

  if input.peek() == ']' { fail input.error("this ] has no [ to close") }

  start = input.offset()
  draft.begin_sentence(read_outer_marks(edit input))
  if input.peek() != '[' { fail input.error_at(start, outside_any_sentence) }

  brackets = read_brackets(edit input, edit draft)
  if draft.last_written is none {
    fail input.error_at(brackets[0].offset, "this sentence has no written word")
  }

  marks = read_outer_marks(edit input)
  if not marks.is_empty() and input.peek() == '#' { fail input.error(comment_needs_space) }

  (typed, holders) = draft.end_sentence(marks, leaning(true, input.peek() == '['))
  Sentence { title, words: words.number(typed), holders, brackets }
}

// Reads from a sentence's first bracket to its last, and hands the words between to the draft.
fn read_brackets(edit input: scan.Scanner, edit draft: Draft) -> List<Bracket> {
  proved require ahead(input).first() == '[' and draft.words.size == 0
  claim if succeeds {
    draft.given + tokens(ahead(input), 0) == old draft.given + tokens(ahead(old input), 0)
  }

  claim draft.ended == old draft.ended
  claim if succeeds {
    are_nested(result) and every holder in draft.holders { holder < result.size }
  }

  var brackets: List<Bracket> = [read_bracket(edit input, none)], unclosed: List<Size> = [0]
  while unclosed.last() is some(open) {
    invariant are_nested(brackets)
    invariant every at in unclosed { at < brackets.size }
    invariant draft.given + tokens(ahead(input), unclosed.size)
      == old draft.given + tokens(ahead(old input), 0)

    skip_blanks(edit input)
    if input.is_at_end() or is_at_title(input) {
      fail input.error_at(brackets[open].offset, "this [ is never closed")
    }

    match input.peek() {
      some('[') => {
        unclosed.push(brackets.size)
        brackets.push(read_bracket(edit input, open))
      }
      some(']') => {
        _ = input.eat("]")
        _ = unclosed.pop()
      }
      else => {
        follows_bracket = input.text[..input.offset()].ends_with("]")
        typed = read_word(edit input)
        draft.add(typed, open, leaning(follows_bracket, input.peek() == '['))
      }
    }
  }

  brackets
}

// Reads `[KIND:role@tag`, or `[@tag`.
fn read_bracket(edit input: scan.Scanner, outer: Size?) -> Bracket {
  proved require ahead(input).first() == '['
  claim if succeeds { ahead(input) == after_label(ahead(old input)[1..]) }
  claim if succeeds {
    result.outer == outer and (result.label is not none or result.tag is not none)
  }

  offset = input.offset()
  _ = input.eat("[")
  while input.peek() is some(c) and not ends_token(c) {
    invariant after_label(ahead(input)) == after_label(ahead(old input)[1..])

    _ = input.next()
  }

  (label, tag) = labels.parse(input.text_since(offset + 1)) else fail input.error_at(
    offset,
    "expected a label with no Greek letters, as in [NP, [NP:subject, [NP@a or [@a",
  )
  Bracket { label, tag, outer, offset }
}
