// Reads a file of bracketed sentences. Nothing here recurses, so brackets may nest to any depth.
import scan
import unicode
import ./dashes { part_at_dashes }
import ./labels { Label }
import ./line_ends { is_line_end }
import ./lone_marks { Leaning, leaning, part_marks }
import ./typed_words {
  Token, after_label, after_line, after_word, bare, bare_words, begins_title, chars_of,
  without_marks, parted, text_ends_at, token_of, typed_tokens, tokens, tokens_of_file, written_text,
}
import ./words { Typed, Word, is_mark }

// One pair of brackets. It has a label, a tag or both.
pub data Bracket {
  label: Label?,
  tag: Text?,
  outer: Size?,  // the bracket that it stands directly in
  offset: Size,  // where it opens in the file, in bytes
}

pub type Sentence {
  pub readonly title: Text?,
  pub readonly words: List<Word>,
  pub readonly holders: List<Size>,      // the innermost bracket around each word
  pub readonly brackets: List<Bracket>,  // in the order that they open
}
  claim 0 < @words.size == @holders.size and every holder in @holders { holder < @brackets.size }
  claim words.are_numbered(@words)
  claim are_nested(@brackets)
  // Marks never take a position, wherever they're typed and however they're encoded.
  claim every word in @words { word.origin == :supplied or is_word(word.spelling) }

// A word needs more than marks, but a number such as 16 is one.
spec fn is_word(spelling: Str) -> Bool { without_marks(chars_of(spelling)).size > 0 }

spec fn are_words(typed: [Typed]) -> Bool {
  every word in typed { word.origin == :supplied or is_word(word.spelling) }
}

// The first bracket holds the whole sentence, and each other one stands in an earlier one.
pub spec fn are_nested(brackets: [Bracket]) -> Bool {
  brackets.size > 0 and every at, bracket in brackets {
    (bracket.label is not none or bracket.tag is not none)
      and if bracket.outer is some(outer) { outer < at } else { at == 0 }
  }
}

const outside_any_sentence = "this stands outside any sentence's brackets"

const comment_needs_space =
  "a # needs a space before it to begin a comment. For a written one, type \\#"

// Fails with a scan.ParseError at the first mistake.
pub fn parse(text: Str) -> List<Sentence> {
  // No letter or mark of the written text is lost, doubled or moved.
  claim if succeeds {
    written_text(all_words(result)) == written_text(tokens_of_file(chars_of(text)))
  }

  // Words part just where the markup says, and just the ones with a * are supplied.
  claim if succeeds {
    bare_words(all_words(result)) == bare_words(tokens_of_file(chars_of(text)))
  }

  var input = scan.new(text), sentences = List<Sentence>()
  var opening = ""  // the marks that have been read and belong to the next sentence
  loop {
    invariant without_marks(chars_of(opening)).size == 0
    invariant opening.is_empty() or ahead(input).first() == '['
    invariant accounts_for(
      all_words(sentences),
      chars_of(opening),
      tokens(ahead(input), 0),
      tokens_of_file(chars_of(text)),
    )

    last_end = input.offset()
    skip_gap(edit input)
    if input.is_at_end() {
      prove chars_of(opening).size == 0 and tokens(ahead(input), 0).size == 0
      return sentences
    }

    // Otherwise a reference that follows its sentence would head the next one.
    if is_at_title(input)
        and not sentences.is_empty()
        and not input.text_since(last_end).chars.any(c => is_line_end(c)) {
      fail input.error("a title needs a line of its own")
    }

    title = if is_at_title(input) { some(read_title(edit input)) } else { none }
    skip_gap(edit input)
    if input.is_at_end() or is_at_title(input) {
      fail input.error("expected a sentence after the title")
    }

    if input.peek() == ']' { fail input.error("this ] has no [ to close") }

    start = input.offset()
    opening += read_outer_marks(edit input)
    if input.peek() != '[' { fail input.error_at(start, outside_any_sentence) }

    spec unread = tokens(ahead(input), 0)
    spec done = all_words(sentences)
    prove accounts_for(done, chars_of(opening), unread, tokens_of_file(chars_of(text)))
    sentence = read_sentence(edit input, title, edit opening)
    spec added = tokens_of(sentence)
    sentences.push(sentence)
    prove all_words(sentences) == done + added
    prove written_text(done + added) == written_text(done) + written_text(added)
    prove bare_words(done + added) == bare_words(done) + bare_words(added)
  }
}

spec fn ahead(input: scan.Scanner) -> [Char] { chars_of(input.rest) }

spec fn tokens_of(sentence: Sentence) -> [Token] {
  sentence.words.map(word => Token { origin: word.origin, chars: chars_of(word.spelling) })
}

spec fn all_words(sentences: [Sentence]) -> [Token] {
  sentences.flat_map(sentence => tokens_of(sentence))
}

// The words that are done, the marks that wait for a word and the unread ones make up `whole`.
spec fn accounts_for(done: [Token], waiting: [Char], unread: [Token], whole: [Token]) -> Bool {
  written_text(done) + waiting + written_text(unread) == written_text(whole)
    and bare_words(done) + bare_words(unread) == bare_words(whole)
}

// Skips what may stand between sentences. Files that were joined may each begin with a byte order
// mark.
fn skip_gap(edit input: scan.Scanner) {
  claim tokens(ahead(input), 0) == tokens(ahead(old input), 0)
  claim if ahead(input).first() is some(c) { not c.is_space() and c != '#' }
  claim if ahead(old input).first() == '[' { ahead(input) == ahead(old input) }

  loop {
    invariant tokens(ahead(input), 0) == tokens(ahead(old input), 0)
    invariant if ahead(old input).first() == '[' { ahead(input) == ahead(old input) }

    skip_blanks(edit input)
    if input.peek() != '\u{feff}' { return }

    _ = input.next()
  }
}

// Skips spaces and comments.
fn skip_blanks(edit input: scan.Scanner) {
  claim every depth: Size {
    tokens(ahead(input), depth) == tokens(ahead(old input), depth)
  }

  claim if ahead(input).first() is some(c) { not c.is_space() and c != '#' }
  claim if ahead(old input).first() == '[' { ahead(input) == ahead(old input) }

  while input.peek() is some(c) and (c.is_space() or c == '#') {
    invariant every depth: Size {
      tokens(ahead(input), depth) == tokens(ahead(old input), depth)
    }

    invariant if ahead(old input).first() == '[' { ahead(input) == ahead(old input) }

    _ = input.next()
    if c == '#' { skip_comment(edit input) }
  }
}

fn skip_comment(edit input: scan.Scanner) {
  claim ahead(input) == after_line(ahead(old input))

  while input.peek() is some(c) and not is_line_end(c) {
    invariant after_line(ahead(input)) == after_line(ahead(old input))

    _ = input.next()
  }
}

fn is_control(c: Char) -> Bool { unicode.category(c) == :control and not c.is_space() }

fn ends_token(c: Char) -> Bool { c.is_space() or c is '[' | ']' }

// A = with U+0338 on it is a decomposed ≠, which is a mark like any other.
fn is_at_title(input: scan.Scanner) -> Bool {
  claim result == begins_title(ahead(input))

  var lookahead = input
  lookahead.next() == '=' and lookahead.peek() != '\u{338}'
}

fn read_title(edit input: scan.Scanner) -> Text {
  proved require begins_title(ahead(input))
  claim if succeeds { ahead(input) == after_line(ahead(old input)[1..]) }

  _ = input.next()
  var typed = ""
  while input.peek() is some(c) and not is_line_end(c) {
    invariant after_line(ahead(input)) == after_line(ahead(old input)[1..])

    if is_control(c) { fail input.error("this is a control character") }
    if c == '[' {
      fail input.error("a title needs a line of its own, with no [")
    }

    _ = input.next()

    // A # before a digit is part of the title, as in `Exercise #3`.
    if c == '#' and not (input.peek() is some(next) and next.is_digit()) {
      skip_comment(edit input)
    } else {
      typed.push_char(if c == '\\' { read_escaped(edit input) } else { c })
    }
  }

  title = unicode.words(typed)
  if title.is_empty() { fail input.error("expected a title after =") }

  title.join(" ")
}

// Reads the run of marks that stands here, outside any sentence. It may be empty.
fn read_outer_marks(edit input: scan.Scanner) -> Text {
  claim if succeeds {
    without_marks(chars_of(result)).size == 0
      and accounts_for([], chars_of(result), tokens(ahead(input), 0), tokens(ahead(old input), 0))
  }

  start = input.offset()
  var marks = ""
  while input.peek() is some(c) and not ends_token(c) and c != '#' and not is_at_title(input) {
    invariant without_marks(chars_of(marks)).size == 0
    invariant accounts_for(
      [],
      chars_of(marks),
      tokens(ahead(input), 0),
      tokens(ahead(old input), 0),
    )

    _ = input.next()
    if c == '\u{feff}' { continue }

    mark = if c == '\\' { read_escaped(edit input) } else { c }
    if c == '*' or not is_mark(mark) { fail input.error_at(start, outside_any_sentence) }
    marks.push_char(mark)
  }

  marks
}

// Reads a sentence and the marks that touch its end. `opening` has the marks that came before it,
// and is left with those that belong to the next one.
fn read_sentence(edit input: scan.Scanner, title: Text?, edit opening: Text) -> Sentence {
  proved require ahead(input).first() == '[' and without_marks(chars_of(opening)).size == 0
  claim if succeeds {
    without_marks(chars_of(opening)).size == 0
      and (opening.is_empty() or ahead(input).first() == '[')
  }

  spec whole =
    [Token { origin: :written, chars: chars_of(old opening) }] + tokens(ahead(old input), 0)
  claim if succeeds {
    accounts_for(tokens_of(result), chars_of(opening), tokens(ahead(input), 0), whole)
  }

  var brackets: List<Bracket> = [read_bracket(edit input, none)], draft = Draft { waiting: opening }
  var unclosed: List<Size> = [0]
  while unclosed.last() is some(open) {
    invariant draft.is_sound() and are_nested(brackets)
    invariant every at in unclosed { at < brackets.size }
    invariant accounts_for(
      typed_tokens(draft.words),
      chars_of(draft.waiting),
      tokens(ahead(input), unclosed.size),
      whole,
    )

    skip_blanks(edit input)
    if input.is_at_end() or is_at_title(input) {
      fail input.error_at(brackets[open].offset, "this [ is never closed")
    }

    match input.peek() {
      some('[') => {
        unclosed.push(brackets.size)
        brackets.push(read_bracket(edit input, open))
      }
      some(']') => {
        _ = input.eat("]")
        _ = unclosed.pop()
      }
      else => draft.add_next_word(edit input, open)
    }
  }

  last = draft.last_written
    else fail input.error_at(brackets[0].offset, "this sentence has no written word")
  attach(edit draft.words, last, draft.waiting)
  opening = read_closing_marks(edit input, edit draft.words, last)
  Sentence { title, words: words.number(draft.words), holders: draft.holders, brackets }
}

// Adds the marks that touch a sentence's end to its last written word. Returns those that belong to
// the next sentence instead.
fn read_closing_marks(edit input: scan.Scanner, edit typed: List<Typed>, last: Size) -> Text {
  proved require is_last_written(typed, last) and are_words(typed)
  claim typed.size == old typed.size and are_words(typed)
  claim if succeeds {
    without_marks(chars_of(result)).size == 0 and (result.is_empty() or ahead(input).first() == '[')
  }

  claim if succeeds {
    accounts_for(
      typed_tokens(typed),
      chars_of(result),
      tokens(ahead(input), 0),
      typed_tokens(old typed) + tokens(ahead(old input), 0),
    )
  }

  marks = read_outer_marks(edit input)
  if not marks.is_empty() and input.peek() == '#' { fail input.error(comment_needs_space) }

  (closing, opening) = part_marks(marks, leaning(true, input.peek() == '['))
  attach(edit typed, last, closing)
  opening
}

// Reads `[KIND:role@tag`, or `[@tag`.
fn read_bracket(edit input: scan.Scanner, outer: Size?) -> Bracket {
  proved require ahead(input).first() == '['
  claim if succeeds { ahead(input) == after_label(ahead(old input)[1..]) }
  claim if succeeds {
    result.outer == outer and (result.label is not none or result.tag is not none)
  }

  offset = input.offset()
  _ = input.eat("[")
  while input.peek() is some(c) and not ends_token(c) {
    invariant after_label(ahead(input)) == after_label(ahead(old input)[1..])

    _ = input.next()
  }

  (label, tag) = labels.parse(input.text_since(offset + 1)) else fail input.error_at(
    offset,
    "expected a label with no Greek letters, as in [NP, [NP:subject, [NP@a or [@a",
  )
  Bracket { label, tag, outer, offset }
}

fn read_word(edit input: scan.Scanner) -> Typed {
  proved require ahead(input).first() is some(c) and not ends_token(c) and c != '#'
  proved require not begins_title(ahead(input))
  claim if succeeds {
    every depth: Size {
      if depth > 0 {
        parted(result.origin, chars_of(result.spelling), 0, 0) + tokens(ahead(input), depth)
          == tokens(ahead(old input), depth)
      }
    }
  }

  origin: words.Origin = if input.eat("*") { :supplied } else { :written }
  spec word = ahead(input)
  var spelling = ""
  while input.peek() is some(c) and not ends_token(c) {
    invariant chars_of(spelling) + typed_words.spelling(ahead(input)) == typed_words.spelling(word)
    invariant after_word(ahead(input)) == after_word(word)

    // Otherwise an implied word, as in `(*ἐστίν)`, would pass for a written one.
    if c == '*' {
      fail input.error("a * has to begin its supplied word. For a written one, type \\*")
    }

    // Otherwise the words of a comment, as in `ἦν,# my note`, would pass for written ones.
    if c == '#' { fail input.error(comment_needs_space) }

    if is_control(c) { fail input.error("this is a control character") }
    _ = input.next()
    spelling.push_char(if c == '\\' { read_escaped(edit input) } else { c })
  }

  Typed { origin, spelling }
}

// Reads the character after a backslash.
fn read_escaped(edit input: scan.Scanner) -> Char {
  claim if succeeds {
    [result] + ahead(input) == ahead(old input) and not is_line_end(result)
  }

  backslash = input.offset() - 1
  match input.next() {
    some(c) if c is '[' | ']' | '*' | '#' | '=' | '\\' => c
    else => fail input.error_at(backslash, "a \\ has to be followed by one of [ ] * # = \\")
  }
}

// The words of a sentence so far. A mark that stands alone isn't a word, so it joins the
// written word before it, or waits for the next one if it opens something.
type Draft {
  words: List<Typed> = [],
  holders: List<Size> = [],
  last_written: Size? = none,
  waiting: Text = "",
}

spec fn is_last_written(typed: [Typed], last: Int) -> Bool {
  0 <= last < typed.size
    and typed[last].origin == :written
    and every later in last + 1..typed.size { typed[later].origin == :supplied }
}

spec fn Draft.is_sound(self) -> Bool {
  without_marks(chars_of(@waiting)).size == 0
    and are_words(@words)
    and if @last_written is some(last) { is_last_written(@words, last) } else { true }
}

fn Draft.add_next_word(edit self, edit input: scan.Scanner, holder: Size) {
  proved require ahead(input).first() is some(c) and not ends_token(c) and c != '#'
  proved require not begins_title(ahead(input))
  proved require @is_sound() and @holders.size == @words.size
  claim @is_sound() and @holders.size == @words.size
  claim every added in @holders { added == holder or (old @holders).has(added) }
  claim if succeeds {
    every depth: Size {
      if depth > 0 {
        written_text(typed_tokens(@words))
              + chars_of(@waiting)
              + written_text(tokens(ahead(input), depth))
            == written_text(typed_tokens(old @words))
              + chars_of(old @waiting)
              + written_text(tokens(ahead(old input), depth))
          and bare_words(typed_tokens(@words)) + bare_words(tokens(ahead(input), depth))
            == bare_words(typed_tokens(old @words)) + bare_words(tokens(ahead(old input), depth))
      }
    }
  }

  follows_bracket = input.text[..input.offset()].ends_with("]")
  parts = part_at_dashes(read_word(edit input))

  // Marks that are parted off between two dashes touch no bracket.
  leans = if parts.size == 1 { leaning(follows_bracket, input.peek() == '[') } else { :neither }
  @add_all(parts, holder, leans)
}

fn Draft.add_all(edit self, take parts: List<Typed>, holder: Size, leans: Leaning) {
  proved require @is_sound() and @holders.size == @words.size
  claim @is_sound() and @holders.size == @words.size
  claim every added in @holders { added == holder or (old @holders).has(added) }
  claim written_text(typed_tokens(@words)) + chars_of(@waiting)
    == written_text(typed_tokens(old @words))
      + chars_of(old @waiting)
      + written_text(typed_tokens(old parts))
  claim bare_words(typed_tokens(@words))
    == bare_words(typed_tokens(old @words)) + bare_words(typed_tokens(old parts))

  for at, part in take parts {
    invariant @is_sound() and @holders.size == @words.size
    invariant every added in @holders { added == holder or (old @holders).has(added) }
    invariant written_text(typed_tokens(@words)) + chars_of(@waiting)
      == written_text(typed_tokens(old @words))
        + chars_of(old @waiting)
        + written_text(typed_tokens((old parts)[..at]))
    invariant bare_words(typed_tokens(@words))
      == bare_words(typed_tokens(old @words)) + bare_words(typed_tokens((old parts)[..at]))

    @add(part, holder, leans)
  }
}

fn Draft.add(edit self, take word: Typed, holder: Size, leans: Leaning) {
  proved require @is_sound() and @holders.size == @words.size
  claim @is_sound() and @holders.size == @words.size
  claim @holders == old @holders or @holders == old @holders + [holder]
  claim written_text(typed_tokens(@words)) + chars_of(@waiting)
    == written_text(typed_tokens(old @words))
      + chars_of(old @waiting)
      + written_text([token_of(old word)])
  claim bare_words(typed_tokens(@words))
    == bare_words(typed_tokens(old @words)) + bare(token_of(old word))

  // A written word stays whole, so no accent is parted from its letter.
  claim if old word.origin == :written and is_word(old word.spelling) {
    @words == old @words + [Typed { origin: :written, spelling: old @waiting + old word.spelling }]
  }

  if word.origin == :written {
    if word.spelling.char_list().all(c => is_mark(c)) { return @add_marks(word.spelling, leans) }

    word.spelling = replace(edit @waiting, "") + word.spelling
    @last_written = @words.size
  }

  @words.push(word)
  @holders.push(holder)
}

fn Draft.add_marks(edit self, marks: Str, leans: Leaning) {
  proved require @is_sound() and without_marks(chars_of(marks)).size == 0
  claim @is_sound() and @words.size == old @words.size and @holders == old @holders
  claim written_text(typed_tokens(@words)) + chars_of(@waiting)
    == written_text(typed_tokens(old @words)) + chars_of(old @waiting) + chars_of(marks)
  claim bare_words(typed_tokens(@words)) == bare_words(typed_tokens(old @words))

  if @last_written is some(last) and @waiting.is_empty() {
    (closing, opening) = part_marks(marks, leans)
    attach(edit @words, last, closing)
    @waiting = opening
  } else {
    @waiting += marks
  }
}

// Adds marks to the end of the last written word.
fn attach(edit typed: List<Typed>, last: Size, marks: Str) {
  proved require is_last_written(typed, last) and without_marks(chars_of(marks)).size == 0
  claim typed.size == old typed.size and is_last_written(typed, last)
  claim if are_words(old typed) { are_words(typed) }
  claim written_text(typed_tokens(typed)) == written_text(typed_tokens(old typed)) + chars_of(marks)
  claim bare_words(typed_tokens(typed)) == bare_words(typed_tokens(old typed))

  spec before = typed_tokens(typed)
  typed[last].spelling += marks
  spec after = typed_tokens(typed)
  prove after[..last] == before[..last] and after[last + 1..] == before[last + 1..]
  proof text_ends_at(before, last)
  proof text_ends_at(after, last)
}
