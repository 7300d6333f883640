// Reads a file of bracketed sentences. Nothing here recurses, so brackets may nest to any depth.
import scan
import unicode
import ./labels { Label, is_name }
import ./words { Typed, Word, is_punctuation }

// One pair of brackets. It has a label, a tag or both.
pub data Bracket {
  label: Label?,
  tag: Text?,
  outer: Size?,  // the bracket that it stands directly in
  offset: Size,  // where it opens in the file, in bytes
}

pub data Sentence {
  title: Text?,
  words: List<Word>,
  holders: List<Size>,      // the innermost bracket around each word
  brackets: List<Bracket>,  // in the order that they open, so the first holds the whole sentence
}

// Fails with a scan.ParseError at the first mistake.
pub fn parse(text: Str) -> List<Sentence> {
  var input = scan.new(text), sentences = List<Sentence>()
  _ = input.eat("\u{feff}")
  loop {
    skip_blanks(edit input)
    if input.is_at_end() { return sentences }

    title = if input.eat("=") { some(read_title(edit input)) } else { none }
    skip_blanks(edit input)
    match input.peek() {
      some('[') => sentences.push(read_sentence(edit input, title))
      some(']') => fail input.error("this ] has no [ to close")
      some('=') | none => fail input.error("expected a sentence after the title")
      else => fail input.error("this stands outside any sentence's brackets")
    }
  }
}

// Skips spaces and comments.
fn skip_blanks(edit input: scan.Scanner) {
  loop {
    _ = input.eat_chars_while(c => c.is_space())
    if not input.eat("#") { return }
    _ = input.eat_chars_while(c => not is_line_end(c))
  }
}

fn is_line_end(c: Char) -> Bool { c is '\n' | '\r' }

fn is_control(c: Char) -> Bool { unicode.category(c) == :control and not c.is_space() }

fn ends_token(c: Char) -> Bool { c.is_space() or c is '[' | ']' }

fn read_title(edit input: scan.Scanner) -> Text {
  title = unicode.words(input.eat_chars_while(c => not is_line_end(c) and not is_control(c)))
  if input.peek() is some(c) and is_control(c) { fail input.error("this is a control character") }
  if title.is_empty() { fail input.error("expected a title after =") }
  if title.any(part => part.has('[')) {
    fail input.error("a title needs a line of its own, with no [")
  }

  title.join(" ")
}

fn read_sentence(edit input: scan.Scanner, title: Text?) -> Sentence {
  var brackets: List<Bracket> = [read_opening(edit input, none)], draft = Draft {}
  var innermost: Size? = 0
  while innermost is some(open) {
    skip_blanks(edit input)
    match input.peek() {
      some('=') | none => fail input.error_at(brackets[open].offset, "this [ is never closed")
      some('[') => {
        innermost = brackets.size
        brackets.push(read_opening(edit input, open))
      }
      some(']') => {
        _ = input.eat("]")
        innermost = brackets[open].outer
      }
      else => draft.add(read_word(edit input), open)
    }
  }

  last = draft.last_written
    else fail input.error_at(brackets[0].offset, "this sentence has no written word")
  draft.words[last].spelling += draft.waiting
  Sentence { title, words: words.number(draft.words), holders: draft.holders, brackets }
}

// Reads `[KIND:role@tag`, or `[@tag`.
fn read_opening(edit input: scan.Scanner, outer: Size?) -> Bracket {
  offset = input.offset()
  _ = input.eat("[")
  (named, tag) = input.eat_chars_while(c => not ends_token(c)).cut('@')
  (kind, role) = named.cut(':')
  is_tag_alone = named.is_empty() and tag is not none
  has_good_label = is_name(kind) and (role is none or role is some(name) and is_name(name))
  if not (is_tag_alone or has_good_label) or (tag is some(name) and not is_name(name)) {
    fail input.error_at(
      offset,
      "expected a label with no Greek letters, as in [NP, [NP:subject, [NP@a or [@a",
    )
  }

  label = if is_tag_alone { none } else { some(Label { kind, role }) }
  Bracket { label, tag, outer, offset }
}

fn read_word(edit input: scan.Scanner) -> Typed {
  origin: words.Origin = if input.eat("*") { :supplied } else { :written }
  var spelling = ""
  loop {
    spelling += input.eat_chars_while(c => not (ends_token(c) or is_control(c) or c is '\\' | '*'))
    match input.peek() {
      // Otherwise an implied word, as in `(*ἐστίν)`, would pass for a written one.
      some('*') =>
        fail input.error("a * has to begin its supplied word. For a written one, type \\*")
      some('\\') => spelling.push_char(read_escape(edit input))
      some(c) if is_control(c) => fail input.error("this is a control character")
      else => return Typed { origin, spelling }
    }
  }
}

fn read_escape(edit input: scan.Scanner) -> Char {
  offset = input.offset()
  _ = input.eat("\\")
  match input.next() {
    some(c) if c is '[' | ']' | '*' | '#' | '=' | '\\' => c
    else => fail input.error_at(offset, "a \\ has to be followed by one of [ ] * # = \\")
  }
}

// The words of a sentence so far. Punctuation that stands alone isn't a word, so it joins the
// written word before it, or waits for the next one if it opens something.
type Draft {
  words: List<Typed> = [],
  holders: List<Size> = [],
  last_written: Size? = none,
  waiting: Text = "",
}

fn Draft.add(edit self, take word: Typed, holder: Size) {
  if word.origin == :written {
    if word.spelling.char_list().all(c => is_punctuation(c)) {
      return @add_punctuation(word.spelling)
    }

    word.spelling = replace(edit @waiting, "") + word.spelling
    @last_written = @words.size
  }

  @words.push(word)
  @holders.push(holder)
}

fn Draft.add_punctuation(edit self, marks: Str) {
  opens =
    marks.char_list().any(c => unicode.category(c) is :open_punctuation | :initial_punctuation)
  if @last_written is some(last) and not opens and @waiting.is_empty() {
    @words[last].spelling += marks
  } else {
    @waiting += marks
  }
}
