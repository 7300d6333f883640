// Reads one word, or one run of marks outside a sentence, with its escapes.
part of notation

const outside_any_sentence = "this stands outside any sentence's brackets"

const comment_needs_space =
  "a # needs a space before it to begin a comment. For a written one, type \\#"

fn read_word(edit input: scan.Scanner) -> Typed {
  proved require ahead(input).first() is some(c) and not ends_token(c) and c != '#'
  proved require not begins_title(ahead(input))
  claim if succeeds {
    every depth: Size {
      if depth > 0 {
        parted(result.origin, chars_of(result.spelling), 0, 0) + tokens(ahead(input), depth)
          == tokens(ahead(old input), depth)
      }
    }
  }

  origin: words.Origin = if input.eat("*") { :supplied } else { :written }
  spec word = ahead(input)
  var spelling = ""
  while input.peek() is some(c) and not ends_token(c) {
    invariant chars_of(spelling) + typed_words.spelling(ahead(input)) == typed_words.spelling(word)
    invariant after_word(ahead(input)) == after_word(word)

    // Otherwise an implied word, as in `(*ἐστίν)`, would pass for a written one.
    if c == '*' {
      fail input.error("a * has to begin its supplied word. For a written one, type \\*")
    }

    // Otherwise the words of a comment, as in `ἦν,# my note`, would pass for written ones.
    if c == '#' { fail input.error(comment_needs_space) }

    if is_control(c) { fail input.error("this is a control character") }
    _ = input.next()
    spelling.push_char(if c == '\\' { read_escaped(edit input) } else { c })
  }

  Typed { origin, spelling }
}

// Reads the run of marks that stands here, outside any sentence. It may be empty.
fn read_outer_marks(edit input: scan.Scanner) -> Text {
  claim if succeeds {
    are_marks(result)
      and one_by_one(chars_of(result)) + tokens(ahead(input), 0) == tokens(ahead(old input), 0)
  }

  start = input.offset()
  var marks = ""
  while input.peek() is some(c) and not ends_token(c) and c != '#' and not is_at_title(input) {
    invariant are_marks(marks)
    invariant one_by_one(chars_of(marks)) + tokens(ahead(input), 0) == tokens(ahead(old input), 0)

    spec unread = tokens(ahead(input), 0)
    _ = input.next()
    if c == '\u{feff}' { continue }

    mark = if c == '\\' { read_escaped(edit input) } else { c }
    if c == '*' or not is_mark(mark) { fail input.error_at(start, outside_any_sentence) }
    prove unread == one_by_one([mark]) + tokens(ahead(input), 0)
    prove one_by_one(chars_of(marks) + [mark]) == one_by_one(chars_of(marks)) + one_by_one([mark])
    marks.push_char(mark)
  }

  marks
}

// Reads the character after a backslash.
fn read_escaped(edit input: scan.Scanner) -> Char {
  claim if succeeds {
    [result] + ahead(input) == ahead(old input) and not is_line_end(result)
  }

  backslash = input.offset() - 1
  match input.next() {
    some(c) if c is '[' | ']' | '*' | '#' | '=' | '\\' => c
    else => fail input.error_at(backslash, "a \\ has to be followed by one of [ ] * # = \\")
  }
}

fn is_control(c: Char) -> Bool { unicode.category(c) == :control and not c.is_space() }

fn ends_token(c: Char) -> Bool { c.is_space() or c is '[' | ']' }
