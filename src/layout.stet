// Reads what stands around the words: titles, comments and spaces.
part of notation

// Reads up to the next sentence or the end of the file, and returns that sentence's title.
fn read_heading(edit input: scan.Scanner, is_first: Bool) -> Text? {
  claim if succeeds { tokens(ahead(input), 0) == tokens(ahead(old input), 0) }
  claim if ahead(old input).first() == '[' { ahead(input) == ahead(old input) }

  last_end = input.offset()
  skip_gap(edit input)
  if not is_at_title(input) { return none }

  // Otherwise a reference that follows its sentence would head the next one.
  if not is_first and not input.text_since(last_end).chars.any(c => is_line_end(c)) {
    fail input.error("a title needs a line of its own")
  }

  title = read_title(edit input)
  skip_gap(edit input)
  if input.is_at_end() or is_at_title(input) {
    fail input.error("expected a sentence after the title")
  }

  title
}

// A = with U+0338 on it is a decomposed ≠, which is a mark like any other.
fn is_at_title(input: scan.Scanner) -> Bool {
  claim result == begins_title(ahead(input))

  var lookahead = input
  lookahead.next() == '=' and lookahead.peek() != '\u{338}'
}

fn read_title(edit input: scan.Scanner) -> Text {
  proved require begins_title(ahead(input))
  claim if succeeds { ahead(input) == after_line(ahead(old input)[1..]) }

  _ = input.next()
  var typed = ""
  while input.peek() is some(c) and not is_line_end(c) {
    invariant after_line(ahead(input)) == after_line(ahead(old input)[1..])

    if is_control(c) { fail input.error("this is a control character") }
    if c == '[' {
      fail input.error("a title needs a line of its own, with no [")
    }

    _ = input.next()

    // A # before a digit is part of the title, as in `Exercise #3`.
    if c == '#' and not (input.peek() is some(next) and next.is_digit()) {
      skip_comment(edit input)
    } else {
      typed.push_char(if c == '\\' { read_escaped(edit input) } else { c })
    }
  }

  title = unicode.words(typed)
  if title.is_empty() { fail input.error("expected a title after =") }

  title.join(" ")
}

// Skips what may stand between sentences. Files that were joined may each begin with a byte order
// mark.
fn skip_gap(edit input: scan.Scanner) {
  claim tokens(ahead(input), 0) == tokens(ahead(old input), 0)
  claim if ahead(input).first() is some(c) { not c.is_space() and c != '#' }
  claim if ahead(old input).first() == '[' { ahead(input) == ahead(old input) }

  loop {
    invariant tokens(ahead(input), 0) == tokens(ahead(old input), 0)
    invariant if ahead(old input).first() == '[' { ahead(input) == ahead(old input) }

    skip_blanks(edit input)
    if input.peek() != '\u{feff}' { return }

    _ = input.next()
  }
}

// Skips spaces and comments.
fn skip_blanks(edit input: scan.Scanner) {
  claim every depth: Size {
    tokens(ahead(input), depth) == tokens(ahead(old input), depth)
  }

  claim if ahead(input).first() is some(c) { not c.is_space() and c != '#' }
  claim if ahead(old input).first() == '[' { ahead(input) == ahead(old input) }

  while input.peek() is some(c) and (c.is_space() or c == '#') {
    invariant every depth: Size {
      tokens(ahead(input), depth) == tokens(ahead(old input), depth)
    }

    invariant if ahead(old input).first() == '[' { ahead(input) == ahead(old input) }

    _ = input.next()
    if c == '#' { skip_comment(edit input) }
  }
}

fn skip_comment(edit input: scan.Scanner) {
  claim ahead(input) == after_line(ahead(old input))

  while input.peek() is some(c) and not is_line_end(c) {
    invariant after_line(ahead(input)) == after_line(ahead(old input))

    _ = input.next()
  }
}
