// Editors and word processors end lines in several ways. Each file's are made plain as it's read,
// so that comments, titles, rules and line numbers all agree on where a line ends.
import scan

spec fn unspaced(text: Str) -> [Char] { text.chars.remaining().filter(c => not c.is_space()) }

// Ends every line with LF.
pub fn unify(text: Str) -> Text {
  claim unspaced(result) == unspaced(text)

  var input = scan.new(text), unified = ""
  while input.next() is some(c) {
    invariant unspaced(unified) + unspaced(input.rest) == unspaced(text)

    ends_line = is_line_end(c)
    if ends_line and c == '\r' and input.peek() == '\n' { continue }
    unified.push_char(if ends_line { '\n' } else { c })
  }

  unified
}

// The range is LF, the vertical tab, the form feed and CR.
pub fn is_line_end(c: Char) -> Bool { c is '\n'..='\r' | '\u{85}' | '\u{2028}' | '\u{2029}' }

expect unify("α\r\nβ\r\r\nγ\u{2028} δ\n") == "α\nβ\n\nγ\n δ\n"
