// A capital's breathing and accent are often typed before it as signs of their own, as in ᾿Ιησοῦς.
// Unicode's normal forms don't count that as the same as Ἰησοῦς.
import unicode

const smooth = '\u{313}'
const rough = '\u{314}'

// Moves such signs onto the word's first letter. The result is for comparing, and not for printing.
pub fn attach_leading(word: Str) -> Text {
  decomposed = unicode.nfd(word)
  (opening, rest) = unicode.split_prefix_where(
    decomposed,
    c => unicode.script(c) != :greek or not unicode.is_letter(c),
  )
  (before, signs) = unicode.split_suffix_where(opening, c => combining_form(c) is not none)
  letters = rest.char_list()
  [first, ..] = letters else return decomposed

  // Before any other word, the sign marks a quotation or a dropped vowel.
  needs_breathing = unicode.lower_char(first) is 'α' | 'ε' | 'η' | 'ι' | 'ο' | 'υ' | 'ω' | 'ρ'
  if not needs_breathing or letters.has(smooth) or letters.has(rough) { return decomposed }

  var attached = "{before}{first}"
  for accent in signs.char_list().filter_map(c => combining_form(c)) { attached.push_char(accent) }
  attached + rest[first.utf8_size()..]
}

// The signs are as they are once they're decomposed, when a breathing's accent is a combining one.
fn combining_form(sign: Char) -> Char? {
  match sign {
    '\u{1fbd}' | '\u{1fbf}' => smooth
    '\u{1ffe}' => rough
    '\u{b4}' | '\u{384}' => '\u{301}'
    '`' => '\u{300}'
    '\u{1fc0}' => '\u{342}'
    '\u{300}' | '\u{301}' | '\u{342}' => sign
    else => none
  }
}
