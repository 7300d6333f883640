// Ways of typing a breathing that Unicode's normal forms don't count as the same. The results here
// are for comparing, and not for printing.
import unicode

const smooth = '\u{313}'
const rough = '\u{314}'
const iota_subscript = '\u{345}'

// A capital's breathing and accent are often typed before it as signs of their own, as in ᾿Ιησοῦς.
// This moves them onto the word's first letter, and decomposes the word.
pub fn attach_leading(word: Str) -> Text {
  decomposed = unicode.nfd(word)
  (opening, rest) = unicode.split_prefix_where(decomposed, c => not is_greek_letter(c))
  (before, signs) = unicode.split_suffix_where(opening, c => combining_form(c) is not none)
  first = rest.chars.first() else return decomposed
  later = rest[first.utf8_size()..]

  // Before any other word, the sign marks a quotation or a dropped vowel.
  if not lacks_breathing(first, later) { return decomposed }

  var attached = "{before}{first}"
  for accent in signs.char_list().filter_map(c => combining_form(c)) { attached.push_char(accent) }
  attached + later
}

// A word that begins with a vowel or ρ has a breathing there, or on the second vowel of a
// diphthong. One further on, as in Ἔῤῥωσθε, is another.
fn lacks_breathing(first: Char, later: Str) -> Bool {
  if not is_vowel(first) and unicode.lower_char(first) != 'ρ' { return false }

  (start, _) = unicode.split_prefix_where(
    later,
    c => not unicode.is_letter(c) or (is_vowel(first) and unicode.lower_char(c) is 'ι' | 'υ'),
  )
  not start.chars.any(c => c == smooth or c == rough)
}

// A smooth breathing that ends a word with a consonant is the apostrophe of an elision, as in δἰ.
// This drops it from a word that's decomposed and has no punctuation.
pub fn drop_elision(word: Str) -> Text {
  if not word.chars.any(c => is_greek_letter(c) and not is_vowel(c)) { return word }

  // Decomposing puts an iota subscript last, even if the breathing was typed after it.
  (unsubscripted, subscript) = unicode.split_suffix_where(word, c => c == iota_subscript)
  "{unicode.split_suffix_where(unsubscripted, c => c == smooth).0}{subscript}"
}

fn is_greek_letter(c: Char) -> Bool { unicode.script(c) == :greek and unicode.is_letter(c) }

fn is_vowel(c: Char) -> Bool {
  unicode.lower_char(c) is 'α' | 'ε' | 'η' | 'ι' | 'ο' | 'υ' | 'ω'
}

// The signs are as they are once they're decomposed, when a breathing's accent is a combining one.
fn combining_form(sign: Char) -> Char? {
  match sign {
    '\u{1fbd}' | '\u{1fbf}' => smooth
    '\u{1ffe}' => rough
    '\u{b4}' | '\u{384}' => '\u{301}'
    '`' => '\u{300}'
    '\u{1fc0}' => '\u{342}'
    '\u{300}' | '\u{301}' | '\u{342}' => sign
    else => none
  }
}
