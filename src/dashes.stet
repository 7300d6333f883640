// A dash between two words parts them, though no space is typed.
import ./typed_words { chars_of, parted, typed_tokens }
import ./words { Typed, is_letter }

// Parts a word after each run of dashes that has letters on both sides, as a space there would.
pub fn part_at_dashes(take word: Typed) -> List<Typed> {
  claim typed_tokens(result) == parted(old word.origin, chars_of(old word.spelling), 0, 0)

  if not word.spelling.chars.any(c => is_dash(c)) {
    proof typed_words.is_whole_without_dashes(word.origin, chars_of(word.spelling), 0)
    return [word]
  }

  chars = word.spelling.char_list()
  first = chars.find_where(c => is_letter(c)) else chars.size
  last = chars.find_last_where(c => is_letter(c)) else 0
  var parts = List<Typed>(), part = Typed { origin: word.origin, spelling: "" }
  spec var start = 0
  for at, c in chars {
    invariant 0 <= start <= at and chars_of(part.spelling) == chars[start..at]
    invariant typed_tokens(parts) + parted(part.origin, chars, start, at)
      == parted(word.origin, chars, 0, 0)

    if first < at <= last and is_dash(chars[at - 1]) and not is_dash(c) {
      parts.push(replace(edit part, Typed { origin: :written, spelling: "" }))
      spec start = at
    }

    part.spelling.push_char(c)
  }

  parts.push(part)
  parts
}

fn is_dash(c: Char) -> Bool { c is '—' | '–' }
