// Marks that stand alone aren't a word. This decides which of a run of them go back to the word
// before, and which go on to the next.
import unicode
import ./typed_words { chars_of }

// Which neighbor something is typed against, if it touches just one of them.
pub type Leaning = back | forward | neither

pub table leaning(follows_bracket: Bool, precedes_bracket: Bool) -> Leaning {
  true  | false => :back
  false | true  => :forward
  _     | _     => :neither
}

// Parts a run of marks before the first one that opens something.
pub fn part_marks(marks: Str, leans: Leaning) -> (Text, Text) {
  claim chars_of(result.0) + chars_of(result.1) == chars_of(marks)
  claim if leans == :back { result.1.is_empty() }

  var closing = "", opening = ""
  for c in marks.char_list() {
    if opening.is_empty() and not opens(c, leans) {
      closing.push_char(c)
    } else {
      opening.push_char(c)
    }
  }

  (closing, opening)
}

// A mark such as " doesn't say whether it opens or closes, so where it's typed comes first.
fn opens(mark: Char, leans: Leaning) -> Bool {
  if leans != :neither { return leans == :forward }

  unicode.category(mark) is :open_punctuation | :initial_punctuation
}
