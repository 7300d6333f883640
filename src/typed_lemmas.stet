// Facts about lists of tokens, which the reader's proofs use.
part of typed_words

// All is still accounted for when a word is typed. A written one takes on the marks that waited.
pub proof fn takes_word(done: [Token], waited: [Char], given: [Token], word: Token) {
  require accounts_for(done, waited, given) and without_marks(waited).size == 0
  require word.origin == :supplied or without_marks(word.chars).size > 0

  spec found = if word.origin == :written {
    Token { origin: :written, chars: waited + word.chars }
  } else {
    word
  }

  claim accounts_for(
    done + [found],
    if word.origin == :written { [] } else { waited },
    given + [word],
  )

  if word.origin == :written { whole_with_marks_before(word, waited) }
  prove bare(found) == bare(word)
}

// All is still accounted for when marks are typed, and the words or the waiting marks take them on.
pub proof fn takes_marks(
  ended: [Token],
  before: [Token],
  after: [Token],
  waited: [Char],
  waiting: [Char],
  given: [Token],
  marks: [Token],
) {
  require accounts_for(ended + before, waited, given)
  require bare_words(marks).size == 0 and written_words(marks).size == 0
  require written_text(after) + waiting == written_text(before) + waited + written_text(marks)
  require bare_words(after) == bare_words(before) and are_whole(after, before)
  claim accounts_for(ended + after, waiting, given + marks)

  whole_still(ended, before, after, given, marks)
}

proof fn whole_lists_join(
  found: [Token],
  typed: [Token],
  more_found: [Token],
  more_typed: [Token],
) {
  require are_whole(found, typed) and are_whole(more_found, more_typed)
  claim are_whole(found + more_found, typed + more_typed)
}

proof fn whole_with_marks_before(word: Token, marks: [Char]) {
  require word.origin == :written and without_marks(word.chars).size > 0
  claim are_whole([Token { origin: :written, chars: marks + word.chars }], [word])
}

pub proof fn whole_with_marks_after(typed: [Token], last: Int, marks: [Char]) {
  require 0 <= last < typed.size and without_marks(marks).size == 0

  spec longer = Token { origin: typed[last].origin, chars: typed[last].chars + marks }
  claim are_whole(typed[..last] + [longer] + typed[last + 1..], typed)

  whole_lists_join(typed[..last], typed[..last], [longer], [typed[last]])
  whole_lists_join(
    typed[..last] + [longer],
    typed[..last] + [typed[last]],
    typed[last + 1..],
    typed[last + 1..],
  )
}

proof fn stands_further_in(piece: [Char], word: [Char], longer: [Char]) {
  require stands_in(piece, word) and stands_in(word, longer)
  claim stands_in(piece, longer)

  prove every inner in 0..=word.size - piece.size {
    every outer in 0..=longer.size - word.size {
      if word[inner..inner + piece.size] == piece and longer[outer..outer + word.size] == word {
        longer[outer + inner..outer + inner + piece.size] == piece and stands_in(piece, longer)
      }
    }
  }
}

// Words stay whole when the later ones take on marks, and only marks are typed.
proof fn whole_still(
  earlier: [Token],
  before: [Token],
  after: [Token],
  typed: [Token],
  marks: [Token],
) {
  require are_whole(earlier + before, typed) and are_whole(after, before)
  require written_words(marks).size == 0
  claim are_whole(earlier + after, typed + marks)

  spec middle = written_words(earlier + before)
  spec found = written_words(earlier + after)
  prove every at, word in written_words(typed) { stands_in(word.chars, found[at].chars) } by {
    stands_further_in(word.chars, middle[at].chars, found[at].chars)
  }
}

pub proof fn text_ends_at(typed: [Token], last: Int) {
  require 0 <= last < typed.size and typed[last].origin == :written
  require every later in last + 1..typed.size { typed[later].origin == :supplied }
  claim written_text(typed) == written_text(typed[..last]) + typed[last].chars

  if last + 1 < typed.size { text_ends_at(typed[..typed.size - 1], last) }
}

pub proof fn is_whole_without_dashes(origin: Origin, word: [Char], at: Int) {
  require 0 <= at <= word.size and every c in word { c is not '—' | '–' }
  decreases word.size - at
  claim parted(origin, word, 0, at) == [Token { origin, chars: word }]

  if at < word.size { is_whole_without_dashes(origin, word, at + 1) }
}
