// Collects each sentence's words as the reader finds them. A mark that stands alone isn't a word,
// so it joins the written word before it, or waits for the next one, even in the next sentence.
import ./dashes { part_at_dashes }
import ./lone_marks { Leaning, part_marks }
import ./typed_words {
  Token, accounts_for, are_whole, bare_words, chars_of, is_word, one_by_one, parted, takes_marks,
  takes_word, text_ends_at, token_of, typed_tokens, without_marks, written_text,
}
import ./words { Typed, is_mark }

pub type Draft {
  pub readonly words: List<Typed> = [],   // of the sentence that's being read
  pub readonly holders: List<Size> = [],  // the innermost bracket around each of those
  pub readonly last_written: Size? = none,
  pub readonly waiting: Text = "",  // the marks that belong to the next written word

  // For the proofs: all that it's been given, as typed, and the words of the earlier sentences.
  pub readonly given: ProofOnly<List<Token>> = proof_only([]),
  pub readonly ended: ProofOnly<List<Token>> = proof_only([]),
}
  claim accounts_for(@ended + typed_tokens(@words), chars_of(@waiting), @given)
  claim @holders.size == @words.size and are_words(@words) and are_marks(@waiting)
  claim if @last_written is some(last) { is_last_written(@words, last) }

pub spec fn are_marks(text: Str) -> Bool { without_marks(chars_of(text)).size == 0 }

pub spec fn are_words(typed: [Typed]) -> Bool {
  every word in typed { word.origin == :supplied or is_word(word.spelling) }
}

spec fn is_last_written(typed: [Typed], last: Int) -> Bool {
  0 <= last < typed.size
    and typed[last].origin == :written
    and every later in last + 1..typed.size { typed[later].origin == :supplied }
}

pub fn Draft.new() -> Draft { Draft {} }

// Takes the marks that stand before a sentence's first bracket.
pub fn Draft.begin_sentence(edit self, marks: Str) {
  proved require are_marks(marks)
  claim @given == old @given + one_by_one(chars_of(marks))

  @waiting += marks
  @given = proof_only(@given + one_by_one(chars_of(marks)))
}

// Takes whatever was typed between two spaces or brackets.
pub fn Draft.add(edit self, take typed: Typed, holder: Size, leans: Leaning) {
  claim @given == old @given + parted(old typed.origin, chars_of(old typed.spelling), 0, 0)
  claim @ended == old @ended
  claim every added in @holders { added == holder or (old @holders).has(added) }

  parts = part_at_dashes(typed)
  spec tokens = typed_tokens(parts)

  // Marks that are parted off between two dashes touch no bracket.
  part_leans = if parts.size == 1 { leans } else { :neither }
  for at, part in take parts {
    invariant @given == old @given + tokens[..at]

    if part.origin == :written and part.spelling.char_list().all(c => is_mark(c)) {
      @add_marks(part.spelling, part_leans)
    } else {
      @add_word(part, holder)
    }
  }
}

fn Draft.add_word(edit self, take word: Typed, holder: Size) {
  proved require are_words([word])
  claim @given == old @given + [token_of(old word)] and @holders == old @holders + [holder]

  // A written word stays whole, so no accent is parted from its letter.
  claim if old word.origin == :written {
    @words == old @words + [Typed { origin: :written, spelling: old @waiting + old word.spelling }]
  }

  spec typed = token_of(word)
  spec done = @ended + typed_tokens(@words)
  if word.origin == :written {
    word.spelling = replace(edit @waiting, "") + word.spelling
    @last_written = @words.size
  }

  proof takes_word(done, chars_of(old @waiting), @given, typed)
  @given = proof_only(@given + [typed])
  @words.push(word)
  @holders.push(holder)
}

fn Draft.add_marks(edit self, marks: Str, leans: Leaning) {
  proved require are_marks(marks)
  claim @given == old @given + [Token { origin: :written, chars: chars_of(marks) }]

  spec typed = [Token { origin: :written, chars: chars_of(marks) }]
  spec before = typed_tokens(@words)
  if @last_written is some(last) and @waiting.is_empty() {
    (closing, opening) = part_marks(marks, leans)
    attach(edit @words, last, closing)
    @waiting = opening
  } else {
    @waiting += marks
  }

  proof takes_marks(
    @ended,
    before,
    typed_tokens(@words),
    chars_of(old @waiting),
    chars_of(@waiting),
    @given,
    typed,
  )
  @given = proof_only(@given + typed)
}

// Takes the marks that touch a sentence's last bracket, and returns its words and their holders.
// Any of those marks that open the next sentence are left waiting for it.
pub fn Draft.end_sentence(edit self, marks: Str, leans: Leaning) -> (List<Typed>, List<Size>) {
  proved require are_marks(marks) and @last_written is not none
  claim @given == old @given + one_by_one(chars_of(marks))
  claim @ended == old @ended + typed_tokens(result.0) and @words.is_empty()
  claim are_words(result.0) and result.0.size == old @words.size and result.1 == old @holders
  claim if leans == :back { @waiting.is_empty() }

  last = @last_written.take() else never
  (closing, opening) = part_marks(marks, leans)
  spec before = typed_tokens(@words)
  attach(edit @words, last, replace(edit @waiting, opening) + closing)
  spec after = typed_tokens(@words)
  spec typed = one_by_one(chars_of(marks))
  proof takes_marks(
    @ended,
    before,
    after,
    chars_of(old @waiting),
    chars_of(@waiting),
    @given,
    typed,
  )
  @given = proof_only(@given + typed)
  @ended = proof_only(@ended + after)
  (replace(edit @words, []), replace(edit @holders, []))
}

// Adds marks to the end of the last written word.
fn attach(edit typed: List<Typed>, last: Size, marks: Str) {
  proved require is_last_written(typed, last) and are_marks(marks) and are_words(typed)
  claim typed.size == old typed.size and is_last_written(typed, last) and are_words(typed)
  claim written_text(typed_tokens(typed)) == written_text(typed_tokens(old typed)) + chars_of(marks)
  claim bare_words(typed_tokens(typed)) == bare_words(typed_tokens(old typed))
  claim are_whole(typed_tokens(typed), typed_tokens(old typed))

  spec before = typed_tokens(typed)
  proof typed_words.whole_with_marks_after(before, last, chars_of(marks))
  typed[last].spelling += marks
  spec after = typed_tokens(typed)
  prove after[..last] == before[..last] and after[last + 1..] == before[last + 1..]
  proof text_ends_at(before, last)
  proof text_ends_at(after, last)
}
