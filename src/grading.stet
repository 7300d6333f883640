// Compares a student's links with the teacher's, for one sentence.
import ./analysis { Analysis }
import ./mistakes { ExtraWord, Miss }
import ./pairing { agreeing_links, has_other_role, has_same_link, judge_word }
import ./pairs { Pairs }

// The links are the teacher's, and one for each word that only the student supplies.
pub data Score { agreed: Int = 0, links: Int = 0, other_roles: Int = 0 }

pub fn Score.add(edit self, other: Score) {
  @agreed += other.agreed
  @links += other.links
  @other_roles += other.other_roles
}

pub fn Score.is_perfect(self) -> Bool { @agreed == @links and @other_roles == 0 }

pub fn Score.text(self) -> Text {
  verb = if @links == 1 { "agrees" } else { "agree" }
  roles = if @other_roles == 0 {
    ""
  } else {
    ", {@other_roles.with_commas()} of them with another role"
  }

  "{@agreed.with_commas()} of {@links.with_noun("link", "links")} {verb}{roles}"
}

spec fn is_wrong(teacher: Analysis, student: Analysis, pairs: Pairs, word: Int) -> Bool {
  not has_same_link(teacher, student, pairs, word) or has_other_role(teacher, student, pairs, word)
}

spec fn is_past_eight(found: Analysis) -> Bool {
  found.words.count(word => word.origin == :supplied) > 8
}

// The table that `compare` prints and the report on a class are both made from this.
pub data Grade {
  score: Score,
  misses: Map<Size, Miss>,  // for each of the teacher's words that's wrong, in order
  extra_words: List<ExtraWord>,
  may_be_low: Bool,  // another pairing of the supplied words might have found fewer mistakes
}

pub spec fn Grade.mistake_count(self) -> Int { @misses.size + @extra_words.size }

// Fails with pairing.OtherText.
pub fn grade(teacher: Analysis, student: Analysis) -> Grade {
  claim succeeds == pairing.pair(teacher, student) succeeds
  claim if succeeds {
    pairs = pairing.pair(teacher, student)
    result.score.agreed == agreeing_links(teacher, student, pairs)
      and result.score.links
        == teacher.words.size + pairs.to_teacher.count(paired => paired is none)
      and result.score.other_roles == range_list(0, teacher.words.size)
        .count(word => has_other_role(teacher, student, pairs, word))
  }

  // The mistakes are just the words that are wrong, and those that only the student supplies.
  claim if succeeds {
    pairs = pairing.pair(teacher, student)
    are_misses(teacher, student, pairs, result.misses)
      and result.extra_words.size == pairs.to_teacher.count(paired => paired is none)
      and every at, word in student.words {
        if pairs.to_teacher[at] is none {
          any extra in result.extra_words { extra.shown == word.shown() }
        }
      }
  }

  // There's one for each point that the score loses, so there are none just when it's perfect.
  claim if succeeds {
    result.mistake_count() == result.score.links - result.score.agreed + result.score.other_roles
      and result.score.is_perfect() == (result.mistake_count() == 0)
  }

  // Past eight supplied words, no mistake is shown without the warning. No other answer has it.
  claim if succeeds {
    result.may_be_low
      == (result.mistake_count() > 0 and (is_past_eight(teacher) or is_past_eight(student)))
  }

  paired = pairing.pair(teacher, student)
  var (score, misses) = judge_words(teacher, student, paired)
  extra_words = find_extra_words(teacher, student, paired)
  score.links += extra_words.size
  may_be_low = not score.is_perfect() and not pairing.is_searched_in_full(teacher, student)
  Grade { score, misses, extra_words, may_be_low }
}

// However either of them spells a supplied word, the same number of links agree.
pub proof fn spelling_earns_nothing(
  teacher: Analysis,
  student: Analysis,
  her_copy: Analysis,
  their_copy: Analysis,
) {
  require pairing.is_respelled(teacher, her_copy) and pairing.is_respelled(student, their_copy)
  claim if grade(teacher, student) returns graded and grade(her_copy, their_copy) returns regraded {
    graded.score.agreed == regraded.score.agreed
  }

  pairing.respelling_keeps_agreement(teacher, student, her_copy, their_copy)
}

spec fn are_misses(
  teacher: Analysis,
  student: Analysis,
  pairs: Pairs,
  misses: Map<Size, Miss>,
) -> Bool {
  every word in 0..teacher.words.size {
    misses.has(word) == is_wrong(teacher, student, pairs, word)
  }
}

// Scores the teacher's words, and keeps what the student has for each that's wrong.
fn judge_words(teacher: Analysis, student: Analysis, pairs: Pairs) -> (Score, Map<Size, Miss>) {
  proved require pairs.to_student.size == teacher.words.size
    and pairs.to_teacher.size == student.words.size
  claim result.0.agreed == agreeing_links(teacher, student, pairs)
  claim result.0.links == teacher.words.size
  claim result.0.other_roles == range_list(0, teacher.words.size)
    .count(word => has_other_role(teacher, student, pairs, word))
  claim are_misses(teacher, student, pairs, result.1)
  claim result.1.size == result.0.links - result.0.agreed + result.0.other_roles

  var score = Score { links: teacher.words.size }, misses = Map<Size, Miss>()
  for word in 0..teacher.words.size {
    invariant score.links == teacher.words.size
      and misses.size == word - score.agreed + score.other_roles
    invariant score.agreed
      == range_list(0, word).count(done => has_same_link(teacher, student, pairs, done))
    invariant score.other_roles
      == range_list(0, word).count(done => has_other_role(teacher, student, pairs, done))
    invariant every done in 0..teacher.words.size {
      misses.has(done) == (done < word and is_wrong(teacher, student, pairs, done))
    }

    verdict = judge_word(teacher, student, pairs, word)
    if verdict.has_right_link() { score.agreed += 1 }
    if verdict == :other_role { score.other_roles += 1 }
    if verdict != :right { misses[word] = mistakes.miss(teacher, student, pairs, word) }
  }

  (score, misses)
}

fn find_extra_words(teacher: Analysis, student: Analysis, pairs: Pairs) -> List<ExtraWord> {
  proved require pairs.to_teacher.size == student.words.size
  claim result.size == pairs.to_teacher.count(paired => paired is none)
  claim every at, word in student.words {
    if pairs.to_teacher[at] is none {
      any extra in result { extra.shown == word.shown() }
    }
  }

  var extra_words = List<ExtraWord>()
  for word, paired in pairs.to_teacher {
    if paired is none {
      extra_words.push(mistakes.extra_word(teacher, student, pairs, word))
    }
  }

  extra_words
}
