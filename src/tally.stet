// Tallies how a class did on one sentence. A student is known by their place in the class.
import ./compare { Outcome }

// The students who gave one wrong answer.
pub data Group { answer: Text, who: List<Size> }

pub data MissedWord { word: Size, missed: Size, groups: List<Group> }

pub data Tally {
  right: Size,  // how many have nothing wrong
  missed_words: List<MissedWord>,
  with_extra_words: List<Size>,
  missing: List<Size>,
  miscopied: List<Size>,
  not_analyzed: List<Size>,
}

pub fn of(outcomes: [Outcome], word_count: Size) -> Tally {
  Tally {
    right: outcomes.count(outcome => outcome is :graded(grade, _) and grade.score.is_perfect()),
    missed_words: find_missed_words(outcomes, word_count),
    with_extra_words: who(
      outcomes,
      outcome => outcome is :graded(grade, _) and grade.has_extra_words,
    ),
    missing: who(outcomes, outcome => outcome is :missing),
    miscopied: who(outcomes, outcome => outcome is :miscopied(_)),
    not_analyzed: who(outcomes, outcome => outcome is :not_analyzed),
  }
}

fn who(outcomes: [Outcome], is_named: fn(Outcome) -> Bool) -> List<Size> {
  var students = List<Size>()
  for student, outcome in outcomes {
    if is_named(outcome) { students.push(student) }
  }

  students
}

// The most missed word comes first, and ties keep the sentence's order.
fn find_missed_words(outcomes: [Outcome], word_count: Size) -> List<MissedWord> {
  var missed_words = List<MissedWord>()
  for word in 0..word_count {
    answers = outcomes.map(outcome => wrong_answer(outcome, word))
    missed = answers.count(answer => answer is not none)
    if missed > 0 {
      missed_words.push(MissedWord { word, missed, groups: group(answers) })
    }
  }

  missed_words.sort_by(one => -one.missed)
  missed_words
}

fn wrong_answer(outcome: Outcome, word: Size) -> Text? {
  if outcome is :graded(grade, _) { grade.misses.get(word) } else { none }
}

// The commonest answer comes first, and a tie goes to the one with the earliest student.
fn group(answers: [Text?]) -> List<Group> {
  var givers = Map<Text, List<Size>>()
  for student, given in answers {
    if given is some(answer) { givers.get_or_insert(answer, []).push(student) }
  }

  givers.map((answer, students) => Group { answer, who: students }).sorted_by(one => -one.who.size)
}
