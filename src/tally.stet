// Tallies how a class did on one sentence. A student is known by their place in the class.
import ./compare { Outcome }

pub data Tally {
  right: Size,  // how many have nothing wrong
  with_extra_words: List<Size>,
  missing: List<Size>,
  miscopied: List<Size>,
  not_analyzed: List<Size>,
}

pub fn of(outcomes: [Outcome]) -> Tally {
  Tally {
    right: outcomes.count(outcome => outcome is :graded(grade, _) and grade.score.is_perfect()),
    with_extra_words: who(
      outcomes,
      outcome => outcome is :graded(grade, _) and grade.has_extra_words,
    ),
    missing: who(outcomes, outcome => outcome is :missing),
    miscopied: who(outcomes, outcome => outcome is :miscopied(_)),
    not_analyzed: who(outcomes, outcome => outcome is :not_analyzed),
  }
}

fn who(outcomes: [Outcome], is_named: fn(Outcome) -> Bool) -> List<Size> {
  var students = List<Size>()
  for student, outcome in outcomes {
    if is_named(outcome) { students.push(student) }
  }

  students
}
