// Tallies how a class did on one sentence. A student is known by their place in the class.
import ./compare { Outcome }

// The students who gave one wrong answer.
pub data Group { answer: Text, who: List<Size> }

pub data MissedWord { word: Size, missed: Size, groups: List<Group> }

pub data Tally {
  right: Size,  // how many have nothing wrong
  missed_words: List<MissedWord>,
  with_extra_words: List<Size>,
  missing: List<Size>,
  miscopied: List<Size>,
  not_analyzed: List<Size>,
}

// `who` has just the students who pass the test, once each and in order.
spec fn names_just(who: [Size], outcomes: [Outcome], is_named: fn(Outcome) -> Bool) -> Bool {
  is_rising(who)
    and (every student in who { student < outcomes.size })
    and every student, outcome in outcomes { who.has(student) == is_named(outcome) }
}

spec fn is_rising(who: [Size]) -> Bool {
  every later, student in who {
    every earlier in 0..later { who[earlier] < student }
  }
}

// Each student who's named for the word missed it, and gave that answer.
spec fn is_fair(one: MissedWord, outcomes: [Outcome]) -> Bool {
  every group in one.groups {
    every student in group.who {
      student < outcomes.size
        and outcomes[student] is :graded(grade)
        and grade.misses.get(one.word) is some(miss)
        and miss.answer == group.answer
    }
  }
}

// `missed` is how many are named. Nobody is in a group twice, and no two groups have one answer.
spec fn is_counted(one: MissedWord) -> Bool {
  one.missed == one.groups.sum(group => group.who.size) and are_apart(one.groups)
}

spec fn are_apart(groups: [Group]) -> Bool {
  every at, group in groups {
    group.who.size > 0
      and is_rising(group.who)
      and every other in 0..groups.size { other == at or groups[other].answer != group.answer }
  }
}

spec fn is_named_in(groups: [Group], student: Int) -> Bool {
  any group in groups { group.who.has(student) }
}

// Each student who missed one of the words is named for it.
spec fn has_every_miss(missed_words: [MissedWord], outcomes: [Outcome], word_count: Int) -> Bool {
  every word in 0..word_count {
    every student, outcome in outcomes {
      if outcome is :graded(grade) and grade.misses.has(word) {
        any one in missed_words { one.word == word and is_named_in(one.groups, student) }
      }
    }
  }
}

// No word is listed twice, or after one that fewer students missed.
spec fn is_most_missed_first(missed_words: [MissedWord]) -> Bool {
  every later, one in missed_words {
    every earlier in 0..later {
      missed_words[earlier].word != one.word and missed_words[earlier].missed >= one.missed
    }
  }
}

pub fn of(outcomes: [Outcome], word_count: Size) -> Tally {
  claim has_every_miss(result.missed_words, outcomes, word_count)
  claim every one in result.missed_words { is_fair(one, outcomes) and is_counted(one) }
  claim is_most_missed_first(result.missed_words)
  claim names_just(
    result.with_extra_words,
    outcomes,
    outcome => outcome is :graded(grade) and not grade.extra_words.is_empty(),
  )
  claim names_just(result.missing, outcomes, outcome => outcome is :missing)
  claim names_just(result.miscopied, outcomes, outcome => outcome is :miscopied(_))
  claim names_just(result.not_analyzed, outcomes, outcome => outcome is :not_analyzed)

  Tally {
    right: outcomes.count(outcome => outcome is :graded(grade) and grade.score.is_perfect()),
    missed_words: find_missed_words(outcomes, word_count),
    with_extra_words: who(
      outcomes,
      outcome => outcome is :graded(grade) and not grade.extra_words.is_empty(),
    ),
    missing: who(outcomes, outcome => outcome is :missing),
    miscopied: who(outcomes, outcome => outcome is :miscopied(_)),
    not_analyzed: who(outcomes, outcome => outcome is :not_analyzed),
  }
}

fn who(outcomes: [Outcome], is_named: fn(Outcome) -> Bool) -> List<Size> {
  var students = List<Size>()
  for student, outcome in outcomes {
    if is_named(outcome) { students.push(student) }
  }

  students
}

// The most missed word comes first, and ties keep the sentence's order.
fn find_missed_words(outcomes: [Outcome], word_count: Size) -> List<MissedWord> {
  claim has_every_miss(result, outcomes, word_count)
  claim every one in result { is_fair(one, outcomes) and is_counted(one) }
  claim is_most_missed_first(result)

  var missed_words = List<MissedWord>()
  for word in 0..word_count {
    invariant every later, one in missed_words {
      one.word < word and every earlier in 0..later { missed_words[earlier].word < one.word }
    }

    answers = outcomes.map(outcome => wrong_answer(outcome, word))
    missed = answers.count(answer => answer is not none)
    if missed > 0 {
      missed_words.push(MissedWord { word, missed, groups: group_alike(answers) })
    }
  }

  missed_words.sort_by(one => -one.missed)
  missed_words
}

fn wrong_answer(outcome: Outcome, word: Size) -> Text? {
  if outcome is :graded(grade) { grade.misses.get(word)?.answer } else { none }
}

// The commonest answer comes first, and a tie goes to the one with the earliest student.
fn group_alike(answers: [Text?]) -> List<Group> {
  claim every group in result {
    every student in group.who { student < answers.size and answers[student] == group.answer }
  }

  claim every student, given in answers { given is none or is_named_in(result, student) }
  claim are_apart(result)
  claim result.sum(group => group.who.size) == answers.count(given => given is not none)

  var givers = Map<Text, List<Size>>()
  for student, given in answers {
    invariant every answer, students in givers {
      students.size > 0
        and is_rising(students)
        and every giver in students { giver < student and answers[giver] == answer }
    }

    invariant every done in 0..student {
      if answers[done] is some(answer) {
        givers.get(answer) is some(students) and students.has(done)
      }
    }

    invariant givers.values().sum(students => students.size)
      == answers[..student].count(earlier => earlier is not none)

    if given is some(answer) { givers.get_or_insert(answer, []).push(student) }
  }

  givers.map((answer, students) => Group { answer, who: students }).sorted_by(one => -one.who.size)
}
