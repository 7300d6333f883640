// Compares a student's file with the teacher's, sentence by sentence.
import ./analysis { Analysis }
import ./answers
import ./document { Document, Entry }
import ./grading { Score }
import ./pairing { OtherText }

pub data Comparison { text: Text, is_same: Bool }

pub fn compare(teacher: Document, student: Document) -> Comparison {
  hers = teacher.entries.map(entry => answers.name_of(entry))
  theirs = student.entries.map(entry => answers.name_of(entry))
  pairs = answers.pair(hers, theirs)
  var sections = List<Text>(), total = Score {}, left_out = 0
  for at, entry in teacher.entries {
    key = entry.analysis else {
      sections.push("{entry.heading()}: left out, as the teacher's sentence wasn't analyzed\n")
      left_out += 1
      continue
    }

    (score, details) =
      grade_answer(key, pairs.to_student[at].map(answer => student.entries[answer]))
    total.add(score)
    sections.push("{entry.heading()}: {score.text()}\n{details}")
  }

  for extra in answers.extras(hers, theirs, pairs) {
    sections.push("{student.entries[extra].heading()}: left out, as only the student has it\n")
    left_out += 1
  }

  note = if left_out == 0 {
    ""
  } else {
    " ({left_out.with_noun("sentence", "sentences")} left out)"
  }

  sections.push("Total: {total.text()}{note}\n")
  Comparison { text: sections.join("\n"), is_same: total.is_perfect() and left_out == 0 }
}

// An answer that can't be compared earns none of its sentence's links.
fn grade_answer(key: Analysis, answer: Entry?) -> (Score, Text) {
  nothing = Score { links: key.words.size }
  entry = answer else return (nothing, "  The student doesn't have this sentence.\n")
  attempt = entry.analysis else return (nothing, "  The student's sentence wasn't analyzed.\n")
  (score, differences) = grading.grade(
    key, attempt,
  ) catch OtherText { position, teacher, student } {
    return (
      nothing,
      "  The texts differ at word {position}: the teacher has {teacher else "no more"}, "
        + "and the student has {student else "no more"}.\n",
    )
  }

  if score.agreed == score.links or pairing.is_searched_in_full(key, attempt) {
    return (score, differences)
  }

  (score, "  More than eight words are supplied, so this score may be too low.\n{differences}")
}
