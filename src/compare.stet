// Compares a student's file with the teacher's, sentence by sentence.
import unicode
import ./accents
import ./analysis { Analysis }
import ./document { Document, Entry }
import ./grading { Score }
import ./pairing { OtherText }

pub data Comparison { text: Text, is_same: Bool }

pub fn compare(teacher: Document, student: Document) -> Comparison {
  by_title = teacher.entries.all(entry => entry.title is not none)
    and student.entries.all(entry => entry.title is not none)
  var answers = Map<Text, Deque<Entry>>()
  for entry in student.entries {
    answers.get_or_insert(name(entry, by_title), Deque()).push_back(entry)
  }

  var sections = List<Text>(), total = Score {}, left_out = 0
  for entry in teacher.entries {
    answer = answers.get_or_insert(name(entry, by_title), Deque()).pop_front()
    key = entry.analysis else {
      sections.push("{entry.heading()}: left out, as the teacher's sentence wasn't analyzed\n")
      left_out += 1
      continue
    }

    (score, details) = grade_answer(key, answer)
    total.add(score)
    sections.push("{entry.heading()}: {score.text()}\n{details}")
  }

  for _, extras in answers {
    for entry in extras {
      sections.push("{entry.heading()}: left out, as only the student has it\n")
      left_out += 1
    }
  }

  note = if left_out == 0 {
    ""
  } else {
    " ({left_out.with_noun("sentence", "sentences")} left out)"
  }

  sections.push("Total: {total.text()}{note}\n")
  Comparison { text: sections.join("\n"), is_same: total.is_perfect() and left_out == 0 }
}

// Sentences with the same name pair up in order. As with words, case and how accents are encoded
// don't count.
fn name(entry: Entry, by_title: Bool) -> Text {
  if not by_title { return "" }

  unicode.name_key(entry.heading().words().map(word => accents.attach_leading(word)).join(" "))
}

// An answer that can't be compared earns none of its sentence's links.
fn grade_answer(key: Analysis, answer: Entry?) -> (Score, Text) {
  nothing = Score { links: key.words.size }
  entry = answer else return (nothing, "  The student doesn't have this sentence.\n")
  attempt = entry.analysis else return (nothing, "  The student's sentence wasn't analyzed.\n")
  grading.grade(key, attempt) catch OtherText { position, teacher, student } {
    (
      nothing,
      "  The texts differ at word {position}: the teacher has {teacher else "no more"}, "
        + "and the student has {student else "no more"}.\n",
    )
  }
}
