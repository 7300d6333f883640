// Compares a student's file with the teacher's, sentence by sentence.
import ./analysis { Analysis }
import ./answers
import ./differences
import ./document { Document, Entry }
import ./grading { Grade, Score }
import ./pairing { OtherText }

// How the student did on one of the teacher's sentences.
pub type Outcome =
  | left_out  // hers was reported
  | missing
  | not_analyzed
  | miscopied(OtherText)
  | graded(Grade)

// How the student did on the whole file.
pub data Marks {
  outcomes: List<Outcome>,  // for each of the teacher's sentences
  extras: List<Text>,       // a line for each sentence that only the student has
  total: Score,
}

pub data Comparison { text: Text, is_same: Bool }

pub const low_score_warning: Text =
  "  More than eight words are supplied, so this score may be too low."

pub fn mark(teacher: Document, student: Document) -> Marks {
  hers = teacher.entries.map(entry => answers.name_of(entry))
  theirs = student.entries.map(entry => answers.name_of(entry))
  pairs = answers.pair(hers, theirs)
  var outcomes = List<Outcome>(), total = Score {}
  for at, entry in teacher.entries {
    key = entry.analysis else {
      outcomes.push(:left_out)
      continue
    }

    outcome = grade_answer(key, pairs.to_student[at].map(answer => student.entries[answer]))
    total.add(outcome.score(key))
    outcomes.push(outcome)
  }

  extras = answers.extras(hers, theirs, pairs)
    .map(extra => "{student.entries[extra].heading()}: left out, as only the student has it\n")
  Marks { outcomes, extras, total }
}

fn grade_answer(key: Analysis, answer: Entry?) -> Outcome {
  // A grade is the one for these two sentences, warning and all.
  claim if result is :graded(grade) {
    answer is some(entry)
      and entry.analysis is some(attempt)
      and grading.grade(key, attempt) returns own
      and identical(grade, own)
  }

  entry = answer else return :missing
  attempt = entry.analysis else return :not_analyzed
  grade = grading.grade(key, attempt) catch other_text { return :miscopied(other_text) }
  :graded(grade)
}

// An answer that can't be compared earns none of its sentence's links.
fn Outcome.score(self, key: Analysis) -> Score {
  if self is :graded(grade) { grade.score } else { Score { links: key.words.size } }
}

fn Marks.left_out(self) -> Int {
  @outcomes.count(outcome => outcome is :left_out) + @extras.size
}

pub fn Marks.is_same(self) -> Bool { @total.is_perfect() and @left_out() == 0 }

pub fn Marks.total_text(self) -> Text {
  left_out = @left_out()
  if left_out == 0 { return @total.text() }

  "{@total.text()} ({left_out.with_noun("sentence", "sentences")} left out)"
}

pub fn compare(teacher: Document, student: Document) -> Comparison {
  marks = mark(teacher, student)
  var sections = List<Text>()
  for at, entry in teacher.entries { sections.push(section(entry, marks.outcomes[at])) }

  sections.extend(marks.extras)
  sections.push("Total: {marks.total_text()}\n")
  Comparison { text: sections.join("\n"), is_same: marks.is_same() }
}

fn section(entry: Entry, outcome: Outcome) -> Text {
  key = entry.analysis else return left_out_line(entry)
  "{entry.heading()}: {outcome.score(key).text()}\n{outcome.details(key)}"
}

pub fn left_out_line(entry: Entry) -> Text {
  "{entry.heading()}: left out, as the teacher's sentence wasn't analyzed\n"
}

fn Outcome.details(self, key: Analysis) -> Text {
  match self {
    :left_out => ""
    :missing => "  The student doesn't have this sentence.\n"
    :not_analyzed => "  The student's sentence wasn't analyzed.\n"
    :miscopied(OtherText { position, teacher, student }) =>
      "  The texts differ at word {position}: the teacher has {teacher else "no more"}, "
        + "and the student has {student else "no more"}.\n"
    :graded(grade) => {
      rows = differences.text(key, grade)
      if grade.may_be_low { "{low_score_warning}\n{rows}" } else { rows }
    }
  }
}
