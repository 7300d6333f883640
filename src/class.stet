// Reports on a whole class, from the marks that `compare` gives each student.
import ./compare { Marks }

pub data Student {
  name: Text,
  marks: Marks?,  // none if the file wasn't read
}

pub fn report(students: [Student]) -> Text {
  students.map(student => score_lines(student)).join("")
}

fn score_lines(student: Student) -> Text {
  marks = student.marks else return "{student.name}: not read\n"
  (agreed, links) = (marks.total.agreed, marks.total.links)
  percentage = if links == 0 { "" } else { "{100 * agreed / links}%, " }
  var lines = "{student.name}: {percentage}{marks.total_text()}\n"
  if marks.outcomes.any(outcome => outcome is :graded(_, true)) {
    lines += "{compare.low_score_warning}\n"
  }

  for extra in marks.extras { lines += "  {extra}" }

  lines
}
