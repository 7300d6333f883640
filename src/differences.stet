// The table that `compare` prints for a sentence, with a row for each mistake in its grade.
import ./analysis { Analysis }
import ./columns
import ./grading { Grade }
import ./mistakes { not_supplied, teacher_link }

pub fn text(teacher: Analysis, grade: Grade) -> Text {
  claim columns.prints(result, rows(teacher, grade))
  claim result.is_empty() == (grade.mistake_count() == 0)

  columns.align(rows(teacher, grade))
}

spec fn has_row(rows: [List<Text>], id: [u8], shown: [u8]) -> Bool {
  any row in rows { row.size == 4 and row[0] == id and row[1] == shown }
}

fn rows(teacher: Analysis, grade: Grade) -> List<List<Text>> {
  // Each word that's missed has a row, and so does each that only the student supplies.
  claim every at, word in teacher.words {
    if grade.misses.has(at) { has_row(result, word.id(), word.shown()) }
  }

  claim every extra in grade.extra_words { has_row(result, "+", extra.shown) }

  // There's no other row but the heading.
  claim result.size == if grade.mistake_count() == 0 { 0 } else { 1 + grade.mistake_count() }

  if grade.misses.is_empty() and grade.extra_words.is_empty() { return [] }

  var lines: List<List<Text>> = [["", "word", "teacher", "student"]]
  for at, miss in grade.misses {
    word = teacher.words[at]
    lines.push([word.id(), word.shown(), teacher_link(teacher, at), miss.link])
  }

  for extra in grade.extra_words { lines.push(["+", extra.shown, not_supplied, extra.link]) }

  lines
}
