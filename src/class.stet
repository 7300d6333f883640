// Reports on a whole class, from the marks that `compare` gives each student.
import ./analysis { Analysis }
import ./columns
import ./compare { Marks, Outcome }
import ./document { Document, Entry }
import ./mistakes
import ./tally { MissedWord }

pub data Student {
  name: Text,
  marks: Marks?,  // none if the file wasn't read
}

pub fn report(teacher: Document, students: [Student]) -> Text {
  var text = students.map(student => score_lines(student)).join("")
  names = students.filter_map(student => student.marks.map(_ => student.name))
  for at, entry in teacher.entries {
    outcomes = students.filter_map(student => student.marks?.outcomes[at])
    text += "\n{section(entry, names, outcomes)}"
  }

  text
}

fn score_lines(student: Student) -> Text {
  marks = student.marks else return "{student.name}: not read\n"
  (agreed, links) = (marks.total.agreed, marks.total.links)
  percentage = if links == 0 { "" } else { "{100 * agreed / links}%, " }
  var lines = "{student.name}: {percentage}{marks.total_text()}\n"
  if marks.outcomes.any(outcome => outcome is :graded(grade) and grade.may_be_low) {
    lines += "{compare.low_score_warning}\n"
  }

  for extra in marks.extras { lines += "  {extra}" }

  lines
}

// The names and outcomes are those of the students whose files were read.
fn section(entry: Entry, names: [Text], outcomes: [Outcome]) -> Text {
  key = entry.analysis else return compare.left_out_line(entry)
  found = tally.of(outcomes, key.words.size)
  "{entry.heading()}: {found.right.with_commas()} of {names.size.with_commas()} right\n"
    + columns.align(rows(key, names, found.missed_words))
    + closing_line("Extra supplied words", names, found.with_extra_words)
    + closing_line("Missing", names, found.missing)
    + closing_line("Miscopied", names, found.miscopied)
    + closing_line("Not analyzed", names, found.not_analyzed)
}

fn rows(key: Analysis, names: [Text], missed_words: [MissedWord]) -> List<List<Text>> {
  if missed_words.is_empty() { return [] }

  var lines: List<List<Text>> = [["", "word", "teacher", "missed", "student", "who"]]
  for one in missed_words {
    word = key.words[one.word]
    for at, group in one.groups {
      opening: List<Text> = if at == 0 {
        [word.id(), word.shown(), mistakes.teacher_link(key, one.word), one.missed.with_commas()]
      } else {
        ["", "", "", ""]
      }

      lines.push(opening + [group.answer, listed(names, group.who)])
    }
  }

  lines
}

fn closing_line(label: Str, names: [Text], who: [Size]) -> Text {
  if who.is_empty() { "" } else { "  {label}: {listed(names, who)}\n" }
}

fn listed(names: [Text], who: [Size]) -> Text { who.map(student => names[student]).join(", ") }
