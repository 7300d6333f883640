// A student's mistakes in one sentence, and how each is worded.
import ./analysis { Analysis, Function }
import ./links
import ./pairs { Pairs }

// What the student has for a word of the teacher's whose link or role is wrong.
pub data Miss {
  link: Text,    // as the student typed it
  answer: Text,  // just what's graded, in her spelling, so that the same mistake has the same text
}

// A word that only the student supplies.
pub data ExtraWord { shown: Text, link: Text }

pub const not_supplied: Text = "not supplied"

// `word` is the teacher's.
pub fn miss(teacher: Analysis, student: Analysis, pairs: Pairs, word: Size) -> Miss {
  theirs = pairs.to_student[word] else return Miss { link: not_supplied, answer: not_supplied }
  (head, given) = (student_head(student, pairs, theirs), student.functions[theirs])
  Miss {
    link: with_function(head.as_typed(teacher, student), given.text()),
    answer: with_function(head.as_graded(teacher), graded_function(teacher.functions[word], given)),
  }
}

// `word` is the student's.
pub fn extra_word(teacher: Analysis, student: Analysis, pairs: Pairs, word: Size) -> ExtraWord {
  head = student_head(student, pairs, word)
  ExtraWord {
    shown: student.words[word].shown(),
    link: with_function(head.as_typed(teacher, student), student.functions[word].text()),
  }
}

pub fn teacher_link(teacher: Analysis, word: Size) -> Text {
  with_function(links.head_text(teacher, word), teacher.functions[word].text())
}

// What one of the student's words depends on: nothing, a word that both have, or an extra one.
type Head = root | paired(hers: Size, theirs: Size) | extra(theirs: Size)

fn student_head(student: Analysis, pairs: Pairs, word: Size) -> Head {
  theirs = student.tree.heads[word] else return :root
  if pairs.to_teacher[theirs] is some(hers) { :paired(hers, theirs) } else { :extra(theirs) }
}

// Both wordings give a head the teacher's number for it, or + if she has none.
fn Head.as_typed(self, teacher: Analysis, student: Analysis) -> Text {
  match self {
    :root => "root"
    :paired(hers, theirs) => "→ {teacher.words[hers].id()} {student.words[theirs].shown()}"
    :extra(theirs) => "→ + {student.words[theirs].shown()}"
  }
}

fn Head.as_graded(self, teacher: Analysis) -> Text {
  match self {
    :root => "root"
    :paired(hers, _) => "→ {teacher.words[hers].id()} {teacher.words[hers].shown()}"
    :extra(_) => "→ + (supplied)"
  }
}

// Being a conjunct is always graded, and a role only where the teacher gave one.
fn graded_function(wanted: Function, given: Function) -> Text {
  role = if wanted.label.role is none { none } else { given.label.role }
  match (given.is_conjunct(), role) {
    (false, none) => ""
    (false, some(name)) => name
    (true, none) => "conjunct"
    (true, some(name)) => "conjunct:{name}"
  }
}

fn with_function(take link: Text, function: Str) -> Text {
  if function.is_empty() { link } else { "{link} as {function}" }
}
