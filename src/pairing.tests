import ./model { Draw, Few, analysis_of, other_tree, with_supplied_moved }
import ./samples { analyzed }

// What `pair` falls back on for a sentence with too many supplied words to search.
fn estimated(teacher: Analysis, student: Analysis) -> Pairs {
  written = pair_written(teacher.words, student.words)
  pair_by_estimate(written, unspelled(teacher), unspelled(student))
}

// Lists the teacher's supplied words, each with the student's word for it. Any pair that the
// estimate makes has to be among them.
fn supplied_pairs(hers: Str, theirs: Str) -> Text {
  (teacher, student) = (analyzed(hers), analyzed(theirs))
  estimate = estimated(teacher, student).to_student
  var listed = List<Text>()
  for at, paired in pair(teacher, student).to_student {
    expect estimate[at] is none or estimate[at] == paired
    word = teacher.words[at]
    counterpart = if paired is some(other) { student.words[other].spelling } else { "none" }
    if word.origin == :supplied { listed.push("{word.spelling}={counterpart}") }
  }

  listed.join(" ")
}

test "written words pair by position, around supplied words and punctuation" {
  pairs = pair(analyzed("[S Ὁ [V *] λόγος,]"), analyzed("[S ὁ λ\u{1f79}γος [V *]]"))
  expect pairs.to_student == [0, 2, 1]
}

test "a different text isn't compared" {
  teacher = analyzed("[S [V ἦν] ὁ λόγος]")
  expect pair(teacher, analyzed("[S [V ἦν] λόγος ὁ]")) fails OtherText {
    position: 2,
    teacher: "ὁ",
    student: "λόγος",
  }

  expect pair(teacher, analyzed("[S [V ἦν] ὁ *λόγος]")) fails OtherText {
    position: 3,
    teacher: "λόγος",
    student: none,
  }

  expect pair(teacher, analyzed("[S [V ἦν] ὁ λόγος σου]")) fails OtherText {
    position: 4,
    teacher: none,
    student: "σου",
  }
}

test "a supplied verb pairs by its dependents, and not by its order or spelling" {
  expect supplied_pairs("[S [V *a] α [S β [V *b]]]", "[S α [S [V *x] β] [V *y]]") == "a=y b=x"
  expect supplied_pairs("[S [V ἦν] [S α [V *a]] [S β γ [V *b]]]", "[S [V ἦν] [S α β γ [V *x]]]")
    == "a=none b=x"
  expect supplied_pairs("[S [V ἦν] [S [V *a] [S α [V *b]]]]", "[S [V ἦν] [S [S α [V *x]] [V *y]]]")
    == "a=y b=x"
}

test "supplied words with no written dependents pair by their heads and roles" {
  expect supplied_pairs("[S [V ἦν] *a [N:subject *b]]", "[S [N:subject *x] [N:object *y] [V ἦν]]")
    == "a=y b=x"
  expect supplied_pairs("[S [V ἦν] *a [NP *b *c]]", "[S [V ἦν] [NP *x *y] *z]") == "a=z b=x c=y"
}

test "a supplied word that hangs elsewhere pairs only if it's spelled alike" {
  expect supplied_pairs("[S [V ἦν] *a *b α]", "[S [V ἦν] [NP *x *b α]]") == "a=none b=b"
}

test "supplied siblings that differ only far below are told apart" {
  expect supplied_pairs(
    "[S [V ἦν] [NP *a *b] [NP [X [NP *c *d]] *e]]",
    "[S [V ἦν] [NP [X [NP *v *w]] *x] [NP *y *z]]",
  ) == "a=y b=z c=v d=w e=x"
}

test "the pairing that uses spelling never has to be set aside" (
  draws: Few<Draw>,
  extras: Few<Draw>,
  shift: u8,
  spellings: ([u8; 13], [u8; 25]),
) {
  teacher = analysis_of(draws, spellings.0)
  student = analysis_of(other_tree(draws, extras, shift), spellings.1)
  written = pair_written(teacher.words, student.words)
  expect pair(teacher, student) == pair_by_links_and_spelling(written, teacher, student)
}

fn estimated_agreement(hers: [Draw], theirs: [Draw]) -> Int {
  (teacher, student) = (analysis_of(hers), analysis_of(theirs))
  count_agreeing(teacher, student, estimated(teacher, student))
}

test "the estimate gives a right answer full marks, and ignores where words are typed" (
  draws: Few<Draw>,
  extras: Few<Draw>,
  shift: u8,
) {
  expect estimated_agreement(draws, with_supplied_moved(draws)) == draws.size + 1

  theirs = other_tree(draws, extras, shift)
  agreed = estimated_agreement(draws, theirs)
  expect estimated_agreement(draws, with_supplied_moved(theirs)) == agreed
  expect estimated_agreement(with_supplied_moved(draws), theirs) == agreed
}
