// Compares a student's links with the teacher's, for one sentence.
import ./analysis { Analysis }
import ./columns
import ./links
import ./pairing { agreeing_links, has_other_role, has_same_link, judge_word }
import ./pairs { Pairs }

// The links are the teacher's, and one for each word that only the student supplies.
pub data Score { agreed: Int = 0, links: Int = 0, other_roles: Int = 0 }

pub fn Score.add(edit self, other: Score) {
  @agreed += other.agreed
  @links += other.links
  @other_roles += other.other_roles
}

pub fn Score.is_perfect(self) -> Bool { @agreed == @links and @other_roles == 0 }

pub fn Score.text(self) -> Text {
  verb = if @links == 1 { "agrees" } else { "agree" }
  roles = if @other_roles == 0 {
    ""
  } else {
    ", {@other_roles.with_commas()} of them with another role"
  }

  "{@agreed.with_commas()} of {@links.with_noun("link", "links")} {verb}{roles}"
}

spec fn is_wrong(teacher: Analysis, student: Analysis, pairs: Pairs, word: Int) -> Bool {
  not has_same_link(teacher, student, pairs, word) or has_other_role(teacher, student, pairs, word)
}

pub data Grade {
  score: Score,
  differences: Text,        // the table that `compare` prints
  misses: Map<Size, Text>,  // the student's answer for each of the teacher's words in that table
  has_extra_words: Bool,    // the student supplies a word that the teacher doesn't
}

// Fails with pairing.OtherText.
pub fn grade(teacher: Analysis, student: Analysis) -> Grade {
  claim succeeds == pairing.pair(teacher, student) succeeds
  claim if succeeds {
    pairs = pairing.pair(teacher, student)
    result.score.agreed == agreeing_links(teacher, student, pairs)
      and result.score.links
        == teacher.words.size + pairs.to_teacher.count(paired => paired is none)
      and result.score.other_roles == range_list(0, teacher.words.size)
        .count(word => has_other_role(teacher, student, pairs, word))
      and columns.prints(result.differences, differences(teacher, student, pairs).1)
  }

  // The class's report is made from these, so they're the same mistakes that the table has.
  claim if succeeds {
    pairs = pairing.pair(teacher, student)
    are_misses(teacher, student, pairs, result.misses)
      and result.has_extra_words == pairs.to_teacher.any(paired => paired is none)
  }

  // Nothing is shown just when the score is perfect.
  claim if succeeds { result.score.is_perfect() == result.differences.is_empty() }

  paired = pairing.pair(teacher, student)
  (score, rows) = differences(teacher, student, paired)
  Grade {
    score,
    differences: columns.align(rows),
    misses: find_misses(teacher, student, paired),
    has_extra_words: score.links > teacher.words.size,
  }
}

// However either of them spells a supplied word, the same number of links agree.
pub proof fn spelling_earns_nothing(
  teacher: Analysis,
  student: Analysis,
  her_copy: Analysis,
  their_copy: Analysis,
) {
  require pairing.is_respelled(teacher, her_copy) and pairing.is_respelled(student, their_copy)
  claim if grade(teacher, student) returns graded and grade(her_copy, their_copy) returns regraded {
    graded.score.agreed == regraded.score.agreed
  }

  pairing.respelling_keeps_agreement(teacher, student, her_copy, their_copy)
}

spec fn has_row(rows: [List<Text>], id: [u8], shown: [u8]) -> Bool {
  any row in rows { row.size == 4 and row[0] == id and row[1] == shown }
}

fn differences(teacher: Analysis, student: Analysis, pairs: Pairs) -> (Score, List<List<Text>>) {
  proved require pairs.to_student.size == teacher.words.size
    and pairs.to_teacher.size == student.words.size
  claim result.0.agreed == agreeing_links(teacher, student, pairs)
  claim result.0.links == teacher.words.size + pairs.to_teacher.count(paired => paired is none)
  claim result.0.other_roles == range_list(0, teacher.words.size)
    .count(word => has_other_role(teacher, student, pairs, word))

  // Each word that's wrong has a row, and so does each that only the student supplies.
  claim every at, word in teacher.words {
    if is_wrong(teacher, student, pairs, at) { has_row(result.1, word.id(), word.shown()) }
  }

  claim every at, word in student.words {
    if pairs.to_teacher[at] is none { has_row(result.1, "+", word.shown()) }
  }

  // There's no other row but the heading.
  spec mistakes = result.0.links - result.0.agreed + result.0.other_roles
  claim result.0.agreed <= result.0.links and result.0.other_roles >= 0
  claim result.1.size == if mistakes == 0 { 0 } else { 1 + mistakes }

  var score = Score { links: teacher.words.size }, rows = List<List<Text>>()
  for at, word in teacher.words {
    invariant score.links == teacher.words.size
      and rows.size == at - score.agreed + score.other_roles
    invariant score.agreed
      == range_list(0, at).count(done => has_same_link(teacher, student, pairs, done))
    invariant score.other_roles
      == range_list(0, at).count(done => has_other_role(teacher, student, pairs, done))
    invariant every done in 0..at {
      if is_wrong(teacher, student, pairs, done) {
        has_row(rows, teacher.words[done].id(), teacher.words[done].shown())
      }
    }

    verdict = judge_word(teacher, student, pairs, at)
    if verdict.has_right_link() { score.agreed += 1 }
    if verdict == :other_role { score.other_roles += 1 }
    if verdict == :right { continue }

    given = if pairs.to_student[at] is some(theirs) {
      student_link(teacher, student, pairs, theirs)
    } else {
      "not supplied"
    }

    rows.push([word.id(), word.shown(), teacher_link(teacher, at), given])
  }

  spec wrong = rows
  spec judged = score
  for at, word in student.words {
    invariant score.agreed == judged.agreed and score.other_roles == judged.other_roles
    invariant score.links == judged.links + pairs.to_teacher[..at].count(paired => paired is none)
    invariant rows.size == wrong.size + score.links - judged.links and wrong.is_prefix_of(rows)
    invariant every done in 0..at {
      if pairs.to_teacher[done] is none { has_row(rows, "+", student.words[done].shown()) }
    }

    if pairs.to_teacher[at] is not none { continue }

    score.links += 1
    rows.push(["+", word.shown(), "not supplied", student_link(teacher, student, pairs, at)])
  }

  if not rows.is_empty() { rows.insert(0, ["", "word", "teacher", "student"]) }

  (score, rows)
}

pub fn teacher_link(teacher: Analysis, word: Size) -> Text {
  with_function(links.head_text(teacher, word), teacher, word)
}

// Names the head by the teacher's number for it, or by + if only the student supplies it.
fn student_link(teacher: Analysis, student: Analysis, pairs: Pairs, word: Size) -> Text {
  head = student.tree.heads[word] else return with_function("root", student, word)
  id = if pairs.to_teacher[head] is some(hers) { teacher.words[hers].id() } else { "+" }
  with_function("→ {id} {student.words[head].shown()}", student, word)
}

fn with_function(link: Str, found: Analysis, word: Size) -> Text {
  function = found.functions[word].text()
  if function.is_empty() { link } else { "{link} as {function}" }
}

spec fn are_misses(
  teacher: Analysis,
  student: Analysis,
  pairs: Pairs,
  misses: Map<Size, Text>,
) -> Bool {
  every word in 0..teacher.words.size {
    misses.has(word) == is_wrong(teacher, student, pairs, word)
  }
}

fn find_misses(teacher: Analysis, student: Analysis, pairs: Pairs) -> Map<Size, Text> {
  proved require pairs.to_student.size == teacher.words.size
    and pairs.to_teacher.size == student.words.size
  claim are_misses(teacher, student, pairs, result)

  var misses = Map<Size, Text>()
  for word in 0..teacher.words.size {
    invariant every done in 0..teacher.words.size {
      misses.has(done) == (done < word and is_wrong(teacher, student, pairs, done))
    }

    if judge_word(teacher, student, pairs, word) != :right {
      misses[word] = answer_text(teacher, student, pairs, word)
    }
  }

  misses
}

// The student's link for one of the teacher's words, with only what's graded and in her spelling,
// so that students who made the same mistake have the same text.
fn answer_text(teacher: Analysis, student: Analysis, pairs: Pairs, word: Size) -> Text {
  theirs = pairs.to_student[word] else return "not supplied"
  link = match student.tree.heads[theirs].map(head => pairs.to_teacher[head]) {
    none => "root"
    some(none) => "→ + (supplied)"
    some(some(hers)) => "→ {teacher.words[hers].id()} {teacher.words[hers].shown()}"
  }

  given = student.functions[theirs]
  role = if teacher.functions[word].label.role is none { none } else { given.label.role }
  match (given.is_conjunct(), role) {
    (false, none) => link
    (false, some(name)) => "{link} as {name}"
    (true, none) => "{link} as conjunct"
    (true, some(name)) => "{link} as conjunct:{name}"
  }
}
