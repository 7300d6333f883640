// Compares a student's links with the teacher's, for one sentence.
import ./analysis { Analysis }
import ./columns
import ./links
import ./pairing { Pairs }

// The links are the teacher's, and one for each word that only the student supplies.
pub data Score { agreed: Int = 0, links: Int = 0, other_roles: Int = 0 }

pub fn Score.add(edit self, other: Score) {
  @agreed += other.agreed
  @links += other.links
  @other_roles += other.other_roles
}

pub fn Score.is_perfect(self) -> Bool { @agreed == @links and @other_roles == 0 }

pub fn Score.text(self) -> Text {
  verb = if @links == 1 { "agrees" } else { "agree" }
  roles = if @other_roles == 0 {
    ""
  } else {
    ", {@other_roles.with_commas()} of them with another role"
  }

  "{@agreed.with_commas()} of {@links.with_noun("link", "links")} {verb}{roles}"
}

type Verdict = right | other_role | other_link | not_supplied

fn judge(teacher: Analysis, student: Analysis, pairs: Pairs, word: Size) -> Verdict {
  require pairs.to_student.size == teacher.words.size
    and pairs.to_teacher.size == student.words.size

  // A link gets credit just when the student has the same word depend on the same word, and agrees
  // on whether it's a conjunct. No kind of bracket comes into it.
  claim (result is :right | :other_role)
    == (pairs.to_student[word] is some(theirs)
      and (teacher.functions[word].part == :conjunct)
        == (student.functions[theirs].part == :conjunct)
      and match student.tree.heads[theirs] {
        some(head) => pairs.to_teacher[head] is some(hers) and teacher.tree.heads[word] == hers
        none => word == teacher.tree.root
      })

  // A role is wrong only where the teacher gave one, and the student's isn't that one.
  claim if result is :right | :other_role and pairs.to_student[word] is some(theirs) {
    (result == :other_role)
      == (teacher.functions[word].label.role is some(role)
        and student.functions[theirs].label.role != role)
  }

  theirs = pairs.to_student[word] else return :not_supplied
  has_same_head = match (teacher.tree.heads[word], student.tree.heads[theirs]) {
    (some(her_head), some(their_head)) => pairs.to_student[her_head] == their_head
    (none, none) => true
    else => false
  }

  (wanted, given) = (teacher.functions[word], student.functions[theirs])
  if not has_same_head or wanted.is_conjunct() != given.is_conjunct() { return :other_link }

  if wanted.label.role is none or wanted.label.role == given.label.role {
    :right
  } else {
    :other_role
  }
}

// Returns the score and a table of the differences. Fails with pairing.OtherText.
pub fn grade(teacher: Analysis, student: Analysis) -> (Score, Text) {
  pairs = pairing.pair(teacher, student)
  extras = pairing.unpaired(pairs.to_teacher)
  var score = Score { links: teacher.words.size + extras.size }, rows = List<List<Text>>()
  for at, word in teacher.words {
    verdict = judge(teacher, student, pairs, at)
    if verdict is :right | :other_role { score.agreed += 1 }
    if verdict == :other_role { score.other_roles += 1 }
    if verdict == :right { continue }

    given = if pairs.to_student[at] is some(theirs) {
      student_link(teacher, student, pairs, theirs)
    } else {
      "not supplied"
    }

    rows.push([
      word.id(),
      word.shown(),
      with_function(links.head_text(teacher, at), teacher, at),
      given,
    ])
  }

  for extra in extras {
    rows.push([
      "+",
      student.words[extra].shown(),
      "not supplied",
      student_link(teacher, student, pairs, extra),
    ])
  }

  if not rows.is_empty() { rows.insert(0, ["", "word", "teacher", "student"]) }

  (score, columns.align(rows))
}

// Names the head by the teacher's number for it, or by + if only the student supplies it.
fn student_link(teacher: Analysis, student: Analysis, pairs: Pairs, word: Size) -> Text {
  head = student.tree.heads[word] else return with_function("root", student, word)
  id = if pairs.to_teacher[head] is some(hers) { teacher.words[hers].id() } else { "+" }
  with_function("→ {id} {student.words[head].shown()}", student, word)
}

fn with_function(link: Str, found: Analysis, word: Size) -> Text {
  function = found.functions[word].text()
  if function.is_empty() { link } else { "{link} as {function}" }
}
