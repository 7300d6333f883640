// Judges a student's link and role for one word. A grade goes by this, and so does the search for
// the best pairing of the supplied words.
import ./analysis { Analysis, Function }
import ./tree { Tree }

// All that's seen of a sentence to judge it, or to pair its supplied words. Without keys, no
// spelling is seen.
pub data Side { tree: read Tree, functions: [Function], keys: [Text]? }

pub fn unspelled(found: Analysis) -> Side {
  Side { tree: found.tree, functions: found.functions, keys: none }
}

pub type Verdict = right | other_role | other_link | not_supplied

pub fn Verdict.has_right_link(self) -> Bool { self is :right | :other_role }

// `to_student` has the student's word for each of the teacher's, and `word` is one of hers.
pub fn judge(teacher: Side, student: Side, to_student: [Size?], word: Size) -> Verdict {
  theirs = to_student[word] else return :not_supplied
  if not has_same_head(teacher, student, to_student, word) { return :other_link }

  (wanted, given) = (teacher.functions[word], student.functions[theirs])
  if wanted.is_conjunct() != given.is_conjunct() { return :other_link }
  if wanted.label.role is not none and wanted.label.role != given.label.role { return :other_role }

  :right
}

pub fn has_same_head(teacher: Side, student: Side, to_student: [Size?], word: Size) -> Bool {
  theirs = to_student[word] else return false
  match (teacher.tree.heads[word], student.tree.heads[theirs]) {
    (some(her_head), some(their_head)) => to_student[her_head] == their_head
    (none, none) => true
    else => false
  }
}
