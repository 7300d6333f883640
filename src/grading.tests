import ./differences
import ./samples { analyzed }

fn graded(hers: Str, theirs: Str) -> List<Text> {
  teacher = analyzed(hers)
  found = grade(teacher, analyzed(theirs))
  "{found.score.text()}\n{differences.text(teacher, found)}".lines().map(line => "{line}")
}

test "other brackets that give the same links are right" {
  expect graded("[S [V ἦν] [NP [Art ὁ] [N λόγος]]]", "[S [VP [V ἦν] [NP [NP ὁ λόγος]]]]")
    == ["3 of 3 links agree"]
  expect graded("[S [NP@a ὁ] δὲ [@a Ἰησοῦς] [V *ἦν]]", "[S [V *] [@x ὁ] δὲ [NP@x Ἰησοῦς]]")
    == ["4 of 4 links agree"]
}

test "a word that depends on something else is shown" {
  expect graded("[S [V ἦν] [NP:subject ὁ λόγος]]", "[S [V ἦν] ὁ λόγος]") == [
    "2 of 3 links agree, 1 of them with another role",
    "     word   teacher            student",
    "  2  ὁ      → 3 λόγος          → 1 ἦν",
    "  3  λόγος  → 1 ἦν as subject  → 1 ἦν",
  ]
}

test "a role counts only where the teacher gives one" {
  expect graded("[S [V ἦν] λόγος]", "[S [V ἦν] [N:object λόγος]]") == ["2 of 2 links agree"]
}

test "coordination isn't the same link as apposition" {
  expect graded("[Coord [N α] [N β]]", "[NP [N α] β]")[0] == "1 of 2 links agree"
}

test "a conjunction may be bracketed inside its conjunct or beside it" {
  expect graded("[Coord [S α] ἀλλὰ [S β]]", "[Coord [S α] [S ἀλλὰ [V β]]]")
    == ["3 of 3 links agree"]
}

test "a supplied word that only one of them has is a difference" {
  (with_verb, without) = ("[S α [V *ἦν] β]", "[NP α β]")
  expect graded(with_verb, without) == [
    "0 of 3 links agree",
    "      word            teacher              student",
    "  1   α               → s1 (supplied: ἦν)  → 2 β",
    "  s1  (supplied: ἦν)  root                 not supplied",
    "  2   β               → s1 (supplied: ἦν)  root",
  ]
  expect graded(without, with_verb) == [
    "0 of 3 links agree",
    "     word            teacher       student",
    "  1  α               → 2 β         → + (supplied: ἦν)",
    "  2  β               root          → + (supplied: ἦν)",
    "  +  (supplied: ἦν)  not supplied  root",
  ]
}

expect Score { agreed: 1200, links: 1300 }.text() == "1,200 of 1,300 links agree"

test "the order of supplied siblings doesn't change the score" {
  (short, tall) = ("*a", "[NP *b [N *c]]")
  hers = each("[S [V ἦν] {short} {tall}]", "[S [V ἦν] {tall} {short}]")
  expect graded(hers, "[S [V ἦν] [NP *b *d [N *c]]]")[0] == "3 of 5 links agree"

  (one, other) = ("[NP [Adj:x *] [N *]]", "[NP [Adj:y *] [N *]]")
  expect graded("[S [V ἦν] {one} {other}]", "[S [V ἦν] {other} {one}]") == ["5 of 5 links agree"]
}

test "a misplaced supplied word is one mistake if it's spelled alike, and two if not" {
  hers = "[S [V ἦν] [NP [N λόγος] *θεοῦ] φῶς]"
  expect graded(hers, "[S [V ἦν] [N λόγος] [NP [N φῶς] *θεοῦ]]")[0] == "3 of 4 links agree"
  expect graded(hers, "[S [V ἦν] [N λόγος] [NP [N φῶς] *αὐτοῦ]]")[0] == "3 of 5 links agree"
}

test "the links inside a misplaced supplied phrase agree however it's spelled" {
  expect graded(
    "[S [V ἦν] [NP [N λόγος] [NP *τοῦ *θεοῦ]] φῶς]",
    "[S [V ἦν] [N λόγος] [NP [N φῶς] [NP *τοῦ *{each("θεοῦ", "κυρίου")}]]]",
  )[0] == "4 of 5 links agree"
}

test "spelling tells supplied siblings apart where their links don't" {
  expect graded("[S [V ἦν] *a *b α]", "[S [V ἦν] *b [NP *a α]]") == [
    "3 of 4 links agree",
    "      word           teacher  student",
    "  s1  (supplied: a)  → 1 ἦν   → 2 α",
  ]
}

test "the order of equally tall supplied siblings doesn't change the score" {
  (one, two) = ("[NP * *]", "[NP * * *]")
  hers = each("[S [V ἦν] {one} {two}]", "[S [V ἦν] {two} {one}]")

  // In both cases the student's leftover word is spelled like one of hers, so it isn't one more
  // link.
  expect graded(hers, "[S [V ἦν] [NP * * * *]]")[0] == "4 of 6 links agree"

  coordinated = each("[NP * [Coord [N α] [N *]]]", "[NP [Coord [N α] [N *]] *]")
  expect graded(coordinated, "[NP [N α] [NP * *]]")[0] == "2 of 3 links agree"
}

test "the student's head has the teacher's number for it" {
  expect graded("[S *a [V *b] α [NP β γ]]", "[S [V *x] α β γ]") == [
    "3 of 5 links agree",
    "      word           teacher             student",
    "  s1  (supplied: a)  → s2 (supplied: b)  not supplied",
    "  2   β              → 3 γ               → s2 (supplied: x)",
  ]
}

test "a supplied word that could be either of the student's is the one that earns more" {
  (inner, outer) = each(("[S [V *ὤν] α]", "β"), ("α", "[S [V *ὤν] β]"))
  expect graded("[S [V *ἐστίν] α β]", "[S [V *ἐστίν] {inner} {outer}]")[0] == "2 of 4 links agree"
}
