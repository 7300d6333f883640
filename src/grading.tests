import ./samples { analyzed }

fn graded(hers: Str, theirs: Str) -> List<Text> {
  (score, differences) = grade(analyzed(hers), analyzed(theirs))
  "{score.text()}\n{differences}".lines().map(line => "{line}")
}

test "other brackets that give the same links are right" {
  expect graded("[S [V ἦν] [NP [Art ὁ] [N λόγος]]]", "[S [VP [V ἦν] [NP [NP ὁ λόγος]]]]")
    == ["3 of 3 links agree"]
  expect graded("[S [NP@a ὁ] δὲ [@a Ἰησοῦς] [V *ἦν]]", "[S [V *] [@x ὁ] δὲ [NP@x Ἰησοῦς]]")
    == ["4 of 4 links agree"]
}

test "a word that depends on something else is shown" {
  expect graded("[S [V ἦν] [NP:subject ὁ λόγος]]", "[S [V ἦν] ὁ λόγος]") == [
    "2 of 3 links agree, 1 of them with another role",
    "     word   teacher            student",
    "  2  ὁ      → 3 λόγος          → 1 ἦν",
    "  3  λόγος  → 1 ἦν as subject  → 1 ἦν",
  ]
}

test "a role counts only where the teacher gives one" {
  expect graded("[S [V ἦν] λόγος]", "[S [V ἦν] [N:object λόγος]]") == ["2 of 2 links agree"]
}

test "coordination isn't the same link as apposition" {
  expect graded("[Coord [N α] [N β]]", "[NP [N α] β]")[0] == "1 of 2 links agree"
}

test "a conjunction may be bracketed inside its conjunct or beside it" {
  expect graded("[Coord [S α] ἀλλὰ [S β]]", "[Coord [S α] [S ἀλλὰ [V β]]]")
    == ["3 of 3 links agree"]
}

test "a supplied word that only one of them has is a difference" {
  (with_verb, without) = ("[S α [V *ἦν] β]", "[NP α β]")
  expect graded(with_verb, without) == [
    "0 of 3 links agree",
    "      word            teacher              student",
    "  1   α               → s1 (supplied: ἦν)  → 2 β",
    "  s1  (supplied: ἦν)  root                 not supplied",
    "  2   β               → s1 (supplied: ἦν)  root",
  ]
  expect graded(without, with_verb) == [
    "0 of 3 links agree",
    "     word            teacher       student",
    "  1  α               → 2 β         → + (supplied: ἦν)",
    "  2  β               root          → + (supplied: ἦν)",
    "  +  (supplied: ἦν)  not supplied  root",
  ]
}

expect Score { agreed: 1200, links: 1300 }.text() == "1,200 of 1,300 links agree"
