import ./rules
import ./samples { sample_rules }

// The students are named a, b, c and so on.
fn reported(hers: Str, theirs: [Text]) -> List<Text> {
  head_rules = rules.parse(sample_rules)
  teacher = document.read("t", hers, head_rules)
  students = List.filled_by(theirs.size, at => Student {
    name: "abcdefgh"[at..at + 1],
    marks: compare.mark(teacher, document.read("s", theirs[at], head_rules)),
  })

  report(teacher, students).lines().map(line => "{line}")
}

test "a percentage is rounded down, and left out if there are no links" {
  many = "[S [V α] {"β ".repeat(997)}"
  expect reported("{many} γ δ]", ["{many} [NP γ δ]]"])[0] == "a: 99%, 999 of 1,000 links agree"
  expect reported("", [""]) == ["a: 0 of 0 links agree"]
  expect reported("[X α β]", ["[NP α β]"])[0] == "a: 0 of 0 links agree (1 sentence left out)"
}

test "the warning comes once, and before the student's extra sentences" {
  nine = "[S [V α] {"* ".repeat(9)}]"
  expect reported("{nine}{nine}", ["[S α][S α][S β][S γ]", "{nine}{nine}"])[..5] == [
    "a: 10%, 2 of 20 links agree (2 sentences left out)",
    "  More than eight words are supplied, so this score may be too low.",
    "  Sentence 3: left out, as only the student has it",
    "  Sentence 4: left out, as only the student has it",
    "b: 100%, 20 of 20 links agree",
  ]
}

test "a section ends with those whose mistakes have no row" {
  (right, extra) = ("[S [V α] β]", "[S [V α] β *]")
  expect reported(right, ["[X α β]", "[S α]", "", extra, right, "", extra])[7..] == [
    "",
    "Sentence 1: 1 of 7 right",
    "  Extra supplied words: d, g",
    "  Missing: c, f",
    "  Miscopied: b",
    "  Not analyzed: a",
  ]
}

test "a sentence that's reported in the teacher's file names nobody" {
  expect reported("[X α β]", ["", "[X α β]", "[S γ]"])[3..]
    == ["", "Sentence 1: left out, as the teacher's sentence wasn't analyzed"]
}

test "the commonest answer comes first, and a tie goes to the earliest student" {
  (on_beta, on_gamma) = ("[S [V α] [NP@x β] γ [@x [X δ]]]", "[S [V α] β [NP [N γ] δ]]")
  on_beta_too = on_beta.replace("[NP@x β]", "[NP@x [N β,]]")
  theirs: List<Text> = ["[S [V α] β γ δ]", on_gamma, on_beta, on_beta_too, on_gamma]
  expect reported("[S [V α] β γ [X:x δ]]", theirs)[6..] == [
    "Sentence 1: 0 of 5 right",
    "     word  teacher     missed  student  who",
    "  4  δ     → 1 α as x  5       → 3 γ    b, e",
    "                               → 2 β    c, d",
    "                               → 1 α    a",
  ]
}

test "being a conjunction, or a role that the teacher didn't give, doesn't part two answers" {
  theirs: List<Text> = ["[Coord [N α] β [N γ]]", "[NP [N α] [NP [X:x β] γ]]"]
  expect reported("[NP [N α] β γ]", theirs)[4..] == [
    "     word  teacher  missed  student            who",
    "  2  β     → 1 α    2       → 3 γ              a, b",
    "  3  γ     → 1 α    1       → 1 α as conjunct  a",
  ]
}

test "answers that read alike share a row" {
  expect reported("[NP [N α] [X:x β]]", ["[Coord [N α] [N β]]", "[NP [N α] [X:conjunct β]]"])[5..]
    == ["  2  β     → 1 α as x  2       → 1 α as conjunct  a, b"]
}
