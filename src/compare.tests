import ./rules
import ./samples { sample_rules }

// Returns the lines that aren't blank, and then whether the files agree.
fn compared(hers: Str, theirs: Str) -> List<Text> {
  head_rules = rules.parse(sample_rules)
  found = compare(document.read("t", hers, head_rules), document.read("s", theirs, head_rules))
  "{found.text}{found.is_same}".lines().filter(line => not line.is_empty()).map(line => "{line}")
}

test "sentences pair by title, and in order under one title" {
  expect compared("= A\n[S α]\n= B\n[S β]\n= A\n[S γ]", "= B\n[S β]\n= A\n[S α]\n= A\n[S γ]") == [
    "A: 1 of 1 link agrees",
    "B: 1 of 1 link agrees",
    "A: 1 of 1 link agrees",
    "Total: 3 of 3 links agree",
    "true",
  ]
}

test "they pair in order if any has no title" {
  expect compared("= A\n[S α]\n= B\n[S β]", "[S α]\n= A\n[S β]").last() == "true"
}

test "a sentence that's missing, reported or miscopied earns nothing" {
  expect compared("[S α][S β][NP γ δ][S ε]", "[S α][X β β][NP γ]") == [
    "Sentence 1: 1 of 1 link agrees",
    "Sentence 2: 0 of 1 link agrees",
    "  The student's sentence wasn't analyzed.",
    "Sentence 3: 0 of 2 links agree",
    "  The texts differ at word 2: the teacher has δ, and the student has no more.",
    "Sentence 4: 0 of 1 link agrees",
    "  The student doesn't have this sentence.",
    "Total: 1 of 5 links agree",
    "false",
  ]
}

test "a sentence that the teacher has no links for isn't scored" {
  expect compared("[X α β][S γ]", "[NP α β][S γ][S δ]") == [
    "Sentence 1: left out, as the teacher's sentence wasn't analyzed",
    "Sentence 2: 1 of 1 link agrees",
    "Sentence 3: left out, as only the student has it",
    "Total: 1 of 1 link agrees (2 sentences left out)",
    "false",
  ]
}
