import ./rules
import ./samples { sample_rules }

// Returns the lines that aren't blank, and then whether the files agree.
fn compared(hers: Str, theirs: Str) -> List<Text> {
  head_rules = rules.parse(sample_rules)
  found = compare(document.read("t", hers, head_rules), document.read("s", theirs, head_rules))
  "{found.text}{found.is_same}".lines().filter(line => not line.is_empty()).map(line => "{line}")
}

test "sentences pair by title, and in order under one title" {
  expect compared("= A\n[S α]\n= B\n[S β]\n= A\n[S γ]", "= B\n[S β]\n= A\n[S α]\n= A\n[S γ]") == [
    "A: 1 of 1 link agrees",
    "B: 1 of 1 link agrees",
    "A: 1 of 1 link agrees",
    "Total: 3 of 3 links agree",
    "true",
  ]
}

test "they pair in order if any has no title" {
  expect compared("= A\n[S α]\n= B\n[S β]", "[S α]\n= A\n[S β]").last() == "true"
}

test "a sentence that's missing, reported or miscopied earns nothing" {
  expect compared("[S α][S β][NP γ δ][S ε]", "[S α][X β β][NP γ]") == [
    "Sentence 1: 1 of 1 link agrees",
    "Sentence 2: 0 of 1 link agrees",
    "  The student's sentence wasn't analyzed.",
    "Sentence 3: 0 of 2 links agree",
    "  The texts differ at word 2: the teacher has δ, and the student has no more.",
    "Sentence 4: 0 of 1 link agrees",
    "  The student doesn't have this sentence.",
    "Total: 1 of 5 links agree",
    "false",
  ]
}

test "a sentence that the teacher has no links for isn't scored" {
  expect compared("[X α β][S γ]", "[NP α β][S γ][S δ]") == [
    "Sentence 1: left out, as the teacher's sentence wasn't analyzed",
    "Sentence 2: 1 of 1 link agrees",
    "Sentence 3: left out, as only the student has it",
    "Total: 1 of 1 link agrees (2 sentences left out)",
    "false",
  ]
}

test "a student who has too many words is told which" {
  expect compared("[S α]", "[NP α β]")[1]
    == "  The texts differ at word 2: the teacher has no more, and the student has β."
}

// The student's answers to `[S [V α] [NP:subject β γ]]`, each with what it earns.
table Answer | text: Str                        | agreed: Int | links: Int | other_roles: Int {
  right      | "[S [V α] [NP:subject β [N γ]]]" | 3           | 3          | 0
  other_role | "[S [V α] [NP:object β γ]]"      | 3           | 3          | 1
  other_link | "[S [V α] β [N:subject γ]]"      | 2           | 3          | 0
  extra_word | "[S [V α] * [NP:subject β γ]]"   | 3           | 4          | 0
  miscopied  | "[S [V α] [NP:subject β δ]]"     | 0           | 3          | 0
  reported   | "[X α β γ]"                      | 0           | 3          | 0
  missing    | ""                               | 0           | 3          | 0
}

test "the total adds up the sentences, in whatever order they're answered" (answers: List<Answer>) {
  var hers = "", theirs = ""
  for at, answer in answers {
    hers += "= {at}\n[S [V α] [NP:subject β γ]]\n"
    if answer != :missing { theirs = "= {at}\n{answer.text}\n{theirs}" }
  }

  total = Score {
    agreed: answers.sum(answer => answer.agreed),
    links: answers.sum(answer => answer.links),
    other_roles: answers.sum(answer => answer.other_roles),
  }

  expect compared(hers, theirs).last_items(2)
    == ["Total: {total.text()}", "{answers.all(answer => answer == :right)}"]
}

test "titles pair however their accents are encoded, and in either case" {
  title = each("Ἰω\u{1f71}ννης 1", "Ἰωα\u{301}ννης 1", "\u{1fbf}Ιωάννης 1", "ἰωάννης 1")
  expect compared("= Ἰω\u{3ac}ννης 1\n[S α]", "= {title}\n[S α]").last() == "true"
}

test "a title's punctuation still counts" {
  expect compared("= 1:15\n[S α]\n= 11:5\n[S β]", "= 11:5\n[S β]\n= 1:15\n[S α]").last() == "true"
}
