import ./rules
import ./samples { sample_rules }

// Returns the lines that aren't blank, and then whether the files agree.
fn compared(hers: Str, theirs: Str) -> List<Text> {
  head_rules = rules.parse(sample_rules)
  found = compare(document.read("t", hers, head_rules), document.read("s", theirs, head_rules))
  "{found.text}{found.is_same}".lines().filter(line => not line.is_empty()).map(line => "{line}")
}

// Says which sentences were paired, as in "α γ" for her α and the student's γ. The two files have
// no text in common, so only their titles or their order can pair them.
fn miscopied_pairs(hers: Str, theirs: Str) -> List<Text> {
  compared(hers, theirs).filter_map(line => {
    words = try line.strip_prefix("  The texts differ at word 1: the teacher has ")
    words.trim_suffix(".").replace(", and the student has", "")
  })
}

test "sentences with the same text pair, whatever their titles and order" {
  expect compared("= A\n[S α]\n= B\n[S β]\n= A\n[S γ]", "= B\n[S β]\n= A\n[S α]\n= A\n[S γ]") == [
    "A: 1 of 1 link agrees",
    "B: 1 of 1 link agrees",
    "A: 1 of 1 link agrees",
    "Total: 3 of 3 links agree",
    "true",
  ]
  expect compared("= A\n[S α]\n= B\n[S β]", "[S α]\n= A\n[S β]").last() == "true"
}

test "a sentence pairs by its text, whichever edition it's from" {
  expect compared("[S χαρά,][S ἀλλ’]", "[S ἀλλ\u{313}][S χαρὰ]").last() == "true"
}

test "miscopied sentences pair by title, and in order under one title" {
  expect miscopied_pairs("= A\n[S α]\n= B\n[S β]\n= A\n[S γ]", "= B\n[S δ]\n= A\n[S ε]\n= A\n[S ζ]")
    == ["α ε", "β δ", "γ ζ"]
}

test "miscopied sentences pair in order if any in either file has no title" {
  expect miscopied_pairs("= A\n[S α]\n= B\n[S β]", "[S γ]\n= A\n[S δ]") == ["α γ", "β δ"]
  expect miscopied_pairs("[S α]\n= A\n[S β]", "= A\n[S γ]\n= B\n[S δ]") == ["α γ", "β δ"]
}

test "titles pair however their accents are encoded, and in either case" {
  title = each("Ἰω\u{1f71}ννης 1", "Ἰωα\u{301}ννης 1", "\u{1fbf}Ιωάννης 1", "ἰωάννης 1")
  expect miscopied_pairs("= Ἰω\u{3ac}ννης 1\n[S α]", "= Ἰωαννης 1\n[S β]\n= {title}\n[S γ]")
    == ["α γ"]
}

test "a title's breathing may be typed before it, whatever others it has" {
  expect compared("= Ἔῤῥωσθε\n[S α]", "= \u{1fce}Εῤῥωσθε\n[S β]")[1].contains("The texts differ")
}

test "a title's punctuation counts" {
  expect miscopied_pairs("= 1:15\n[S α]\n= 11:5\n[S β]", "= 11:5\n[S γ]\n= 1:15\n[S δ]")
    == ["α δ", "β γ"]
}

test "a sentence that's missing, reported or miscopied earns nothing" {
  expect compared("[S α][S β][NP γ δ][S ε]", "[S α][X β β][NP γ]") == [
    "Sentence 1: 1 of 1 link agrees",
    "Sentence 2: 0 of 1 link agrees",
    "  The student's sentence wasn't analyzed.",
    "Sentence 3: 0 of 2 links agree",
    "  The texts differ at word 2: the teacher has δ, and the student has no more.",
    "Sentence 4: 0 of 1 link agrees",
    "  The student doesn't have this sentence.",
    "Total: 1 of 5 links agree",
    "false",
  ]
}

test "a sentence that the teacher has no links for isn't scored" {
  expect compared("[X α β][S γ]", "[NP α β][S γ][S δ]") == [
    "Sentence 1: left out, as the teacher's sentence wasn't analyzed",
    "Sentence 2: 1 of 1 link agrees",
    "Sentence 3: left out, as only the student has it",
    "Total: 1 of 1 link agrees (2 sentences left out)",
    "false",
  ]
}

test "a student who has too many words is told which" {
  expect compared("[S α]", "[NP α β]")[1]
    == "  The texts differ at word 2: the teacher has no more, and the student has β."
}

// The student's answers to `[S [V α] [NP:subject β γ]]`, each with what it earns.
table Answer | text: Str                        | agreed: Int | links: Int | other_roles: Int {
  right      | "[S [V α] [NP:subject β [N γ]]]" | 3           | 3          | 0
  other_role | "[S [V α] [NP:object β γ]]"      | 3           | 3          | 1
  other_link | "[S [V α] β [N:subject γ]]"      | 2           | 3          | 0
  extra_word | "[S [V α] * [NP:subject β γ]]"   | 3           | 4          | 0
  miscopied  | "[S [V α] [NP:subject β δ]]"     | 0           | 3          | 0
  reported   | "[X α β γ]"                      | 0           | 3          | 0
  missing    | ""                               | 0           | 3          | 0
}

test "the total adds up the sentences, in whatever order they're answered" (answers: List<Answer>) {
  var hers = "", theirs = ""
  for at, answer in answers {
    hers += "= {at}\n[S [V α] [NP:subject β γ]]\n"
    if answer != :missing { theirs = "= {at}\n{answer.text}\n{theirs}" }
  }

  total = Score {
    agreed: answers.sum(answer => answer.agreed),
    links: answers.sum(answer => answer.links),
    other_roles: answers.sum(answer => answer.other_roles),
  }

  expect compared(hers, theirs).last_items(2)
    == ["Total: {total.text()}", "{answers.all(answer => answer == :right)}"]
}

type Few<T> = List<T> where it.size <= 6

table Title | line: Str | key: Str {
  untitled  | ""        | ""
  john      | "= John"  | "john"
  shouted   | "= JOHN"  | "john"
  luke      | "= Luke"  | "luke"
}

table Verse | typed: Str      | text: Int {
  plain     | "[V α] β"       | 1
  retyped   | "[V «Α»] *δ β." | 1
  reported  | "[X α β]"       | 1
  joined    | "[V αβ]"        | 2
  longer    | "[V α] β γ"     | 3
  reversed  | "[X β α]"       | 4
}

data Drawn { title: Title, verse: Verse }

// Each sentence has a role and marks of its own, so that a section shows which one was graded.
fn file_of(sentences: [Drawn], author: Str) -> Document {
  var text = ""
  for at, drawn in sentences {
    marks = "!".repeat(at)
    text += "{drawn.title.line}\n[S:{author}{at} {marks}{drawn.verse.typed}{marks}]\n"
  }

  document.read(author, text, rules.parse(sample_rules))
}

// The student's sentence for each of the teacher's, by the three rounds in README.md.
fn answers_by_rounds(hers: [Drawn], theirs: [Drawn]) -> List<Int?> {
  all_titled = hers.all(one => one.title != :untitled) and theirs.all(one => one.title != :untitled)
  var answers = List<Int?>.filled(hers.size, none)
  for round in 1..=3 {
    for at, one in hers {
      for other_at, other in theirs {
        same_title = one.title != :untitled and one.title.key == other.title.key
        same_text = one.verse.text == other.verse.text
        fits = [same_title and same_text, same_text, same_title or not all_titled][round - 1]
        if fits and answers[at] is none and not answers.has(other_at) { answers[at] = other_at }
      }
    }
  }

  answers
}

test "sentences pair in three rounds, and each that's left is named" (
  hers: Few<Drawn>,
  theirs: Few<Drawn>,
) {
  (teacher, student) = (file_of(hers, "t"), file_of(theirs, "s"))
  answers = answers_by_rounds(hers, theirs)
  sections = compare(teacher, student).text.replace("\n\n", "\n|").split('|').list()
  for at, entry in teacher.entries {
    expect sections[at]
      == if entry.analysis is some(key) {
        outcome = grade_answer(key, answers[at].map(answer => student.entries[answer]))
        "{entry.heading()}: {outcome.score(key).text()}\n{outcome.details(key)}"
      } else {
        "{entry.heading()}: left out, as the teacher's sentence wasn't analyzed\n"
      }
  }

  expect sections[hers.size..sections.size - 1].map(section => "{section}").sorted()
    == student.entries
      .filter(entry => not answers.has(entry.number - 1))
      .map(entry => "{entry.heading()}: left out, as only the student has it\n")
      .sorted()
}

test "a right answer earns its links, whatever else is skipped, added, moved or retitled" (
  hers: (Few<Drawn>, Title, Few<Drawn>),
  theirs: (Few<Drawn>, Title, Few<Drawn>),
) {
  var files = List<Text>()
  for (before, title, after) in [hers, theirs] {
    (opening, closing) = (
      before.map(drawn => "{drawn.title.line}\n[S {drawn.verse.typed}]\n").join(""),
      after.map(drawn => "{drawn.title.line}\n[S {drawn.verse.typed}]\n").join(""),
    )
    files.push("{opening}{title.line}\n[S [V ω] ω ω ω ω ω ω]\n{closing}")
  }

  heading = if hers.1 == :untitled { "Sentence {hers.0.size + 1}" } else { "{hers.1.line[2..]}" }
  expect compared(files[0], files[1]).has("{heading}: 7 of 7 links agree")
}

test "the student's extras come last, and together if they share a title" {
  expect compared("= A\n[S α]", "= B\n[S β]\n= C\n[S γ]\n= A\n[S α]\n= b\n[S δ]")
      .map(line => line.cut(':').0)
    == ["A", "B", "b", "C", "Total", "false"]
}

const warning: Text = "  More than eight words are supplied, so this score may be too low."

test "a score has the warning just when a link or a role is wrong, past eight supplied words" {
  counts = [0, 8, 9, 12]
  (hers, theirs, answer) = (each(counts), each(counts), each(Answer.all))
  lines = compared(
    "[S [V α] {"* ".repeat(hers)}[NP:subject β γ]]",
    answer.text.replace("[V α]", "[V α] {"* ".repeat(theirs)}"),
  )
  supplied = if answer == :extra_word { theirs + 1 } else { theirs }
  is_compared = answer is not :miscopied | :reported | :missing
  has_mistake = hers != supplied or answer is :other_link | :other_role
  is_due = is_compared and has_mistake and (hers > 8 or supplied > 8)
  expect lines.find(warning) == if is_due { some(1) } else { none }
}
