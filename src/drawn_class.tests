// Draws a class, and tallies it as the teacher did by hand: from what `compare` prints for each
// student. Nothing here shares code with the tallying.
import ./class { Student }
import ./compare
import ./document { Document, Entry }
import ./rules

const drawn_rules: Text = """
  phrase F led by first W, first F, first L
  phrase L led by last W, last F, last L
  coordination Coord joined by C led by first conjunct
  """

// A way to type a word, which stands where the _ is.
table Markup  | text: Str {
  plain       | "[W _]"
  with_comma  | "[W _,]"
  one_role    | "[W:x _]"
  other_role  | "[W:y _]"
  conjunction | "[C:y _]"
  leads       | "[F [W _]"
  follows     | "[L:x [W _]"
  coordinates | "[Coord [W _]"
  closes      | "[W _]]"
  after_verb  | "[W *ἦν] [W _]"
  before_star | "[W _] [W:x *]"
  many_stars  | "[W _] * * * * * * * * *"
}

type Place = Int where 0 <= it < 4

type Attempt =
  | right
  | changed(Place, Markup)
  | changed_twice(Place, Markup, Place, Markup)
  | miscopied
  | reported
  | missing

data Paper { attempts: [Attempt; 2], has_extra: Bool }

// None stands for a file that isn't read.
type Papers = List<Paper?> where it.size <= 8

fn sentence(title: Int, markup: [Markup]) -> Text {
  var text = "= {title}\n[F", depth = 1
  for at, way in markup {
    typed = (if way == :closes and depth == 1 { Markup.plain } else { way }).text
    depth += typed.count("[") - typed.count("]")
    text += " {typed.replace("_", "ω{title}{at}")}"
  }

  "{text}{"]".repeat(depth)}\n"
}

fn attempted(title: Int, hers: [Markup; 4], attempt: Attempt) -> Text {
  var markup = hers
  match attempt {
    :right => {}
    :changed(at, way) => markup[at] = way
    :changed_twice(at, way, other_at, other_way) => {
      markup[at] = way
      markup[other_at] = other_way
    }
    :miscopied => return sentence(title, hers[..3])
    :reported => return sentence(title, hers).replace("\n[F", "\n[X *")
    :missing => return ""
  }

  sentence(title, markup)
}

// A line's cells are parted by two spaces or more.
fn cells(line: Str) -> List<Text> {
  line.split_text("  ").filter(cell => not cell.is_blank()).map(cell => "{cell.trim()}")
}

// Splits a link such as "→ 2 β as conjunct:x" into its head, whether it's a conjunct, and its role.
fn parts_of(link: Str) -> (Text, Bool, Text?) {
  (head, some(function)) = link.cut_text(" as ") else return (link, false, none)
  role = function.split(':').first_where(name => name == "x" or name == "y")
  (head, function.split(':').has("conjunct"), role.map(name => "{name}"))
}

fn answer_in(row: [Text], entry: Entry) -> Text {
  (head, is_conjunct, role) = parts_of(row[3])
  var answer: Text = if head.starts_with("→ +") { "→ + (supplied)" } else { head }
  for word in entry.words {
    if head.starts_with("→ {word.id()} ") { answer = "→ {word.id()} {word.shown()}" }
  }

  var after = List<Text>()
  if is_conjunct { after.push("conjunct") }
  if parts_of(row[2]).2 is not none and role is some(name) { after.push(name) }
  if after.is_empty() { answer } else { "{answer} as {after.join(":")}" }
}

// What `compare` printed for one student, as the lines of each section.
data Printout { name: Text, sections: List<List<Text>> }

fn score_by_hand(printout: Printout, sentences: Int) -> List<Text> {
  total = printout.sections[printout.sections.size - 1][0].trim_prefix("Total: ")
  [some(agreed), _, some(links), ..] = total.words().map(word => word.to_int()) else {
    panic("a total begins with its two numbers")
  }

  percentage = if links == 0 { "" } else { "{agreed * 100 / links}%, " }
  warnings = printout.sections.flat_map(lines => lines.filter(line => line.contains("too low")))
  extras = printout.sections[sentences..printout.sections.size - 1].map(lines => lines[0])
  ["{printout.name}: {percentage}{total}"] + warnings.first_items(1) + extras
}

data Mistake { name: Text, row: List<Text>, answer: Text }

fn section_by_hand(entry: Entry, printouts: [Printout]) -> List<Text> {
  at = entry.number - 1
  if entry.analysis is none {
    return ["{at}: left out, as the teacher's sentence wasn't analyzed"]
  }

  right = printouts.count(printout => printout.sections[at].size == 1)
  var lines: List<Text> = ["{at}: {right} of {printouts.size} right"], mistakes = List<Mistake>()
  for printout in printouts {
    for row in printout.sections[at].map(line => cells(line)) {
      if row.size == 4 and row[0] != "+" {
        mistakes.push(Mistake { name: printout.name, row, answer: answer_in(row, entry) })
      }
    }
  }

  if not mistakes.is_empty() { lines.push("word  teacher  missed  student  who") }
  for missed in reverse 1..=printouts.size {
    for word in entry.words {
      made = mistakes.filter(mistake => mistake.row[0] == word.id())
      if made.size == missed { lines.append(rows_by_hand(made)) }
    }
  }

  for (label, sign) in [
    ("Extra supplied words", "  + "),
    ("Missing", "  The student doesn't have"),
    ("Miscopied", "  The texts differ"),
    ("Not analyzed", "  The student's sentence wasn't"),
  ] {
    named = printouts.filter(one => one.sections[at].any(line => line.starts_with(sign)))
    if not named.is_empty() {
      lines.push("{label}: {named.map(one => one.name).join(", ")}")
    }
  }

  lines
}

fn rows_by_hand(made: [Mistake]) -> List<Text> {
  var rows = List<Text>()
  for count in reverse 1..=made.size {
    for mistake in made {
      who = made.filter(other => other.answer == mistake.answer).map(other => other.name)
      if who.size == count and who[0] == mistake.name {
        rows.push("{mistake.answer}  {who.join(", ")}")
      }
    }
  }

  rows[0] = "{made[0].row[..3].join("  ")}  {made.size}  {rows[0]}"
  rows
}

test "the report is what the teacher would tally from compare" (
  hers: [[Markup; 4]; 2],
  papers: Papers,
) {
  head_rules = rules.parse(drawn_rules)
  teacher = document.read("t", sentence(0, hers[0]) + sentence(1, hers[1]), head_rules)
  var students = List<Student>(), printouts = List<Printout>(), expected = List<Text>()
  for at, drawn in papers {
    name = "n{9 - at}"
    paper = drawn else {
      students.push(Student { name, marks: none })
      expected.push("{name}: not read")
      continue
    }

    text = attempted(1, hers[1], paper.attempts[1])
      + (if paper.has_extra { sentence(2, hers[0]) } else { "" })
      + attempted(0, hers[0], paper.attempts[0])
    theirs = document.read(name, text, head_rules)
    students.push(Student { name, marks: compare.mark(teacher, theirs) })
    sections = compare.compare(teacher, theirs).text
      .split_text("\n\n")
      .map(section => section.lines().map(line => "{line}"))
    printout = Printout { name, sections }
    expected.append(score_by_hand(printout, teacher.entries.size))
    printouts.push(printout)
  }

  for entry in teacher.entries { expected += [""] + section_by_hand(entry, printouts) }

  expect class.report(teacher, students).lines().map(line => cells(line))
    == expected.map(line => cells(line))
}
