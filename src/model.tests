// Draws a tree of links with any amount of crossing, writes it as brackets, and expects the same
// tree back. Nothing here shares code with the linking.
import ./analysis { Analysis }
import ./differences
import ./grading
import ./links
import ./outline
import ./phrases
import ./samples { analyzed }

pub type Few<T> = List<T> where it.size <= 12
pub data Draw { head: u8, place: u8, is_supplied: Bool, is_clause: Bool }
data Model { spelling: Text, head: Int?, is_supplied: Bool, is_clause: Bool }

const model_rules: Text = "clause S led by H\nphrase P led by H"

// Each new word hangs on an earlier one, and then they're shuffled.
fn model_of(draws: [Draw]) -> List<Model> {
  all = copy draws + [Draw { head: 0, place: 128, is_supplied: false, is_clause: false }]
  order = List.filled_by(all.size, at => at).sorted_by(at => all[at].place)
  order.map(at => Model {
    spelling: "ω{at}",
    head: if at == 0 { none } else { order.find(Int(all[at].head) % at) },
    is_supplied: all[at].is_supplied,
    is_clause: all[at].is_clause,
  })
}

fn opening(model: [Model], at: Int) -> Text {
  tag = if model.any(word => word.head == at) { "@{at}" } else { "" }
  "[{if model[at].is_clause { "S" } else { "P" }}{tag}"
}

// With `repeats_labels`, each word stands in a labeled piece of every phrase above it. Otherwise
// each phrase is labeled once, and stands in a bare piece of the phrase above.
fn brackets(model: [Model], repeats_labels: Bool) -> Text {
  root = model.find_where(word => word.head is none) else panic("a model has a root")
  var pieces = List<Text>()
  for at, word in model {
    var piece = "[H {if word.is_supplied { "*" } else { "" }}{word.spelling}]", inner: Int = at
    while model[inner].head is some(head) {
      piece = "{opening(model, inner)} {piece}]"
      if not repeats_labels {
        piece = "[@{head} {piece}]"
        break
      }

      inner = head
    }

    pieces.push(piece)
  }

  // The root's tag needs a second piece.
  tagged = if model.size > 1 { "[@{root} {pieces.join(" ")}]" } else { pieces[0] }
  "{opening(model, root)} {tagged}]"
}

fn shown(word: Model) -> Text {
  if word.is_supplied { "(supplied: {word.spelling})" } else { word.spelling }
}

fn id(model: [Model], at: Int) -> Text {
  count = model[..at + 1].count(word => word.is_supplied == model[at].is_supplied)
  if model[at].is_supplied { "s{count}" } else { "{count}" }
}

test "the table of links is the tree that was drawn" (draws: Few<Draw>, repeats_labels: Bool) {
  model = model_of(draws)
  table_text = links.text(analyzed(brackets(model, repeats_labels), model_rules))
  expect table_text.lines().map(line => line.words().list().join(" "))
    == List.filled_by(model.size, at => {
      link = if model[at].head is some(head) {
        "→ {id(model, head)} {shown(model[head])}"
      } else {
        "root"
      }

      "{id(model, at)} {shown(model[at])} {link}"
    })
}

test "an outline has each word once, in order, indented by the clauses above it" (
  draws: Few<Draw>,
) {
  model = model_of(draws)
  var expected = List<Text>(), printed = List<Text>()
  for at, word in model {
    var depth = 0, inner: Int = at
    while model[inner].head is some(head) {
      if model[inner].is_clause { depth += 1 }
      inner = head
    }

    expected.push("{depth} {if word.is_supplied { "supplied " } else { "" }}{word.spelling}")
  }

  output = outline.text(analyzed(brackets(model, false), model_rules), :clauses)
    .replace("(supplied: ", "*")
    .replace(")", "")
  starts = output.lines().map(
    line => line.char_list().find_where(c => c is 'ω' | '…' | '*') else panic("a line has a word")
  )
  margin = starts.min() else panic("an outline has a line")
  for at, line in output.lines() {
    for part in line.words() {
      if part.contains("ω") {
        printed.push("{(starts[at] - margin) / 4} {part.replace("*", "supplied ")}")
      }
    }
  }

  expect printed == expected
}

test "the score counts the words that have the same head" (draws: Few<Draw>, shift: u8) {
  hers = model_of(draws.map(draw => Draw { ..draw, is_supplied: false }))
  theirs =
    model_of(draws.map(draw => Draw { ..draw, is_supplied: false, head: draw.head +% shift }))
  teacher = analyzed(brackets(hers, true), model_rules)
  grade = grading.grade(teacher, analyzed(brackets(theirs, false), model_rules))
  rows = differences.text(teacher, grade)
  wrong = List.filled_by(hers.size, at => at).filter(at => hers[at].head != theirs[at].head)
  expect grade.score == grading.Score { agreed: hers.size - wrong.size, links: hers.size }
  expect rows.lines().last_items(wrong.size).map(line => line.words().first()?.to_int())
    == wrong.map(at => some(at + 1))
}

pub fn with_supplied_moved(draws: [Draw]) -> List<Draw> {
  draws.map(draw => Draw { ..draw, place: if draw.is_supplied { ~draw.place } else { draw.place } })
}

test "moving and respelling the supplied words costs nothing" (draws: Few<Draw>) {
  respelled = brackets(model_of(with_supplied_moved(draws)), false).replace("*ω", "*ψ")
  grading.Grade { score, .. } = grading.grade(
    analyzed(brackets(model_of(draws), true), model_rules),
    analyzed(respelled, model_rules),
  )
  expect score == grading.Score { agreed: draws.size + 1, links: draws.size + 1 }
}

table Step            | text: Str {
  clause              | "[S α"
  phrase              | "[P"
  coordination        | "[Coord"
  first_piece         | "[P@a α"
  tagged_coordination | "[Coord@a [P α]"
  other_piece         | "[@a"
  conjunction         | "[C α]"
  word                | "α"
  supplied            | "*"
  close               | "]"
}

test "any markup is either reported or gives one tree" (steps: List<Step>) {
  var text = "[S α", depth = 1
  for step in steps {
    if step == :close and depth == 1 { continue }
    text += " {step.text}"
    depth += step.text.count("[") - step.text.count("]")
  }

  leader = each("first conjunct", "last conjunct", "first conjunction, last conjunct")
  rules = "clause S led by first word\nphrase P led by last S, first word, first P\n"
    + "coordination Coord joined by C led by {leader}"
  found = analyzed(text + " α]".repeat(depth), rules) catch phrases.Refusal(_) { return }
  written = text.count("α") + depth
  expect found.words.size == written + text.count("*")
  expect found.tree.heads.count(head => head is none) == 1
  expect outline.text(found, each(outline.Detail.all)).count("α") == written
  expect grading.grade(found, found).score.is_perfect()
}

// The second tree has the same written words as the first, and its own supplied ones.
pub fn other_tree(draws: [Draw], extras: [Draw], shift: u8) -> List<Draw> {
  draws.map(draw => Draw {
    ..draw,
    head: if draw.is_clause { draw.head +% shift } else { draw.head },
  }) + extras.map(draw => Draw { ..draw, is_supplied: true })
}

// Writes a drawn tree with all of its written words alike, and its supplied ones from a short list.
pub fn analysis_of(draws: [Draw], spellings: [u8] = []) -> Analysis {
  var model = model_of(draws)
  for at, edit word in model {
    word.spelling = if word.is_supplied and at < spellings.size {
      "ψ{spellings[at] % 4}"
    } else {
      "ω"
    }
  }

  analyzed(brackets(model, false), model_rules)
}

test "where the supplied words are typed doesn't change a wrong answer's score" (
  draws: Few<Draw>,
  extras: Few<Draw>,
  shift: u8,
) {
  theirs = other_tree(draws, extras, shift)
  score = grading.grade(analysis_of(draws), analysis_of(theirs)).score
  expect grading.grade(analysis_of(draws), analysis_of(with_supplied_moved(theirs))).score == score
  expect grading.grade(analysis_of(with_supplied_moved(draws)), analysis_of(theirs)).score == score
}

test "spelling never changes how many links agree" (
  draws: Few<Draw>,
  extras: Few<Draw>,
  shift: u8,
  spellings: ([u8; 13], [u8; 25]),
) {
  theirs = other_tree(draws, extras, shift)
  expect grading.grade(
    analysis_of(draws, spellings.0),
    analysis_of(theirs, spellings.1),
  ).score.agreed == grading.grade(analysis_of(draws), analysis_of(theirs)).score.agreed
}
