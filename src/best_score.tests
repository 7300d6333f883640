// Draws two trees over the same written words, and finds the best that the student can score by
// trying every way to pair their supplied words. Nothing here shares code with the pairing.
import ./grading { Score }
import ./samples { analyzed }

type Few<T> = List<T> where it.size <= 4
type Role = subject | object
type Spelling = one | other
data Link { turn: u8, head: u8, is_conjunct: Bool, role: Role? }
data DrawnWord { link: Link, spelling: Spelling, place: u8 }
data Drawing { written: [Link; 3], supplied: Few<DrawnWord> }

// A tree's written words come first.
data Model { typed: Text, place: Int, head: Int?, is_conjunct: Bool, role: Role? }

const written_count = 3
const model_rules: Text = "phrase P led by H\ncoordination C joined by Conj led by :head"

fn indexes(count: Int) -> List<Int> { List<Int>.filled_by(count, at => at) }

// Each word hangs on one whose turn came earlier.
fn model_of(drawing: Drawing) -> List<Model> {
  links = drawing.written.map(link => link) + drawing.supplied.map(word => word.link)
  order = indexes(links.size).sorted_by(at => (links[at].turn, -at))
  indexes(links.size).map(at => {
    turn = order.find(at) else panic("each word has a turn")
    supplied = drawing.supplied.get(at - written_count)
    Model {
      typed: if supplied is some(word) { "*{word.spelling.name}" } else { "ω" },
      place: if supplied is some(word) { Int(word.place) } else { 64 * (at + 1) },
      head: if turn == 0 { none } else { order[Int(links[at].head) % turn] },
      is_conjunct: turn > 0 and links[at].is_conjunct,
      role: links[at].role,
    }
  })
}

fn Model.role_text(self) -> Text {
  if @role is some(role) { ":{role.name}" } else { "" }
}

// A word leads a phrase P with its plain dependents, in a coordination C with its conjuncts.
fn brackets(model: [Model]) -> Text {
  var text = ""
  for at in indexes(model.size).sorted_by(at => model[at].place) {
    var piece = "[H {model[at].typed}]", around: Int? = at, is_conjunct = false
    while around is some(word) {
      below = model.filter(other => other.head == word)
      phrase_tag = if below.all(other => other.is_conjunct) { "" } else { "@p{word}" }
      tag = if below.is_empty() { "" } else { "@c{word}" }
      if not is_conjunct { piece = "[P:head{phrase_tag} {piece}]" }
      piece = "[C{model[word].role_text()}{tag} {piece}]"
      is_conjunct = model[word].is_conjunct
      around = model[word].head
    }

    text += piece
  }

  root = model.first_where(word => word.head is none) else panic("a tree has a root")
  "[Sentence{root.role_text()} {text}]"
}

// Every way to give each of her words a counterpart of its own, or none.
fn pairings(her_count: Int, their_count: Int) -> List<List<Int?>> {
  if her_count == written_count { return [indexes(written_count).map(at => some(at))] }

  var longer = List<List<Int?>>()
  for pairing in pairings(her_count - 1, their_count) {
    longer.push(pairing + [none])
    for other in written_count..their_count {
      if not pairing.has(other) { longer.push(pairing + [some(other)]) }
    }
  }

  longer
}

// The most links that can agree, and then the fewest of them that can have another role.
fn best_score(hers: [Model], theirs: [Model], choices: [List<Int?>]) -> (Int, Int) {
  var scores = List<(Int, Int)>()
  for pairing in choices {
    var agreed = 0, other_roles = 0
    for at, word in hers {
      other = theirs[pairing[at] else continue]
      head = if word.head is some(above) { some(pairing[above] else continue) } else { none }
      if other.head != head or other.is_conjunct != word.is_conjunct { continue }

      agreed += 1
      if word.role is not none and other.role != word.role { other_roles += 1 }
    }

    scores.push((agreed, other_roles))
  }

  scores.max_by(score => (score.0, -score.1)) else panic("there's always a pairing")
}

fn graded(hers: Str, theirs: Str) -> Score {
  grading.grade(analyzed(hers, model_rules), analyzed(theirs, model_rules)).score
}

test "no pairing of the supplied words would earn more" (teacher: Drawing, student: Drawing) {
  (hers, theirs) = (model_of(teacher), model_of(student))
  score = graded(brackets(hers), brackets(theirs))
  expect (score.agreed, score.other_roles)
    == best_score(hers, theirs, pairings(hers.size, theirs.size))
}

fn written_dependents(model: [Model], word: Int) -> List<Int> {
  indexes(written_count).filter(at => model[at].head == word)
}

test "a long sentence gets the best pairing that keeps words with the same written dependents" (
  teacher: Drawing,
  student: Drawing,
) {
  (hers, theirs) = (model_of(teacher), model_of(student))
  var choices = pairings(hers.size, theirs.size)
  for word in written_count..hers.size {
    own = written_dependents(hers, word)
    for other in written_count..theirs.size {
      if not own.is_empty() and own == written_dependents(theirs, other) {
        choices.retain(pairing => pairing[word] == other)
      }
    }
  }

  opening = "[P [H ω] {"[P [H *] ω]".repeat(12)}"  // 25 more links, which agree
  score = graded("{opening} {brackets(hers)}]", "{opening} {brackets(theirs)}]")
  expect (score.agreed - 25, score.other_roles) == best_score(hers, theirs, choices)
}

fn retyped(model: [Model]) -> List<Model> {
  model.map(word => Model {
    ..word,
    place: if word.typed == "ω" { word.place } else { 255 - word.place },
  })
}

test "where supplied words are typed changes no part of a score" (
  teacher: Drawing,
  student: Drawing,
) {
  (hers, theirs) = (model_of(teacher), model_of(student))
  score = graded(brackets(hers), brackets(theirs))
  expect graded(brackets(retyped(hers)), brackets(theirs)) == score
  expect graded(brackets(hers), brackets(retyped(theirs))) == score
}
