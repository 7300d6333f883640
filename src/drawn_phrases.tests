// Draws phrases with coordination, roles, listed words and any amount of interruption, writes them
// as brackets, and works out their links and outlines from README.md alone.
import ./differences
import ./grading
import ./links
import ./outline
import ./phrases
import ./samples { analyzed }

type Few<T> = List<T> where it.size <= 7
type Role = subject | object | cause
type PhraseKind = clause | nominal | coordination
type WordKind = bare | noun | verb | conjunction
type Style = first_conjunct | last_conjunct | last_conjunction

table Spelling | typed: Str | shown: Str {
  plain        | "ω"        | "ω"
  with_comma   | "ω,"       | "ω,"
  quoted       | "« ω » ·"  | "«ω»·"
  escaped      | `\[ω\]\*`  | "[ω]*"
  supplied     | "*ω"       | "(supplied: ω)"
  particle     | "Δὲ"       | "Δὲ"
}

table Listing | line: Str {
  nothing     | ""
  particle    | "postpositives δέ"
  omega       | "postpositives ω"
  both        | "postpositives δέ, ω"
}

data DrawnPhrase { outer: u8, kind: PhraseKind, role: Role? }
data DrawnWord { outer: u8, kind: WordKind, role: Role?, spelling: Spelling }

data Drawing {
  root: PhraseKind,
  phrases: Few<DrawnPhrase>,
  words: Few<DrawnWord>,
  listing: Listing,
}

// The words come first, and then the whole sentence and the other phrases.
data Item { kind: Text, role: Text?, outer: Int? }
data Model { spellings: List<Spelling>, items: List<Item>, style: Style, listing: Listing }

fn model_of(drawing: Drawing, style: Style) -> Model {
  words = drawing.words + [DrawnWord { outer: 1, kind: :verb, role: none, spelling: :plain }]
  var items = words.map(word => Item {
    kind: ["word", "N", "V", "Conj"][Int(word.kind)],
    role: if word.kind == :bare { none } else { word.role?.name },
    outer: words.size + Int(word.outer) % (drawing.phrases.size + 1),
  })

  for at, phrase in [DrawnPhrase { outer: 0, kind: drawing.root, role: none }] + drawing.phrases {
    items.push(Item {
      kind: ["S", "NP", "Coord"][Int(phrase.kind)],
      role: phrase.role?.name,
      outer: if at == 0 { none } else { words.size + Int(phrase.outer) % at },
    })
  }

  Model { spellings: words.map(word => word.spelling), items, style, listing: drawing.listing }
}

fn indexes(count: Int) -> List<Int> { List<Int>.filled_by(count, at => at) }

// The phrases around an item, from the outermost, and then the item.
fn Model.path(self, item: Int) -> List<Int> {
  if @items[item].outer is some(outer) { @path(outer) + [item] } else { [item] }
}

fn Model.words_in(self, item: Int) -> List<Int> {
  indexes(@spellings.size).filter(word => @path(word).has(item))
}

// A phrase that was drawn with no words isn't written, so it's no member.
fn Model.members(self, phrase: Int) -> List<Int> {
  indexes(@items.size)
    .filter(item => @items[item].outer == phrase and not @words_in(item).is_empty())
    .sorted_by(item => @words_in(item)[0])
}

fn Model.label(self, item: Int) -> Text {
  if @items[item].role is some(role) { "{@items[item].kind}:{role}" } else { @items[item].kind }
}

// An interrupted phrase has a tag. Its later pieces repeat its label, or else have just the tag.
fn Model.brackets(self, repeats_labels: Bool) -> Text {
  var text = "", open = List<Int>()
  for word, spelling in @spellings {
    path = @path(word)
    while not path.starts_with(open) {
      _ = open.pop()
      text += "]"
    }

    for phrase in path[open.size..path.size - 1] {
      inside = @words_in(phrase)
      is_whole = inside[inside.size - 1] - inside[0] < inside.size
      label = if inside[0] == word or repeats_labels { @label(phrase) } else { "" }
      text += if is_whole { " [{label}" } else { " [{label}@{phrase}" }
      open.push(phrase)
    }

    is_bare = @items[word].kind == "word"
    text += if is_bare { " {spelling.typed}" } else { " [{@label(word)} {spelling.typed}]" }
  }

  text + "]".repeat(open.size)
}

fn Model.rules(self) -> Text {
  """
    clause S led by V, first :subject, last word, first S
    phrase NP led by last N:object, first N, last NP, first word, last V
    coordination Coord joined by Conj, word led by {@style.name.replace("_", " ")}, first conjunct
    {@listing.line}
    """
}

fn Model.part(self, item: Int) -> Text {
  outer = @items[item].outer else return ""
  if @items[outer].kind != "Coord" { return "" }
  if @items[item].kind is "Conj" | "word" { "conjunction" } else { "conjunct" }
}

fn Model.in_part(self, phrase: Int, part: Str) -> List<Int> {
  @members(phrase).filter(member => @part(member) == part)
}

fn Model.is_a(self, item: Int, kind: Str) -> Bool {
  @items[item].kind == kind
    or (@in_part(item, "conjunct").first() is some(first) and @is_a(first, kind))
}

fn Model.of_kind(self, phrase: Int, kind: Str) -> List<Int> {
  @members(phrase).filter(member => @is_a(member, kind))
}

// The member that leads a phrase by the rules above.
fn Model.lead(self, phrase: Int) -> Int? {
  members = @members(phrase)
  if members is [only] and only < @spellings.size and @items[only].kind == "word" { return only }

  match @items[phrase].kind {
    "S" if @of_kind(phrase, "V").size > 1 => none
    "S" => @of_kind(phrase, "V").first()
      else members.first_where(member => @items[member].role == "subject")
      else @of_kind(phrase, "word").last()
      else @of_kind(phrase, "S").first()
    "NP" => @of_kind(phrase, "N").last_where(member => @items[member].role == "object")
      else @of_kind(phrase, "N").first()
      else @of_kind(phrase, "NP").last()
      else @of_kind(phrase, "word").first()
      else @of_kind(phrase, "V").last()
    else => match @style {
      :first_conjunct => @in_part(phrase, "conjunct").first()
      :last_conjunct => @in_part(phrase, "conjunct").last()
      :last_conjunction =>
        @in_part(phrase, "conjunction").last() else @in_part(phrase, "conjunct").first()
    }
  }
}

fn Model.undecided(self) -> Int {
  indexes(@items.size).count(item => not @members(item).is_empty() and @lead(item) is none)
}

fn Model.leader(self, item: Int) -> Int {
  if item < @spellings.size { item } else { @leader(@lead(item) else panic("it's decided")) }
}

fn Model.top(self, word: Int) -> Int {
  @path(word).first_where(item => @leader(item) == word) else panic("a word leads itself")
}

// Of the three kinds only an NP takes its leading member's role, and its rule names `object`.
fn Model.role(self, item: Int) -> Text? {
  if @items[item].role is not none or @items[item].kind != "NP" { return @items[item].role }

  role = @role(@lead(item) else panic("it's decided"))
  if role == "object" { none } else { role }
}

fn Model.is_listed(self, word: Int) -> Bool {
  match @spellings[word] {
    :supplied => false
    :particle => @listing is :particle | :both
    else => @listing is :omega | :both
  }
}

fn Model.head(self, word: Int) -> Int? {
  if @is_listed(word)
      and @path(word).last_where(item => @items[item].kind == "S") is some(clause)
      and @leader(clause) != word
      and not @path(word).any(item => @leader(item) == word and @part(item) != "") {
    return @leader(clause)
  }

  top = @top(word)
  phrase = try @items[top].outer
  conjuncts = @in_part(phrase, "conjunct")
  if @part(top) != "conjunction" or conjuncts.is_empty() { return @leader(phrase) }

  for later in word + 1..@spellings.size {
    if conjuncts.first_where(conjunct => @path(later).has(conjunct)) is some(next) {
      return @leader(next)
    }
  }

  @leader(conjuncts[conjuncts.size - 1])
}

fn Model.name(self, word: Int) -> Text {
  is_supplied = @spellings[word] == :supplied
  count = @spellings[..word + 1].count(spelling => (spelling == :supplied) == is_supplied)
  "{if is_supplied { "s" } else { "" }}{count} {@spellings[word].shown}"
}

fn Model.row(self, word: Int) -> Text {
  link = if @head(word) is some(head) { "→ {@name(head)}" } else { "root" }
  function = [@part(@top(word)), @role(@top(word)) else ""].filter(part => part != "").join(":")
  "{@name(word)} {link} {function}".trim()
}

test "the links and roles are the ones that the rules give" (drawing: Drawing, style: Style) {
  model = model_of(drawing, style)
  found = analyzed(
    model.brackets(each(false, true)),
    model.rules(),
  ) catch phrases.Refusal(refusal) {
    expect refusal.problems.size == model.undecided()
    expect refusal.problems.all(problem => problem.message.starts_with("no leading word"))
    return
  }

  expect model.undecided() == 0
  expect links.text(found).lines().map(line => line.words().list().join(" "))
    == indexes(model.spellings.size).map(word => model.row(word))
}

test "listing words changes no unlisted word's link, and no word's role" (
  drawing: Drawing,
  style: Style,
) {
  model = model_of(drawing, style)
  if model.undecided() > 0 { return }

  before = analyzed(model.brackets(true), Model { ..model, listing: :nothing }.rules())
  after = analyzed(model.brackets(true), model.rules())
  expect after.functions == before.functions
  expect after.constituents == before.constituents and after.tree.leaders == before.tree.leaders
  for word, head in after.tree.heads {
    expect model.is_listed(word) or head == before.tree.heads[word]
  }
}

test "respelling the supplied words changes no link, whatever is listed" (
  drawing: Drawing,
  style: Style,
) {
  model = model_of(drawing, style)
  if model.undecided() > 0 { return }

  text = model.brackets(true)
  expect analyzed(text.replace("*ω", "*δέ"), model.rules()).tree.heads
    == analyzed(text, model.rules()).tree.heads
}

test "a grade shows just the words whose head, coordination or role differs" (
  drawing: Drawing,
  style: Style,
  shift: u8,
  role: Role?,
) {
  written = drawing.words.filter(word => word.spelling != :supplied)
  hers = model_of(Drawing { ..drawing, words: written }, style)
  moved = written.map(word => DrawnWord {
    ..word,
    outer: word.outer +% shift,
    role,
    spelling: if word.spelling == :particle { :particle } else { :plain },
  })

  theirs = model_of(Drawing { ..drawing, words: moved }, style)
  if hers.undecided() + theirs.undecided() > 0 { return }

  var expected = grading.Score { links: hers.spellings.size }, shown = List<Int?>()
  for word in indexes(hers.spellings.size) {
    (her_top, their_top) = (hers.top(word), theirs.top(word))
    if hers.head(word) != theirs.head(word)
        or (hers.part(her_top) == "conjunct") != (theirs.part(their_top) == "conjunct") {
      shown.push(word + 1)
      continue
    }

    expected.agreed += 1
    if hers.role(her_top) is some(wanted) and theirs.role(their_top) != wanted {
      expected.other_roles += 1
      shown.push(word + 1)
    }
  }

  teacher = analyzed(hers.brackets(true), hers.rules())
  grade = grading.grade(teacher, analyzed(theirs.brackets(false), hers.rules()))
  rows = differences.text(teacher, grade)
  expect grade.score == expected
  expect rows.lines().filter_map(line => line.words().first()?.to_int()).map(id => some(id))
    == shown
}

// It's a clause or a coordination with one, or is led by either.
fn Model.has_clause(self, item: Int) -> Bool {
  @items[item].kind == "S"
    or @in_part(item, "conjunct").any(conjunct => @has_clause(conjunct))
    or (item >= @spellings.size and @has_clause(@lead(item) else panic("it's decided")))
}

fn Model.is_outlined_as_clause(self, word: Int) -> Bool {
  top = @top(word)
  @has_clause(top)
    or (@part(top) == "conjunct"
      and @items[top].outer is some(phrase)
      and @in_part(phrase, "conjunct").any(conjunct => @has_clause(conjunct)))
}

// The leading word of the clause or phrase whose line a word is on.
fn Model.block(self, word: Int, detail: outline.Detail) -> Int {
  head = @head(word) else return word
  has_own_line =
    @is_outlined_as_clause(word) or (detail == :phrases and @is_outlined_as_clause(head))
  if has_own_line { word } else { @block(head, detail) }
}

// Returns each line as a ω for each of its words, with its ellipses.
fn Model.outline(self, detail: outline.Detail) -> List<Text> {
  blocks = indexes(@spellings.size).map(word => @block(word, detail))
  var lines = List<Text>()
  for word, block in blocks {
    if blocks.get(word - 1) != block {
      lines.push(if blocks[..word].has(block) { "…" } else { "" })
    }

    is_interrupted = blocks.get(word + 1) != block and blocks[word + 1..].has(block)
    lines[lines.size - 1] += if is_interrupted { "ω…" } else { "ω" }
  }

  lines
}

test "an outline breaks its lines and has ellipses just where its clauses do" (
  drawing: Drawing,
  style: Style,
) {
  // Half of the time the whole sentence is a coordination, so that many have mixed conjuncts.
  model = model_of(Drawing { ..drawing, root: each(drawing.root, PhraseKind.coordination) }, style)
  if model.undecided() > 0 { return }

  detail = each(outline.Detail.all)
  printed = outline.text(analyzed(model.brackets(true), model.rules()), detail).replace("Δὲ", "ω")
  expect printed.lines().map(line => line.char_list().filter(c => c is 'ω' | '…'))
    == model.outline(detail).map(line => line.char_list())
}
