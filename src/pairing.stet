// Works out which of a student's words is which of the teacher's. Written words pair by position.
// A supplied word has no position and its spelling is a guess, so it pairs by its links.
import ./analysis { Analysis }
import ./words { Word }

// The first position at which the two texts differ, and the word that each has there.
pub data OtherText { position: Size, teacher: Text?, student: Text? }

pub type Pairs { pub readonly to_student: List<Size?>, pub readonly to_teacher: List<Size?> }
  // No word has two counterparts.
  claim every hers, paired in @to_student {
    if paired is some(theirs) { theirs < @to_teacher.size and @to_teacher[theirs] == hers }
  }
  claim every theirs, paired in @to_teacher {
    if paired is some(hers) { hers < @to_student.size and @to_student[hers] == theirs }
  }

// Pairs two words if both are free, and says whether it did.
fn Pairs.add(edit self, hers: Size, theirs: Size) -> Bool {
  if @to_student[hers] is not none or @to_teacher[theirs] is not none { return false }

  @to_student[hers] = theirs
  @to_teacher[theirs] = hers
  true
}

pub fn pair(teacher: Analysis, student: Analysis) -> Pairs {
  var pairs = Pairs {
    to_student: List<Size?>.filled(teacher.words.size, none),
    to_teacher: List<Size?>.filled(student.words.size, none),
  }

  written = match_written(teacher.words, student.words)
  for (hers, theirs) in written { _ = pairs.add(hers, theirs) }

  pair_by_dependents(edit pairs, teacher, student, written)
  pair_by_heads(edit pairs, teacher, student)

  // What's left is linked differently. One that's spelled alike is then one mistake, and not two.
  pair_alike(
    edit pairs,
    unpaired(pairs.to_student),
    unpaired(pairs.to_teacher),
    word => teacher.words[word].key(),
    word => student.words[word].key(),
  )
  pairs
}

fn match_written(teacher: [Word], student: [Word]) -> List<(Size, Size)> {
  hers = written_words(teacher)
  theirs = written_words(student)
  for at in 0..max(hers.size, theirs.size) {
    if at < hers.size
        and at < theirs.size
        and teacher[hers[at]].key() == student[theirs[at]].key() {
      continue
    }

    fail OtherText {
      position: at + 1,
      teacher: hers.get(at).map(word => teacher[word].shown()),
      student: theirs.get(at).map(word => student[word].shown()),
    }
  }

  List.filled_by(hers.size, at => (hers[at], theirs[at]))
}

fn written_words(words: [Word]) -> List<Size> {
  List<Size>.filled_by(words.size, at => at).filter(at => words[at].origin == :written)
}

pub fn unpaired(counterparts: [Size?]) -> List<Size> {
  List<Size>.filled_by(counterparts.size, at => at).filter(at => counterparts[at] is none)
}

// Each pair of words votes for pairing their heads, and the most votes win. New pairs vote in turn.
fn pair_by_dependents(
  edit pairs: Pairs,
  teacher: Analysis,
  student: Analysis,
  take written: List<(Size, Size)>,
) {
  var voters = written
  while not voters.is_empty() {
    var votes = Map<(Size, Size), Int>()
    for (hers, theirs) in voters {
      her_head = teacher.tree.heads[hers] else continue
      their_head = student.tree.heads[theirs] else continue
      votes.increment((her_head, their_head))
    }

    voters.clear()
    for entry in votes.entry_list().sorted_by(entry => -entry.value) {
      if pairs.add(entry.key.0, entry.key.1) { voters.push(entry.key) }
    }
  }
}

// Pairs the supplied words that hang on paired heads, such as an implied subject. Where a head has
// several, the most alike go first.
fn pair_by_heads(edit pairs: Pairs, teacher: Analysis, student: Analysis) {
  _ = pairs.add(teacher.tree.root, student.tree.root)
  her_dependents = free_dependents(teacher, pairs.to_student)
  their_dependents = free_dependents(student, pairs.to_teacher)
  var known_shapes = Map<List<(Size, Bool)>, Size>()
  her_shapes = number_shapes(teacher, her_dependents, edit known_shapes)
  their_shapes = number_shapes(student, their_dependents, edit known_shapes)
  for head in teacher.tree.heads_first() {
    hers = her_dependents.get(head) else continue
    their_head = pairs.to_student[head] else continue
    theirs = their_dependents.get(their_head) else continue
    for count in reverse 0..=trait_count {
      pair_alike(
        edit pairs,
        hers,
        theirs,
        word => traits(teacher, her_shapes, word)[..count].join(" "),
        word => traits(student, their_shapes, word)[..count].join(" "),
      )
    }
  }
}

fn free_dependents(found: Analysis, counterparts: [Size?]) -> Map<Size, List<Size>> {
  var dependents = Map<Size, List<Size>>()
  for word in unpaired(counterparts) {
    if found.tree.heads[word] is some(head) { dependents.get_or_insert(head, []).push(word) }
  }

  dependents
}

// Gives two words the same number if the free words below them are linked alike, in any order.
fn number_shapes(
  found: Analysis,
  dependents: Map<Size, List<Size>>,
  edit known: Map<List<(Size, Bool)>, Size>,
) -> List<Size> {
  var shapes = List<Size>.filled(found.words.size, 0)
  for word in reverse found.tree.heads_first() {
    var below = List<(Size, Bool)>()
    if dependents.get(word) is some(free) {
      below = free
        .map(dependent => (shapes[dependent], found.functions[dependent].is_conjunct()))
        .sorted()
    }

    next = known.size
    shapes[word] = known.get_or_insert(below, next)
  }

  shapes
}

const trait_count = 4

// What tells supplied siblings apart, from the most telling to the least.
fn traits(found: Analysis, shapes: [Size], word: Size) -> [Text; trait_count] {
  function = found.functions[word]
  [
    "{shapes[word]}",
    "{function.is_conjunct()}",
    function.label.role else "",
    found.words[word].key(),
  ]
}

// Pairs the free words that have the same key, in order.
fn pair_alike(
  edit pairs: Pairs,
  hers: [Size],
  theirs: [Size],
  her_key: fn(Size) -> Text,
  their_key: fn(Size) -> Text,
) {
  var waiting = Map<Text, List<Size>>()
  for word in reverse theirs {
    if pairs.to_teacher[word] is none { waiting.get_or_insert(their_key(word), []).push(word) }
  }

  for word in hers {
    if pairs.to_student[word] is not none { continue }

    edit alike = waiting.get(her_key(word)) else continue
    if alike.pop() is some(counterpart) { _ = pairs.add(word, counterpart) }
  }
}
