// Works out which of a student's words is which of the teacher's. Written words pair by position.
// A supplied word has no position and its spelling is a guess, so it pairs by its links.
import ./analysis { Analysis }
import ./likeness { Free, trait_count }
import ./words { Word, are_numbered }

// The first position at which the two texts differ, and the word that each has there.
pub data OtherText { position: Size, teacher: Text?, student: Text? }

pub type Pairs { pub readonly to_student: List<Size?>, pub readonly to_teacher: List<Size?> }
  // No word has two counterparts.
  claim every hers, paired in @to_student {
    if paired is some(theirs) { theirs < @to_teacher.size and @to_teacher[theirs] == hers }
  }
  claim every theirs, paired in @to_teacher {
    if paired is some(hers) { hers < @to_student.size and @to_student[hers] == theirs }
  }

// Pairs two words if both are free, and says whether it did.
fn Pairs.add(edit self, hers: Size, theirs: Size) -> Bool {
  if @to_student[hers] is not none or @to_teacher[theirs] is not none { return false }

  @to_student[hers] = theirs
  @to_teacher[theirs] = hers
  true
}

// The student has the same word depend on the same word, and agrees on whether it's a conjunct.
pub spec fn has_same_link(teacher: Analysis, student: Analysis, pairs: Pairs, word: Int) -> Bool {
  pairs.to_student[word] is some(theirs)
    and (teacher.functions[word].part == :conjunct) == (student.functions[theirs].part == :conjunct)
    and match student.tree.heads[theirs] {
      some(head) => pairs.to_teacher[head] is some(hers) and teacher.tree.heads[word] == hers
      none => word == teacher.tree.root
    }
}

pub spec fn agreeing_links(teacher: Analysis, student: Analysis, pairs: Pairs) -> Int {
  range_list(0, teacher.words.size).count(word => has_same_link(teacher, student, pairs, word))
}

pub fn Pairs.agrees(self, teacher: Analysis, student: Analysis, word: Size) -> Bool {
  proved require @to_student.size == teacher.words.size and @to_teacher.size == student.words.size
  claim result == has_same_link(teacher, student, self, word)

  theirs = @to_student[word] else return false
  has_same_head = match (teacher.tree.heads[word], student.tree.heads[theirs]) {
    (some(her_head), some(their_head)) => @to_student[her_head] == their_head
    (none, none) => true
    else => false
  }

  has_same_head and teacher.functions[word].is_conjunct() == student.functions[theirs].is_conjunct()
}

// A written word's counterpart is the written word at the same position.
spec fn pairs_by_position(words: [Word], others: [Word], counterparts: [Size?]) -> Bool {
  counterparts.size == words.size and every at, word in words {
    if word.origin == :written {
      counterparts[at] is some(other)
        and other < others.size
        and others[other].origin == :written
        and others[other].number == word.number
    }
  }
}

// No pair has been undone.
spec fn Pairs.keeps(self, earlier: Pairs) -> Bool {
  @to_student.size == earlier.to_student.size
    and @to_teacher.size == earlier.to_teacher.size
    and every hers, paired in earlier.to_student { paired is none or @to_student[hers] == paired }
}

pub fn pair(teacher: Analysis, student: Analysis) -> Pairs {
  claim if succeeds {
    pairs_by_position(teacher.words, student.words, result.to_student)
      and pairs_by_position(student.words, teacher.words, result.to_teacher)
  }

  // The words at each position are the same, but for punctuation, case and how accents are encoded.
  claim if succeeds {
    every hers, word in teacher.words {
      if word.origin == :written and result.to_student[hers] is some(theirs) {
        word.key() == student.words[theirs].key()
      }
    }
  }

  hers = written_words(teacher.words)
  theirs = written_words(student.words)
  check_same_text(teacher.words, hers, student.words, theirs)
  var pairs = pair_in_order(hers, teacher.words.size, theirs, student.words.size)
  pair_by_dependents(edit pairs, teacher, student)
  pair_by_heads(edit pairs, teacher, student)

  // What's left can't agree with anything. One that's spelled alike is then one mistake, and not
  // two.
  pair_alike(
    edit pairs,
    unpaired(pairs.to_student),
    unpaired(pairs.to_teacher),
    word => teacher.words[word].key(),
    word => student.words[word].key(),
  )
  pairs
}

fn check_same_text(teacher: [Word], hers: [Size], student: [Word], theirs: [Size]) {
  proved require lists_written(teacher, hers) and lists_written(student, theirs)
  claim succeeds
    == (hers.size == theirs.size
      and every at, word in hers { teacher[word].key() == student[theirs[at]].key() })

  for at in 0..max(hers.size, theirs.size) {
    if at < hers.size
        and at < theirs.size
        and teacher[hers[at]].key() == student[theirs[at]].key() {
      continue
    }

    fail OtherText {
      position: at + 1,
      teacher: hers.get(at).map(word => teacher[word].shown()),
      student: theirs.get(at).map(word => student[word].shown()),
    }
  }
}

// `written` has the index of the word at each position.
spec fn lists_written(words: [Word], written: [Size]) -> Bool {
  (every position, at in written {
    at < words.size and words[at].origin == :written and words[at].number == position + 1
  })
    and every at, word in words {
      if word.origin == :written {
        1 <= word.number <= written.size and written[word.number - 1] == at
      }
    }
}

fn written_words(words: [Word]) -> List<Size> {
  proved require are_numbered(words)
  claim lists_written(words, result)

  var written = List<Size>()
  for at, word in words {
    invariant written.size == words[..at].count(earlier => earlier.origin == :written)
    invariant lists_written(words[..at], written)

    if word.origin == :written { written.push(at) }
  }

  written
}

fn pair_in_order(hers: [Size], her_count: Size, theirs: [Size], their_count: Size) -> Pairs {
  proved require hers.size == theirs.size
  proved require every later in 0..hers.size {
    every earlier in 0..later {
      hers[earlier] != hers[later] and theirs[earlier] != theirs[later]
    }
  }

  claim result.to_student.size == her_count and result.to_teacher.size == their_count
  claim every at, word in hers { word < her_count and result.to_student[word] == theirs[at] }

  var pairs = Pairs {
    to_student: List<Size?>.filled(her_count, none),
    to_teacher: List<Size?>.filled(their_count, none),
  }

  for at, word in hers {
    invariant pairs.to_student.size == her_count and pairs.to_teacher.size == their_count
    invariant every done in 0..at {
      hers[done] < her_count and pairs.to_student[hers[done]] == theirs[done]
    }

    invariant every taken, paired in pairs.to_student { paired is none or hers[..at].has(taken) }

    _ = pairs.add(word, theirs[at])
  }

  pairs
}

fn unpaired(counterparts: [Size?]) -> List<Size> {
  List<Size>.filled_by(counterparts.size, at => at).filter(at => counterparts[at] is none)
}

// Each pair of words votes for pairing their heads, and the most votes win. New pairs vote in turn.
fn pair_by_dependents(edit pairs: Pairs, teacher: Analysis, student: Analysis) {
  claim pairs.keeps(old pairs)

  var voters = List<(Size, Size)>()
  for hers, paired in pairs.to_student {
    if paired is some(theirs) { voters.push((hers, theirs)) }
  }

  while not voters.is_empty() {
    var votes = Map<(Size, Size), Int>()
    for (hers, theirs) in voters {
      her_head = teacher.tree.heads[hers] else continue
      their_head = student.tree.heads[theirs] else continue
      votes.increment((her_head, their_head))
    }

    voters.clear()
    for entry in votes.entry_list().sorted_by(entry => -entry.value) {
      if pairs.add(entry.key.0, entry.key.1) { voters.push(entry.key) }
    }
  }
}

// Pairs the supplied words that hang on paired heads, such as an implied subject. Then it pairs
// misplaced phrases that are all supplied, so that the links inside them still count.
fn pair_by_heads(edit pairs: Pairs, teacher: Analysis, student: Analysis) {
  claim pairs.keeps(old pairs)

  _ = pairs.add(teacher.tree.root, student.tree.root)
  if not pairs.has_free_on_both_sides() { return }

  (hers, theirs) = likeness.describe(teacher, pairs.to_student, student, pairs.to_teacher)
  var heads = List<Size>.filled_by(pairs.to_student.size, word => word)
  var her_strays: List<Size> = [teacher.tree.root], their_strays: List<Size> = [student.tree.root]
  heads.retain(word => pairs.to_student[word] is not none)
  while not heads.is_empty() {
    while heads.pop() is some(head) {
      their_head = pairs.to_student[head] else panic("only paired words are listed")
      (her_words, their_words) = (hers.dependents[head][..], theirs.dependents[their_head][..])
      heads.append(pair_most_alike(edit pairs, hers, her_words, theirs, their_words))
      her_strays.extend(her_words)
      their_strays.extend(their_words)
    }

    her_strays.retain(word => pairs.to_student[word] is none and hers.has_dependents(word))
    their_strays.retain(word => pairs.to_teacher[word] is none and theirs.has_dependents(word))
    heads = pair_most_alike(edit pairs, hers, her_strays, theirs, their_strays)
  }
}

fn Pairs.has_free_on_both_sides(self) -> Bool {
  @to_student.any(paired => paired is none) and @to_teacher.any(paired => paired is none)
}

// Pairs as many of the words as it can, the most alike first and then the tallest. Returns the
// teacher's words that it paired.
fn pair_most_alike(
  edit pairs: Pairs,
  hers: Free,
  her_words: [Size],
  theirs: Free,
  their_words: [Size],
) -> List<Size> {
  claim pairs.keeps(old pairs)

  if her_words.is_empty() or their_words.is_empty() { return [] }

  (her_order, their_order) = (hers.tallest_first(her_words), theirs.tallest_first(their_words))
  for count in reverse 0..=trait_count {
    pair_alike(
      edit pairs,
      her_order,
      their_order,
      word => hers.traits(word)[..count].join(" "),
      word => theirs.traits(word)[..count].join(" "),
    )
  }

  her_words.filter(word => pairs.to_student[word] is not none)
}

// Pairs the free words that have the same key, in order.
fn pair_alike(
  edit pairs: Pairs,
  hers: [Size],
  theirs: [Size],
  her_key: fn(Size) -> Text,
  their_key: fn(Size) -> Text,
) {
  claim pairs.keeps(old pairs)

  var waiting = Map<Text, List<Size>>()
  for word in reverse theirs {
    if pairs.to_teacher[word] is none { waiting.get_or_insert(their_key(word), []).push(word) }
  }

  for word in hers {
    if pairs.to_student[word] is not none { continue }

    edit alike = waiting.get(her_key(word)) else continue
    if alike.pop() is some(counterpart) { _ = pairs.add(word, counterpart) }
  }
}
