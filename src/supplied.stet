// Pairs the supplied words: by a search if there are few, and otherwise by an estimate. Nothing is
// proved of how well this does, only that it undoes no pair.
part of pairing

fn pair_by_links(written: Pairs, teacher: Side, student: Side) -> Pairs {
  claim result.keeps(written)

  var pairs = written
  if not has_few_free(pairs) { pair_undisputed(edit pairs, teacher, student) }
  if not has_few_free(pairs) { return pair_by_estimate(written, teacher, student) }

  pair_by_search(edit pairs, teacher, student)
  pairs
}

// Pairs the supplied words that have just the same written words depending on them.
fn pair_undisputed(edit pairs: Pairs, teacher: Side, student: Side) {
  claim pairs.keeps(old pairs)

  var hers = Map<Size, Text>(), theirs = Map<Size, Text>()
  for word, paired in pairs.to_student {
    other = paired else continue
    if teacher.tree.heads[word] is some(head) { hers.get_or_insert(head, "").add("{word} ") }
    if student.tree.heads[other] is some(head) { theirs.get_or_insert(head, "").add("{word} ") }
  }

  pair_alike(edit pairs, hers.keys(), theirs.keys(), word => hers[word], word => theirs[word])
}

// This is quick for any number of words, but it can miss the best pairing.
fn pair_by_estimate(written: Pairs, teacher: Side, student: Side) -> Pairs {
  claim result.keeps(written)

  var pairs = written
  pair_by_dependents(edit pairs, teacher, student)
  pair_by_heads(edit pairs, teacher, student)
  pairs
}

// The same, but spelling decides where the links leave a choice.
fn pair_by_links_and_spelling(written: Pairs, teacher: Analysis, student: Analysis) -> Pairs {
  claim result.keeps(written)

  (her_keys, their_keys) = (supplied_keys(teacher.words), supplied_keys(student.words))
  var pairs = pair_by_links(
    written,
    Side { ..unspelled(teacher), keys: her_keys },
    Side { ..unspelled(student), keys: their_keys },
  )

  // What's left can't agree with anything. One that's spelled alike is then one mistake, and not
  // two.
  pair_alike(
    edit pairs,
    unpaired(pairs.to_student),
    unpaired(pairs.to_teacher),
    word => her_keys[word],
    word => their_keys[word],
  )
  pairs
}

fn supplied_keys(words: [Word]) -> List<Text> {
  words.map(word => if word.origin == :supplied { word.supplied_key() } else { "" })
}

fn unpaired(counterparts: [Size?]) -> List<Size> {
  List<Size>.filled_by(counterparts.size, at => at).filter(at => counterparts[at] is none)
}

// Each pair of words votes for pairing their heads, and the most votes win. New pairs vote in turn.
fn pair_by_dependents(edit pairs: Pairs, teacher: Side, student: Side) {
  claim pairs.keeps(old pairs)

  var voters = List<(Size, Size)>()
  for hers, paired in pairs.to_student {
    if paired is some(theirs) { voters.push((hers, theirs)) }
  }

  while not voters.is_empty() {
    var votes = Map<(Size, Size), Int>()
    for (hers, theirs) in voters {
      her_head = teacher.tree.heads[hers] else continue
      their_head = student.tree.heads[theirs] else continue
      votes.increment((her_head, their_head))
    }

    voters.clear()
    for entry in votes.entry_list().sorted_by(entry => -entry.value) {
      if pairs.add(entry.key.0, entry.key.1) { voters.push(entry.key) }
    }
  }
}

// Pairs the supplied words that hang on paired heads, such as an implied subject. Then it pairs
// misplaced phrases that are all supplied, so that the links inside them still count.
fn pair_by_heads(edit pairs: Pairs, teacher: Side, student: Side) {
  claim pairs.keeps(old pairs)

  _ = pairs.add(teacher.tree.root, student.tree.root)
  if not pairs.has_free_on_both_sides() { return }

  (hers, theirs) = likeness.describe(teacher, pairs.to_student, student, pairs.to_teacher)
  var heads = List<Size>.filled_by(pairs.to_student.size, word => word)
  var her_strays: List<Size> = [teacher.tree.root], their_strays: List<Size> = [student.tree.root]
  heads.retain(word => pairs.to_student[word] is not none)
  while not heads.is_empty() {
    while heads.pop() is some(head) {
      their_head = pairs.to_student[head] else panic("only paired words are listed")
      (her_words, their_words) = (hers.dependents[head][..], theirs.dependents[their_head][..])
      heads.append(pair_most_alike(edit pairs, hers, her_words, theirs, their_words))
      her_strays.extend(her_words)
      their_strays.extend(their_words)
    }

    her_strays.retain(word => pairs.to_student[word] is none and hers.has_dependents(word))
    their_strays.retain(word => pairs.to_teacher[word] is none and theirs.has_dependents(word))
    heads = pair_most_alike(edit pairs, hers, her_strays, theirs, their_strays)
  }
}

// Pairs as many of the words as it can, the most alike first and then the tallest. Returns the
// teacher's words that it paired.
fn pair_most_alike(
  edit pairs: Pairs,
  hers: Free,
  her_words: [Size],
  theirs: Free,
  their_words: [Size],
) -> List<Size> {
  claim pairs.keeps(old pairs)

  if her_words.is_empty() or their_words.is_empty() { return [] }

  (her_order, their_order) = (hers.tallest_first(her_words), theirs.tallest_first(their_words))
  for count in reverse 0..=trait_count {
    pair_alike(
      edit pairs,
      her_order,
      their_order,
      word => hers.traits(word)[..count].join(" "),
      word => theirs.traits(word)[..count].join(" "),
    )
  }

  her_words.filter(word => pairs.to_student[word] is not none)
}

// Pairs the free words that have the same key, in order.
fn pair_alike(
  edit pairs: Pairs,
  hers: [Size],
  theirs: [Size],
  her_key: fn(Size) -> Text,
  their_key: fn(Size) -> Text,
) {
  claim pairs.keeps(old pairs)

  var waiting = Map<Text, List<Size>>()
  for word in reverse theirs {
    if pairs.to_teacher[word] is none { waiting.get_or_insert(their_key(word), []).push(word) }
  }

  for word in hers {
    if pairs.to_student[word] is not none { continue }

    edit alike = waiting.get(her_key(word)) else continue
    if alike.pop() is some(counterpart) { _ = pairs.add(word, counterpart) }
  }
}
