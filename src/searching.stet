// Finds the best pairing of a few supplied words, by trying them all.
part of pairing

// Eight words on each side have 40,320 pairings, and each word more multiplies that. The warning
// in compare.stet spells this number out.
const max_searched = 8

// Says whether the best pairing of the supplied words is sure to be found.
pub fn is_searched_in_full(teacher: Analysis, student: Analysis) -> Bool {
  teacher.words.count(word => word.origin == :supplied) <= max_searched
    and student.words.count(word => word.origin == :supplied) <= max_searched
}

fn has_few_free(pairs: Pairs) -> Bool {
  pairs.to_student.count(paired => paired is none) <= max_searched
    and pairs.to_teacher.count(paired => paired is none) <= max_searched
}

// How well a pairing serves the student. An earlier field outweighs all the later ones.
data Merit { agreed: Int = 0, roles: Int = 0, pairs: Int = 0, spelled_alike: Int = 0 }

Merit is Ordered

type Search {
  teacher: Side,
  student: Side,
  free: List<Size>,              // the teacher's words that are to be paired
  dependents: List<List<Size>>,  // of each of the teacher's words
  at_stake: List<Size>,          // her words that are free, or depend on a free one
  trial: List<Size?>,            // the counterpart of each of her words, for now
  best_merit: Merit? = none,
  best: List<(Size, Size)> = [],
}

fn pair_by_search(edit pairs: Pairs, teacher: Side, student: Side) {
  claim pairs.keeps(old pairs)

  if not pairs.has_free_on_both_sides() { return }

  for (hers, theirs) in find_best(pairs, teacher, student) { _ = pairs.add(hers, theirs) }
}

fn find_best(pairs: Pairs, teacher: Side, student: Side) -> List<(Size, Size)> {
  var dependents = List.filled(pairs.to_student.size, List<Size>()), at_stake = List<Size>()
  for word, head in teacher.tree.heads {
    if head is some(above) { dependents[above].push(word) }
    if pairs.to_student[word] is none or (head is some(above) and pairs.to_student[above] is none) {
      at_stake.push(word)
    }
  }

  free = unpaired(pairs.to_student)
  var search = Search { teacher, student, free, dependents, at_stake, trial: pairs.to_student }
  var unused = unpaired(pairs.to_teacher)
  search.try_from(0, edit unused)
  search.best
}

// Tries each of the student's unused words for the free word at `next`, and so on for the rest.
// A pair never costs anything, so a word goes without only if there aren't enough to go round.
fn Search.try_from(edit self, next: Size, edit unused: List<Size>) {
  if next == @free.size { return @keep_if_best() }

  word = @free[next]
  for at in 0..unused.size {
    theirs = unused.remove(at)
    @trial[word] = theirs
    @try_from(next + 1, edit unused)
    unused.insert(at, theirs)
  }

  @trial[word] = none
  if unused.size < @free.size - next { @try_from(next + 1, edit unused) }
}

fn Search.keep_if_best(edit self) {
  merit = @merit()
  if @best_merit is some(best) and merit <= best { return }

  @best_merit = merit
  @best = @free.filter_map(word => @counterpart(word).map(theirs => (word, theirs)))
}

fn Search.merit(self) -> Merit {
  var merit = Merit {}
  for word in @at_stake {
    verdict = judging.judge(@teacher, @student, @trial, word)
    if verdict.has_right_link() { merit.agreed += 1 }
    if verdict == :right { merit.roles += 1 }
  }

  for word in @free {
    theirs = @counterpart(word) else continue
    merit.pairs += 1
    if @is_spelled_alike(word, theirs) { merit.spelled_alike += 1 }
  }

  merit
}

// Two words stay paired only if they share a head, a dependent or a spelling.
fn Search.counterpart(self, word: Size) -> Size? {
  theirs = try @trial[word]
  is_linked_alike = has_same_head(@teacher, @student, @trial, word)
    or @dependents[word].any(below => has_same_head(@teacher, @student, @trial, below))
  if is_linked_alike or @is_spelled_alike(word, theirs) { theirs } else { none }
}

fn Search.is_spelled_alike(self, word: Size, theirs: Size) -> Bool {
  @teacher.keys is some(her_keys)
    and @student.keys is some(their_keys)
    and her_keys[word] == their_keys[theirs]
}
