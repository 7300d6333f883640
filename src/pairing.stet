// Works out which of a student's words is which of the teacher's. Written words pair by position.
// A supplied word has no position and its spelling is a guess, so it pairs by its links.
part searching, supplied

import ./analysis { Analysis }
import ./judging { Side, Verdict, has_same_head, unspelled }
import ./likeness { Free, trait_count }
import ./pairs { Pairs }
import ./words { Word, are_numbered }

// The first position at which the two texts differ, and the word that each has there.
pub data OtherText { position: Size, teacher: Text?, student: Text? }

// The student has the same word depend on the same word, and agrees on whether it's a conjunct.
pub spec fn has_same_link(teacher: Analysis, student: Analysis, pairs: Pairs, word: Int) -> Bool {
  pairs.to_student[word] is some(theirs)
    and (teacher.functions[word].part == :conjunct) == (student.functions[theirs].part == :conjunct)
    and match student.tree.heads[theirs] {
      some(head) => pairs.to_teacher[head] is some(hers) and teacher.tree.heads[word] == hers
      none => word == teacher.tree.root
    }
}

// The teacher gave the word a role, and the student gave it the right link but not that role.
pub spec fn has_other_role(teacher: Analysis, student: Analysis, pairs: Pairs, word: Int) -> Bool {
  has_same_link(teacher, student, pairs, word)
    and pairs.to_student[word] is some(theirs)
    and teacher.functions[word].label.role is some(role)
    and student.functions[theirs].label.role != role
}

pub spec fn agreeing_links(teacher: Analysis, student: Analysis, pairs: Pairs) -> Int {
  range_list(0, teacher.words.size).count(word => has_same_link(teacher, student, pairs, word))
}

// Judges one of the teacher's words, once the pairing is settled.
pub fn judge_word(teacher: Analysis, student: Analysis, pairs: Pairs, word: Size) -> Verdict {
  proved require pairs.to_student.size == teacher.words.size
    and pairs.to_teacher.size == student.words.size

  // No kind of bracket comes into it.
  claim (result is :right | :other_role) == has_same_link(teacher, student, pairs, word)
  claim (result == :other_role) == has_other_role(teacher, student, pairs, word)

  judging.judge(unspelled(teacher), unspelled(student), pairs.to_student, word)
}

// A written word's counterpart is the written word at the same position.
spec fn pairs_by_position(words: [Word], others: [Word], counterparts: [Size?]) -> Bool {
  counterparts.size == words.size and every at, word in words {
    if word.origin == :written {
      counterparts[at] is some(other)
        and other < others.size
        and others[other].origin == :written
        and others[other].number == word.number
    }
  }
}

pub fn pair(teacher: Analysis, student: Analysis) -> Pairs {
  claim if succeeds {
    pairs_by_position(teacher.words, student.words, result.to_student)
      and pairs_by_position(student.words, teacher.words, result.to_teacher)
  }

  claim succeeds == is_same_text(teacher.words, student.words)

  // As many links agree as would if no supplied word had a spelling.
  claim if succeeds {
    blind = pair_by_links(
      pair_written(teacher.words, student.words),
      unspelled(teacher),
      unspelled(student),
    )
    agreeing_links(teacher, student, result) == agreeing_links(teacher, student, blind)
  }

  written = pair_written(teacher.words, student.words)
  blind = pair_by_links(written, unspelled(teacher), unspelled(student))
  if not written.has_free_on_both_sides() { return blind }

  // Spelling makes the differences easier to read. It isn't meant to change the count, and the
  // tests expect that it never does, but if it did the count would come first.
  spelled = pair_by_links_and_spelling(written, teacher, student)
  if count_agreeing(teacher, student, spelled) == count_agreeing(teacher, student, blind) {
    spelled
  } else {
    blind
  }
}

fn count_agreeing(teacher: Analysis, student: Analysis, pairs: Pairs) -> Int {
  proved require pairs.to_student.size == teacher.words.size
    and pairs.to_teacher.size == student.words.size
  claim result == agreeing_links(teacher, student, pairs)

  var count = 0
  for word in 0..teacher.words.size {
    if judge_word(teacher, student, pairs, word).has_right_link() { count += 1 }
  }

  count
}

// The two have the same word at each position, but for what a written key leaves out.
spec fn is_same_text(teacher: [Word], student: [Word]) -> Bool {
  has_words_of(teacher, student) and has_words_of(student, teacher)
}

spec fn has_words_of(words: [Word], others: [Word]) -> Bool {
  every other in others {
    other.origin == :supplied or any word in words {
      word.origin == :written
        and word.number == other.number
        and word.written_key() == other.written_key()
    }
  }
}

// Pairs the written words, and no others.
fn pair_written(teacher: [Word], student: [Word]) -> Pairs {
  proved require are_numbered(teacher) and are_numbered(student)
  claim succeeds == is_same_text(teacher, student)
  claim if succeeds {
    pairs_by_position(teacher, student, result.to_student)
      and pairs_by_position(student, teacher, result.to_teacher)
      and every at, word in teacher { word.origin == :written or result.to_student[at] is none }
  }

  (hers, theirs) = (written_words(teacher), written_words(student))
  check_same_text(teacher, hers, student, theirs)
  pair_in_order(hers, teacher.size, theirs, student.size)
}

fn check_same_text(teacher: [Word], hers: [Size], student: [Word], theirs: [Size]) {
  proved require lists_written(teacher, hers) and lists_written(student, theirs)
  claim succeeds
    == (hers.size == theirs.size and every at, word in hers {
      teacher[word].written_key() == student[theirs[at]].written_key()
    })

  for at in 0..max(hers.size, theirs.size) {
    if at < hers.size
        and at < theirs.size
        and teacher[hers[at]].written_key() == student[theirs[at]].written_key() {
      continue
    }

    fail OtherText {
      position: at + 1,
      teacher: hers.get(at).map(word => teacher[word].shown()),
      student: theirs.get(at).map(word => student[word].shown()),
    }
  }
}

// `written` has the index of the word at each position.
spec fn lists_written(words: [Word], written: [Size]) -> Bool {
  (every position, at in written {
    at < words.size and words[at].origin == :written and words[at].number == position + 1
  })
    and every at, word in words {
      if word.origin == :written {
        1 <= word.number <= written.size and written[word.number - 1] == at
      }
    }
}

fn written_words(words: [Word]) -> List<Size> {
  proved require are_numbered(words)
  claim lists_written(words, result)

  var written = List<Size>()
  for at, word in words {
    invariant written.size == words[..at].count(earlier => earlier.origin == :written)

    if word.origin == :written { written.push(at) }
  }

  written
}

fn pair_in_order(hers: [Size], her_count: Size, theirs: [Size], their_count: Size) -> Pairs {
  proved require hers.size == theirs.size
  proved require every later in 0..hers.size {
    every earlier in 0..later {
      hers[earlier] != hers[later] and theirs[earlier] != theirs[later]
    }
  }

  claim result.to_student.size == her_count and result.to_teacher.size == their_count
  claim every at, word in hers { word < her_count and result.to_student[word] == theirs[at] }
  claim every word, paired in result.to_student { paired is none or hers.has(word) }

  var pairs = Pairs.new(her_count, their_count)
  for at, word in hers {
    invariant every taken, paired in pairs.to_student { paired is none or hers[..at].has(taken) }

    _ = pairs.add(word, theirs[at])
  }

  pairs
}

// The two differ only in how their supplied words are spelled.
pub spec fn is_respelled(one: Analysis, other: Analysis) -> Bool {
  identical(one.tree, other.tree)
    and identical(one.functions, other.functions)
    and one.words.size == other.words.size
    and every at, word in one.words {
      other.words[at].origin == word.origin
        and other.words[at].number == word.number
        and (word.origin == :supplied or other.words[at] == word)
    }
}

pub proof fn respelling_keeps_agreement(
  teacher: Analysis,
  student: Analysis,
  her_copy: Analysis,
  their_copy: Analysis,
) {
  require is_respelled(teacher, her_copy) and is_respelled(student, their_copy)
  claim is_same_text(teacher.words, student.words) == is_same_text(her_copy.words, their_copy.words)
  claim if pair(teacher, student) returns pairs and pair(her_copy, their_copy) returns other_pairs {
    agreeing_links(teacher, student, pairs) == agreeing_links(her_copy, their_copy, other_pairs)
  }

  if pair(teacher, student) returns _ and pair(her_copy, their_copy) returns _ {
    written = pair_written(teacher.words, student.words)
    other = pair_written(her_copy.words, their_copy.words)
    prove written.to_student == other.to_student
    prove written.to_teacher == other.to_teacher
    blind = pair_by_links(written, unspelled(teacher), unspelled(student))
    prove identical(blind, pair_by_links(other, unspelled(her_copy), unspelled(their_copy)))
  }
}
