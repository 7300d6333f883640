// Works out which of a student's sentences answers each of the teacher's.
import unicode
import ./accents
import ./document { Entry }
import ./pairs { Pairs }
import ./words { Word }

// What a sentence is known by. Two copies have the same title and text however they're typed.
pub data Name { title: Text?, text: List<Text> }

pub fn name_of(entry: Entry) -> Name {
  Name { title: entry.title.map(title => title_key(title)), text: sentence_key(entry.words) }
}

// As with words, case and how accents are encoded don't count.
fn title_key(title: Str) -> Text {
  unicode.name_key(title.words().map(word => accents.attach_leading(word)).join(" "))
}

// A sentence's text is its written words.
fn sentence_key(words: [Word]) -> List<Text> {
  words.filter_map(word => if word.origin == :written { some(word.written_key()) } else { none })
}

// What two sentences have to share to be paired.
type Round = title_and_text | text | title | nothing

fn last_round(hers: [Name], theirs: [Name]) -> Round {
  is_titled =
    hers.all(name => name.title is not none) and theirs.all(name => name.title is not none)
  if is_titled { :title } else { :nothing }
}

// The part of a name that counts in a round. A sentence with no title sits out the first.
fn Name.key(self, round: Round) -> Name? {
  match round {
    :title_and_text => if @title is none { none } else { self }
    :text => Name { title: none, text: @text }
    :title => Name { title: @title, text: [] }
    :nothing => Name { title: none, text: [] }
  }
}

spec fn is_only_copy(names: [Name], at: Int) -> Bool {
  every other, name in names { other == at or name.text != names[at].text }
}

pub fn pair(hers: [Name], theirs: [Name]) -> Pairs {
  claim result.to_student.size == hers.size and result.to_teacher.size == theirs.size

  // If each file has a text once, those two are paired, whatever else the files have.
  claim every at, name in hers {
    every answer, other in theirs {
      if name.text == other.text and is_only_copy(hers, at) and is_only_copy(theirs, answer) {
        result.to_student[at] == answer
      }
    }
  }

  var pairs = Pairs.new(hers.size, theirs.size)
  pair_round(edit pairs, hers, theirs, :title_and_text)
  pair_round(edit pairs, hers, theirs, :text)
  pair_round(edit pairs, hers, theirs, last_round(hers, theirs))
  pairs
}

// Pairs the free sentences that have the same key, earliest with earliest.
fn pair_round(edit pairs: Pairs, hers: [Name], theirs: [Name], round: Round) {
  proved require pairs.to_student.size == hers.size and pairs.to_teacher.size == theirs.size
  claim pairs.keeps(old pairs) and adds_alike(old pairs, pairs, hers, theirs, round)

  // No two that are alike are both left free.
  claim every at, name in hers {
    every answer, other in theirs {
      if are_alike(name, other, round) {
        pairs.to_student[at] is not none or pairs.to_teacher[answer] is not none
      }
    }
  }

  var waiting = Map<Name, List<Size>>()
  for answer, name in reverse theirs {
    invariant are_waiting(waiting, pairs, theirs, round, answer)

    if pairs.to_teacher[answer] is none and name.key(round) is some(key) {
      waiting.get_or_insert(key, []).push(answer)
    }
  }

  for at, name in hers {
    invariant pairs.keeps(old pairs) and adds_alike(old pairs, pairs, hers, theirs, round)
    invariant are_waiting(waiting, pairs, theirs, round, 0)
    invariant every done in 0..at {
      if pairs.to_student[done] is none and hers[done].key(round) is some(key) {
        if waiting.get(key) is some(left) { left.size == 0 }
      }
    }

    if pairs.to_student[at] is not none { continue }

    edit alike = waiting.get(name.key(round) else continue) else continue
    if alike.pop() is some(answer) { _ = pairs.add(at, answer) }
  }
}

spec fn are_alike(one: Name, other: Name, round: Round) -> Bool {
  one.key(round) is not none and one.key(round) == other.key(round)
}

spec fn adds_alike(
  before: Pairs,
  after: Pairs,
  hers: [Name],
  theirs: [Name],
  round: Round,
) -> Bool {
  every at, paired in after.to_student {
    if paired is some(answer) and before.to_student[at] is none {
      are_alike(hers[at], theirs[answer], round)
    }
  }
}

// The free answers from `start` on are listed under their keys, the earliest last.
spec fn are_waiting(
  waiting: Map<Name, List<Size>>,
  pairs: Pairs,
  theirs: [Name],
  round: Round,
  start: Int,
) -> Bool {
  (every key, listed in waiting {
    every place, answer in listed {
      start <= answer < theirs.size
        and theirs[answer].key(round) == key
        and pairs.to_teacher[answer] is none
        and every earlier in 0..place { listed[earlier] > answer }
    }
  })
    and every answer in start..theirs.size {
      if pairs.to_teacher[answer] is none and theirs[answer].key(round) is some(key) {
        waiting.get(key) is some(listed) and listed.has(answer)
      }
    }
}

// The student's sentences that answer none of hers. If titles count, those that share one are
// listed together.
pub fn extras(hers: [Name], theirs: [Name], pairs: Pairs) -> List<Size> {
  round = last_round(hers, theirs)
  var groups = Map<Name?, List<Size>>()
  for at, name in theirs {
    edit group = groups.get_or_insert(name.key(round), [])
    if pairs.to_teacher[at] is none { group.push(at) }
  }

  groups.values().flat_map(group => group)
}
