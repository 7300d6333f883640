// Joins tagged brackets into whole phrases. After this, an interrupted phrase is like any other.
part nesting

import ./labels { Label, word_kind }
import ./notation { Bracket, Sentence, are_nested }

// A word or a phrase. A sentence's nodes are its words, in order, and then its phrases, each after
// all that it contains. So the last node is the whole sentence.
pub data Node {
  label: Label,
  offset: Size,  // where it's reported in the file
  parent: Size? = none,
  members: List<Size> = [],  // in the order of their first words
  first: Size = 0,           // the first and last of its words, which may have others between them
  last: Size = 0,
}

pub data Joined {
  nodes: List<Node>,
  node_of: List<Size>,  // the phrase that each bracket is a piece of
}

// Every node but the last stands in a later one, which is a phrase.
pub spec fn has_nested_parents(nodes: [Node], word_count: Int) -> Bool {
  0 < word_count < nodes.size and every at, node in nodes {
    if node.parent is some(parent) {
      at < parent < nodes.size and parent >= word_count
    } else {
      at == nodes.size - 1
    }
  }
}

// A phrase's members are just the nodes that stand in it.
pub spec fn has_right_members(nodes: [Node]) -> Bool {
  (every at, node in nodes {
    every member in node.members { member < at and nodes[member].parent == at }
  })
    and every at, node in nodes {
      if node.parent is some(parent) { parent < nodes.size and nodes[parent].members.has(at) }
    }
}

// A phrase begins with its first member, and its members are listed once each, by where they begin.
pub spec fn is_in_order(nodes: [Node], word_count: Int, at: Int) -> Bool {
  node = nodes[at]
  if at < word_count { return node.first == at and node.last == at }

  node.members.size > 0
    and (every member in node.members { member < at and nodes[member].last <= node.last })
    and node.first == nodes[node.members[0]].first
    and node.last < word_count
    and every later, member in node.members {
      every earlier in 0..later {
        node.members[earlier] != member
          and nodes[node.members[earlier]].first <= nodes[member].first
      }
    }
}

pub spec fn are_phrases(nodes: [Node], word_count: Int) -> Bool {
  has_nested_parents(nodes, word_count)
    and has_right_members(nodes)
    and every at in 0..nodes.size { is_in_order(nodes, word_count, at) }
}

spec fn are_one_phrase(brackets: [Bracket], one: Int, other: Int) -> Bool {
  one == other or (brackets[one].tag is not none and brackets[one].tag == brackets[other].tag)
}

pub data Problem { offset: Size, message: Text }

// Why a sentence gets no links.
pub type Refusal { pub readonly problems: List<Problem> }
  claim @problems.size > 0

pub fn refuse_if_any(problems: [Problem]) {
  claim fails == (problems.size > 0)

  if problems.size > 0 {
    fail Refusal { problems: problems.sorted_by(problem => problem.offset) }
  }
}

pub fn join(sentence: Sentence) -> Joined {
  claim if succeeds { are_phrases(result.nodes, sentence.words.size) }
  claim if succeeds {
    result.node_of.size == sentence.brackets.size
      and every node in result.node_of { sentence.words.size <= node < result.nodes.size }
  }

  // No bracket is empty, even if its phrase has words in another piece.
  claim if succeeds {
    every at in 0..sentence.brackets.size { holds_something(sentence, at) }
  }

  // Two brackets are one phrase just when they have the same tag, wherever they stand.
  claim if succeeds {
    every one, node in result.node_of {
      every other, other_node in result.node_of {
        (node == other_node) == are_one_phrase(sentence.brackets, one, other)
      }
    }
  }

  // A word belongs to the phrase of the bracket that it stands in.
  claim if succeeds {
    every word, holder in sentence.holders {
      result.nodes[word].parent == result.node_of[holder]
        and result.nodes[word].label == Label { kind: word_kind }
    }
  }

  // A phrase is what its labeled pieces say, and belongs where they stand.
  claim if succeeds {
    every at, bracket in sentence.brackets {
      if bracket.label is some(label) {
        node = result.nodes[result.node_of[at]]
        agrees(label, node.label)
          and if bracket.outer is some(outer) {
            node.parent == result.node_of[outer]
          } else {
            node.parent is none
          }
      }
    }
  }

  // It has no role but one that a piece gives it.
  claim if succeeds {
    every node in result.node_of {
      role = result.nodes[node].label.role
      role is none or any piece, bracket in sentence.brackets {
        result.node_of[piece] == node and bracket.label is some(label) and label.role == role
      }
    }
  }

  refuse_empty_brackets(sentence)
  brackets = sentence.brackets
  word_count = sentence.words.size
  owners = find_owners(brackets)
  labels = merge_labels(brackets, owners)
  Turns { order, places, .. } = inner_first(brackets, owners)
  node_of = List<Size>.filled_by(brackets.size, at => word_count + places[owners[at]])
  var nodes = List.filled_by(word_count + order.size, at => if at < word_count {
    holder = sentence.holders[at]
    Node {
      label: Label { kind: word_kind },
      offset: brackets[holder].offset,
      parent: node_of[holder],
      first: at,
      last: at,
    }
  } else {
    owner = order[at - word_count]
    Node {
      label: labels[owner],
      offset: brackets[owner].offset,
      parent: brackets[owner].outer.map(outer => node_of[outer]),
    }
  })

  gather_members(edit nodes, word_count)
  Joined { nodes, node_of }
}

spec fn holds_something(sentence: Sentence, at: Int) -> Bool {
  (any holder in sentence.holders { holder == at })
    or any inner in sentence.brackets { inner.outer == at }
}

fn refuse_empty_brackets(sentence: Sentence) {
  claim if succeeds {
    every at in 0..sentence.brackets.size { holds_something(sentence, at) }
  }

  var filled = Set.of(sentence.holders), problems = List<Problem>()
  for bracket in sentence.brackets {
    invariant every at in filled { holds_something(sentence, at) }

    if bracket.outer is some(outer) { filled.add(outer) }
  }

  for at, bracket in sentence.brackets {
    if filled.has(at) { continue }

    tag = if bracket.tag is some(name) { "@{name}" } else { "" }
    problems.push(Problem {
      offset: bracket.offset,
      message: "[{bracket.label?.text() else ""}{tag}] has no words of its own",
    })
  }

  refuse_if_any(problems)
}

spec fn agrees(piece: Label, whole: Label) -> Bool {
  piece.kind == whole.kind and (piece.role is none or piece.role == whole.role)
}

spec fn are_owners(brackets: [Bracket], owners: [Size]) -> Bool {
  owners.size == brackets.size
    and (every at, owner in owners {
      owner < brackets.size
        and brackets[owner].label is not none
        and are_one_phrase(brackets, at, owner)
    })
    and every one, owner in owners {
      every other, other_owner in owners {
        if are_one_phrase(brackets, one, other) { owner == other_owner }
      }
    }
}

// A phrase is owned by its first labeled bracket, and belongs wherever that one stands. Returns
// each bracket's owner.
fn find_owners(brackets: [Bracket]) -> List<Size> {
  proved require are_nested(brackets)
  claim if succeeds { are_owners(brackets, result) }

  var owner_of_tag = Map<Text, Size>(), uses = Map<Text, Int>(), problems = List<Problem>()
  for at, bracket in brackets {
    invariant every name, owner in owner_of_tag {
      owner < at and brackets[owner].tag == name and brackets[owner].label is not none
    }

    tag = bracket.tag else continue
    uses.increment(tag)
    if bracket.label is not none and not owner_of_tag.has(tag) { owner_of_tag[tag] = at }
  }

  for bracket in brackets {
    tag = bracket.tag else continue
    if uses[tag] == 1 {
      problems.push(Problem {
        offset: bracket.offset,
        message: "@{tag} has no other piece in this sentence",
      })
    } else if not owner_of_tag.has(tag) {
      problems.push(Problem { offset: bracket.offset, message: "no piece of @{tag} has a label" })
    }
  }

  refuse_if_any(problems)
  List<Size>.filled_by(brackets.size, at => if brackets[at].tag is some(tag) {
    owner_of_tag[tag]
  } else {
    at
  })
}

// Several pieces may have a label, so long as they agree on what the phrase is and where it
// belongs.
fn merge_labels(brackets: [Bracket], owners: [Size]) -> Map<Size, Label> {
  proved require are_nested(brackets) and are_owners(brackets, owners)
  claim if succeeds {
    every at in 0..brackets.size { is_merged(brackets, owners, result, at) }
  }

  claim if succeeds { has_given_roles(brackets, owners, result) }

  var merged = Map<Size, Label>(), problems = List<Problem>()
  for at, bracket in brackets {
    invariant every owner, _ in merged {
      any earlier in 0..at { owners[earlier] == owner }
    }

    invariant has_given_roles(brackets, owners, merged)
    invariant if problems.size == 0 {
      every earlier in 0..at { is_merged(brackets, owners, merged, earlier) }
    }

    label = bracket.label else continue
    edit known = merged.get_or_insert(owners[at], label)
    tag = bracket.tag else continue
    if known.role is none { known.role = label.role }
    if label.kind != known.kind or (label.role is not none and label.role != known.role) {
      problems.push(Problem {
        offset: bracket.offset,
        message: "@{tag} is labeled both {known.text()} and {label.text()}",
      })
    } else if outer_owner(brackets, owners, at) != outer_owner(brackets, owners, owners[at]) {
      problems.push(Problem {
        offset: bracket.offset,
        message: "the labeled pieces of @{tag} stand in different phrases. "
          + "Label only the piece that stands where the phrase belongs, and write the others as [@{tag} …]",
      })
    }
  }

  refuse_if_any(problems)
  merged
}

spec fn is_merged(brackets: [Bracket], owners: [Size], merged: Map<Size, Label>, at: Size) -> Bool {
  label = brackets[at].label else return true
  merged.get(owners[at]) is some(whole)
    and agrees(label, whole)
    and outer_owner(brackets, owners, at) == outer_owner(brackets, owners, owners[at])
}

spec fn has_given_roles(brackets: [Bracket], owners: [Size], merged: Map<Size, Label>) -> Bool {
  every owner, whole in merged {
    any piece, bracket in brackets {
      owners[piece] == owner and bracket.label is some(label) and label.role == whole.role
    }
  }
}

fn outer_owner(brackets: [Bracket], owners: [Size], at: Size) -> Size? {
  brackets[at].outer.map(outer => owners[outer])
}
