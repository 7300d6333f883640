// Joins tagged brackets into whole phrases. After this, an interrupted phrase is like any other.
import ./labels { Label, word_kind }
import ./notation { Sentence }

// A word or a phrase. A sentence's nodes are its words, in order, and then its phrases, each after
// all that it contains. So the last node is the whole sentence.
pub data Node {
  label: Label,
  offset: Size,  // where it's reported in the file
  parent: Size? = none,
  members: List<Size> = [],  // in the order of their first words
  first: Size = 0,           // the first and last of its words, which may have others between them
  last: Size = 0,
}

pub data Problem { offset: Size, message: Text }

// Why a sentence gets no links.
pub data Refusal { problems: List<Problem> }

pub fn refuse_if_any(problems: [Problem]) {
  claim fails == (problems.size > 0)

  if problems.size > 0 {
    fail Refusal { problems: problems.sorted_by(problem => problem.offset) }
  }
}

pub fn join(sentence: Sentence) -> List<Node> {
  brackets = sentence.brackets
  (owners, labels) = find_owners(brackets)
  order = inner_first(brackets, owners)
  var node_of = Map<Size, Size>()
  for at, bracket in order { node_of[bracket] = sentence.words.size + at }

  var nodes = List<Node>()
  for at, holder in sentence.holders {
    offset = brackets[holder].offset
    parent = node_of[owners[holder]]
    nodes.push(Node { label: Label { kind: word_kind }, offset, parent, first: at, last: at })
  }

  for bracket in order {
    parent = brackets[bracket].outer.map(outer => node_of[owners[outer]])
    nodes.push(Node { label: labels[bracket], offset: brackets[bracket].offset, parent })
  }

  gather_members(edit nodes, sentence.words.size)
  nodes
}

// A phrase is owned by its first labeled bracket, and belongs wherever that one stands. Returns
// each bracket's owner, and each owner's label.
fn find_owners(brackets: [notation.Bracket]) -> (List<Size>, Map<Size, Label>) {
  var owner_of_tag = Map<Text, Size>(), uses = Map<Text, Int>(), problems = List<Problem>()
  for at, bracket in brackets {
    tag = bracket.tag else continue
    uses.increment(tag)
    if bracket.label is not none and not owner_of_tag.has(tag) { owner_of_tag[tag] = at }
  }

  for bracket in brackets {
    tag = bracket.tag else continue
    if uses[tag] == 1 {
      problems.push(Problem {
        offset: bracket.offset,
        message: "@{tag} has no other piece in this sentence",
      })
    } else if not owner_of_tag.has(tag) {
      problems.push(Problem { offset: bracket.offset, message: "no piece of @{tag} has a label" })
    }
  }

  refuse_if_any(problems)
  owners = List<Size>.filled_by(brackets.size, at => if brackets[at].tag is some(tag) {
    owner_of_tag[tag]
  } else {
    at
  })

  (owners, merge_labels(brackets, owners))
}

// Several pieces may have a label, so long as they agree on what the phrase is and where it
// belongs.
fn merge_labels(brackets: [notation.Bracket], owners: [Size]) -> Map<Size, Label> {
  var merged = Map<Size, Label>(), problems = List<Problem>()
  for at, bracket in brackets {
    label = bracket.label else continue
    edit known = merged.get_or_insert(owners[at], label)
    tag = bracket.tag else continue
    if known.role is none { known.role = label.role }
    if label.kind != known.kind or (label.role is not none and label.role != known.role) {
      problems.push(Problem {
        offset: bracket.offset,
        message: "@{tag} is labeled both {known.text()} and {label.text()}",
      })
    } else if outer_owner(brackets, owners, at) != outer_owner(brackets, owners, owners[at]) {
      problems.push(Problem {
        offset: bracket.offset,
        message: "the labeled pieces of @{tag} stand in different phrases. "
          + "Label only the piece that stands where the phrase belongs, and write the others as [@{tag} …]",
      })
    }
  }

  refuse_if_any(problems)
  merged
}

fn outer_owner(brackets: [notation.Bracket], owners: [Size], at: Size) -> Size? {
  brackets[at].outer.map(outer => owners[outer])
}

// Lists the owners so that each phrase comes after those inside it. Tags can put a phrase inside
// itself, and then its turn never comes.
fn inner_first(brackets: [notation.Bracket], owners: [Size]) -> List<Size> {
  var waits_for = List.filled(brackets.size, 0), order = List<Size>()
  for at, owner in owners {
    if owner == at and outer_owner(brackets, owners, at) is some(outer) { waits_for[outer] += 1 }
  }

  for at, owner in owners {
    if owner == at and waits_for[at] == 0 { order.push(at) }
  }

  var done = 0
  while done < order.size {
    if outer_owner(brackets, owners, order[done]) is some(outer) {
      waits_for[outer] -= 1
      if waits_for[outer] == 0 { order.push(outer) }
    }

    done += 1
  }

  var problems = List<Problem>()
  for at, bracket in brackets {
    if waits_for[at] > 0 and bracket.tag is some(tag) {
      problems.push(Problem {
        offset: bracket.offset,
        message: "the tags put @{tag} inside itself",
      })
    }
  }

  refuse_if_any(problems)
  order
}

fn gather_members(edit nodes: List<Node>, word_count: Size) {
  var members = List.filled(nodes.size, List<Size>()), problems = List<Problem>()
  for at, node in nodes {
    if node.parent is some(parent) { members[parent].push(at) }
  }

  for at in word_count..nodes.size {
    own = members[at].sorted_by(member => nodes[member].first)
    [earliest, ..] = own else {
      problems.push(Problem {
        offset: nodes[at].offset,
        message: "[{nodes[at].label.text()}] has no words of its own",
      })

      continue
    }

    nodes[at].first = nodes[earliest].first
    for member in own { nodes[at].last = max(nodes[at].last, nodes[member].last) }
    nodes[at].members = own
  }

  refuse_if_any(problems)
}
