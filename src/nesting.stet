// Puts the joined phrases in order from the inside out, and finds each one's members.
part of phrases

type Turns {
  order: List<Size>,     // the owners whose turn has come
  places: List<Size>,    // where each of those is in `order`
  waits_for: List<Int>,  // how many of each one's inner phrases have yet to be listed
}

// Lists the owners so that each phrase comes after those inside it.
fn inner_first(brackets: [Bracket], owners: [Size]) -> Turns {
  proved require are_nested(brackets) and are_owners(brackets, owners)
  claim if succeeds {
    result.places.size == owners.size
      and (every place, owner in result.order {
        owner < owners.size and owners[owner] == owner and result.places[owner] == place
      })
      and every owner in owners {
        result.places[owner] < result.order.size and result.order[result.places[owner]] == owner
      }
  }

  claim if succeeds {
    every owner in owners {
      if brackets[owner].outer is some(outer) {
        result.places[owner] < result.places[owners[outer]]
      }
    }
  }

  outers = List<Size?>.filled_by(owners.size, at => if owners[at] == at {
    outer_owner(brackets, owners, at)
  } else {
    none
  })

  turns = take_turns(outers, owners)
  var problems = List<Problem>()
  for at, bracket in brackets {
    if turns.waits_for[at] > 0 and bracket.tag is some(tag) {
      problems.push(Problem {
        offset: bracket.offset,
        message: "the tags put @{tag} inside itself",
      })
    }
  }

  refuse_if_any(problems)
  proof none_waits(brackets, owners, outers, turns.waits_for, 0)
  turns
}

// Only a tag can make a loop, since a phrase with no tag opens before all that's in it.
proof fn none_waits(
  brackets: [Bracket],
  owners: [Size],
  outers: [Size?],
  waits_for: [Int],
  from: Int,
) {
  require are_nested(brackets) and are_owners(brackets, owners)
  require outers.size == owners.size == waits_for.size and 0 <= from <= owners.size
  require every at, outer in outers {
    if outer is some(owner) { brackets[at].outer is some(piece) and owners[piece] == owner }
  }

  require every at, bracket in brackets { bracket.tag is none or waits_for[at] == 0 }
  require every at, count in waits_for {
    count == 0 or any inner, outer in outers { outer == at and waits_for[inner] != 0 }
  }

  decreases owners.size - from
  claim every at in from..owners.size { waits_for[at] == 0 }

  if from < owners.size { none_waits(brackets, owners, outers, waits_for, from + 1) }
}

spec fn is_listed(order: [Size], places: [Size], owner: Int) -> Bool {
  places[owner] < order.size and order[places[owner]] == owner
}

// Lists each owner once all those inside it are listed. Tags can put a phrase inside itself, and
// then its turn never comes.
fn take_turns(outers: [Size?], owners: [Size]) -> Turns {
  proved require outers.size == owners.size
  proved require every at, outer in outers {
    if outer is some(owner) {
      owner < owners.size and owners[owner] == owner and owners[at] == at
    }
  }

  claim result.places.size == owners.size == result.waits_for.size
  claim every place, owner in result.order {
    owner < owners.size and owners[owner] == owner and result.places[owner] == place
  }

  claim every at, owner in owners {
    is_listed(result.order, result.places, at) == (owner == at and result.waits_for[at] == 0)
  }

  claim every at, count in result.waits_for {
    count >= 0
      and (count == 0
        or any inner, outer in outers { outer == at and result.waits_for[inner] != 0 })
  }

  claim every inner, outer in outers {
    if outer is some(owner) and result.waits_for[owner] == 0 {
      result.places[inner] < result.places[owner]
    }
  }

  var waits_for = List.filled(owners.size, 0)
  var order = List<Size>()
  var places = List<Size>.filled(owners.size, 0)
  for at, outer in outers {
    invariant every owner, count in waits_for { count == outers[..at].count(each => each == owner) }

    if outer is some(owner) { waits_for[owner] += 1 }
  }

  for at, owner in owners {
    invariant every other in 0..owners.size {
      is_listed(order, places, other)
        == (other < at and owners[other] == other and waits_for[other] == 0)
    }

    if owner == at and waits_for[at] == 0 {
      places[at] = order.size
      order.push(at)
    }
  }

  var done = 0
  spec var pending = outers  // the phrases that are still waited for
  while done < order.size {
    invariant 0 <= done <= order.size and pending.size == owners.size
    invariant every place, listed in order { listed < owners.size and places[listed] == place }
    invariant every at, owner in owners {
      is_listed(order, places, at) == (owner == at and waits_for[at] == 0)
    }

    invariant every at, outer in pending {
      outer == if is_listed(order, places, at) and places[at] < done { none } else { outers[at] }
    }

    invariant every owner, count in waits_for { count == pending.count(each => each == owner) }

    spec pending = pending.with_item_at(order[done], none)
    if outers[order[done]] is some(outer) {
      waits_for[outer] -= 1
      if waits_for[outer] == 0 {
        places[outer] = order.size
        order.push(outer)
      }
    }

    done += 1
  }

  Turns { order, places, waits_for }
}

fn gather_members(edit nodes: List<Node>, word_count: Size) {
  proved require has_nested_parents(nodes, word_count)
  proved require every at, node in nodes {
    node.members.size == 0
      and if at < word_count { is_in_order(nodes, word_count, at) } else { node.last == 0 }
  }

  claim nodes.size == old nodes.size
  claim every at, node in nodes {
    node.parent == (old nodes)[at].parent and node.label == (old nodes)[at].label
  }

  claim if succeeds { are_phrases(nodes, word_count) }

  var members = List.filled(nodes.size, List<Size>()), problems = List<Problem>()
  for at, node in nodes {
    invariant every phrase, own in members {
      every member in own { member < at and nodes[member].parent == phrase }
    }

    invariant every own in members {
      every later, member in own {
        every earlier in 0..later { own[earlier] != member }
      }
    }

    invariant every member in 0..at {
      if nodes[member].parent is some(phrase) { members[phrase].has(member) }
    }

    if node.parent is some(parent) { members[parent].push(at) }
  }

  for at in word_count..nodes.size {
    invariant nodes.size == old nodes.size
    invariant every other, node in nodes {
      node.parent == (old nodes)[other].parent and node.label == (old nodes)[other].label
    }

    invariant every other, node in nodes {
      if other < at { is_permutation(node.members, members[other]) } else { node.members.size == 0 }
    }

    invariant if problems.size == 0 {
      every other in 0..at { is_in_order(nodes, word_count, other) }
    }

    own = members[at].sorted_by(member => nodes[member].first)
    [earliest, ..] = own else {
      problems.push(Problem {
        offset: nodes[at].offset,
        message: "[{nodes[at].label.text()}] has no words of its own",
      })

      continue
    }

    latest = own.max_by(member => nodes[member].last) else never
    nodes[at].first = nodes[earliest].first
    nodes[at].last = nodes[latest].last
    nodes[at].members = own
  }

  refuse_if_any(problems)
}
