// Tells a coordination's conjuncts from its conjunctions, and says which goes with which.
import ./choosing { Member }
import ./phrases { Node, are_phrases }
import ./rules { Rules }

// What a node is to the phrase that it's in. Outside a coordination, it's a plain member.
pub type Part = member | conjunct | conjunction

// A node's part, and the kinds and the role that it counts as.
pub data Standing { part: Part, counts_as: Member }

// To the rule that picks a coordination's leader, a member is also a `conjunct` or a `conjunction`.
pub fn Standing.seen(self) -> Member {
  claim result.roles == @counts_as.roles
  claim every kind: Text {
    result.kinds.has(kind)
      == (@counts_as.kinds.has(kind) or (@part != :member and kind == @part.name))
  }

  var member = @counts_as
  if @part != :member { member.kinds.push_unique(@part.name) }
  member
}

// In a coordination, the members that match `joined by` are conjunctions and the rest are
// conjuncts.
spec fn part_in(phrase: Node, rules: Rules, member: Member) -> Part {
  rule = rules.by_kind.get(phrase.label.kind) else return :member
  if rule.form != :coordination { return :member }
  if any pattern in rule.joiners { pattern.matches(member) } { :conjunction } else { :conjunct }
}

// A node counts as its label says, and a coordination as the kinds of its first conjunct too.
spec fn counts_rightly(node: Node, standings: [Standing], member: Member) -> Bool {
  first = node.members.find_where(inner => standings[inner].part == :conjunct)
  member.roles == (if node.label.role is some(role) { [role] } else { [] }) and every kind: Text {
    member.kinds.has(kind)
      == (kind == node.label.kind
        or (first is some(at) and standings[node.members[at]].counts_as.kinds.has(kind)))
  }
}

pub fn find_standings(nodes: [Node], rules: Rules) -> List<Standing> {
  proved require phrases.has_right_members(nodes)
  claim result.size == nodes.size
  claim every at, node in nodes { counts_rightly(node, result, result[at].counts_as) }
  claim every at, node in nodes {
    result[at].part
      == if node.parent is some(parent) {
        part_in(nodes[parent], rules, result[at].counts_as)
      } else {
        :member
      }
  }

  var standings = List<Standing>()
  for at, node in nodes {
    invariant standings.size == at

    counts_as = as_member(node, standings)
    part = if node.parent is some(parent) {
      find_part(nodes[parent], rules, counts_as)
    } else {
      Part.member
    }

    standings.push(Standing { part, counts_as })
  }

  standings
}

fn as_member(node: Node, standings: [Standing]) -> Member {
  proved require every member in node.members { member < standings.size }
  claim counts_rightly(node, standings, result)

  var kinds = List<Text>()
  if node.members.find_where(member => standings[member].part == :conjunct) is some(first) {
    kinds = standings[node.members[first]].counts_as.kinds
  }

  kinds.push_unique(node.label.kind)
  Member { kinds, roles: if node.label.role is some(role) { [role] } else { [] } }
}

fn find_part(phrase: Node, rules: Rules, member: Member) -> Part {
  claim result == part_in(phrase, rules, member)

  match rules.by_kind.get(phrase.label.kind) {
    some(rule) if rule.form == :coordination => if rule.joiners.any(
      pattern => pattern.matches(member)
    ) {
      :conjunction
    } else {
      :conjunct
    }
    else => :member
  }
}

// Says whether `inner` is `outer`, or stands in it at any depth.
spec fn is_within(nodes: [Node], inner: Int, outer: Int) -> Bool {
  decreases outer - inner

  inner == outer
    or (0 <= inner < outer < nodes.size
      and nodes[inner].parent is some(parent)
      and parent > inner
      and is_within(nodes, parent, outer))
}

spec fn is_conjunct_of(nodes: [Node], standings: [Standing], node: Int, coordination: Int) -> Bool {
  0 <= node < nodes.size
    and nodes[node].parent == coordination
    and standings[node].part == :conjunct
}

// None of the words from `start` up to `end` is in one of the coordination's conjuncts.
spec fn has_no_conjunct(
  nodes: [Node],
  standings: [Standing],
  coordination: Int,
  start: Int,
  end: Int,
) -> Bool {
  every word in start..end {
    every node in 0..nodes.size {
      not (is_conjunct_of(nodes, standings, node, coordination) and is_within(nodes, word, node))
    }
  }
}

// A conjunction hangs on the conjunct that has the next word, or else on the last one. Any other
// member hangs on its phrase.
pub spec fn hangs_on(
  nodes: [Node],
  word_count: Int,
  standings: [Standing],
  node: Int,
  host: Int,
) -> Bool {
  phrase = nodes[node].parent else return false
  members = nodes[phrase].members
  last = members.find_last_where(member => standings[member].part == :conjunct)
    else return host == phrase
  if standings[node].part != :conjunction { return host == phrase }

  after = nodes[node].first + 1
  is_conjunct_of(nodes, standings, host, phrase)
    and ((host == members[last] and has_no_conjunct(nodes, standings, phrase, after, word_count))
      or any word in after..word_count {
        is_within(nodes, word, host) and has_no_conjunct(nodes, standings, phrase, after, word)
      })
}

// Returns, for each node but the last, the node whose leading word it depends on.
pub fn find_hosts(nodes: [Node], word_count: Size, standings: [Standing]) -> List<Size> {
  proved require are_phrases(nodes, word_count) and standings.size == nodes.size
  claim result.size == nodes.size - 1
  claim every node, host in result { hangs_on(nodes, word_count, standings, node, host) }

  List<Size>.filled_by(nodes.size - 1, node => find_host(nodes, word_count, standings, node))
}

fn find_host(nodes: [Node], word_count: Size, standings: [Standing], node: Size) -> Size {
  proved require are_phrases(nodes, word_count)
    and node < nodes.size - 1
    and standings.size == nodes.size
  claim hangs_on(nodes, word_count, standings, node, result)

  phrase = nodes[node].parent else never
  if standings[node].part != :conjunction { return phrase }

  // A conjunction at the end, like τε, goes with the last conjunct.
  members = nodes[phrase].members
  last = members.find_last_where(member => standings[member].part == :conjunct) else return phrase

  // Going by words, and not by where each conjunct begins, keeps a postpositive δέ with the
  // conjunct that it interrupts.
  after = nodes[node].first + 1
  for word in after..nodes[phrase].last + 1 {
    invariant has_no_conjunct(nodes, standings, phrase, after, word)

    if member_with(nodes, word_count, phrase, word) is some(member)
        and standings[member].part == :conjunct {
      return member
    }
  }

  prove every word in 0..word_count {
    every inner in 0..nodes.size {
      if nodes[inner].parent == phrase and is_within(nodes, word, inner) {
        word <= nodes[phrase].last
      }
    }
  } by {
    ends_later(nodes, word_count, word, inner)
  }

  members[last]
}

// Finds the member of a phrase that has a word, if any does.
fn member_with(nodes: [Node], word_count: Size, phrase: Size, word: Size) -> Size? {
  proved require are_phrases(nodes, word_count) and word < word_count and phrase < nodes.size
  claim if result is some(member) { member < nodes.size and nodes[member].parent == phrase }
  claim every member, node in nodes {
    if node.parent == phrase { is_within(nodes, word, member) == (result == member) }
  }

  var inner: Size = word
  while nodes[inner].parent is some(parent) and parent < phrase {
    invariant every member, node in nodes {
      if node.parent == phrase {
        is_within(nodes, word, member) == is_within(nodes, inner, member)
      }
    }

    inner = parent
  }

  if nodes[inner].parent == phrase { inner } else { none }
}

proof fn ends_later(nodes: [Node], word_count: Int, inner: Int, outer: Int) {
  require are_phrases(nodes, word_count) and 0 <= inner < nodes.size and 0 <= outer < nodes.size
  decreases outer - inner
  claim if is_within(nodes, inner, outer) { nodes[inner].last <= nodes[outer].last }

  if inner < outer and nodes[inner].parent is some(parent) and parent <= outer {
    ends_later(nodes, word_count, parent, outer)
  }
}
