// Tells a coordination's conjuncts from its conjunctions, and says which goes with which.
import ./choosing { Member }
import ./phrases { Node }
import ./rules { Rules }

// What a node is to the phrase that it's in. Outside a coordination, it's a plain member.
pub type Part = member | conjunct | conjunction

// Returns each node's part, and lets the rules see more kinds: a coordination also counts as what
// its first conjunct is, and each of its members as a `conjunct` or a `conjunction`.
pub fn find_parts(nodes: [Node], rules: Rules, edit seen: List<Member>) -> List<Part> {
  var parts = List.filled(nodes.size, Part.member)
  for at, node in nodes {
    rule = rules.by_kind.get(node.label.kind) else continue
    if rule.form != :coordination { continue }

    for member in node.members {
      joins = rule.joiners.any(pattern => pattern.matches(seen[member]))
      parts[member] = if joins { :conjunction } else { :conjunct }
    }

    if node.members.first_where(member => parts[member] == :conjunct) is some(first) {
      for kind in copy seen[first].kinds { seen[at].kinds.push_unique(kind) }
    }

    for member in node.members { seen[member].kinds.push_unique(parts[member].name) }
  }

  parts
}

// Returns, for each node but the last, the node whose leading word it depends on. That's its
// parent, except that a conjunction goes with a conjunct.
pub fn find_hosts(nodes: [Node], parts: [Part]) -> List<Size> {
  var hosts = nodes.filter_map(node => node.parent)
  for at, node in nodes {
    // A conjunction at the end, like τε, goes with the last conjunct.
    last = node.members.last_where(member => parts[member] == :conjunct) else continue
    for member in node.members {
      if parts[member] == :conjunction {
        hosts[member] = next_conjunct(nodes, parts, at, member) else last
      }
    }
  }

  hosts
}

// Finds the conjunct that has the next word after a conjunction. Going by words, and not by where
// each conjunct begins, keeps a postpositive δέ with the conjunct that it interrupts.
fn next_conjunct(nodes: [Node], parts: [Part], coordination: Size, conjunction: Size) -> Size? {
  for word in nodes[conjunction].first + 1..=nodes[coordination].last {
    var node: Size = word
    while nodes[node].parent is some(parent) and parent < coordination { node = parent }
    if nodes[node].parent == coordination and parts[node] == :conjunct { return node }
  }

  none
}
