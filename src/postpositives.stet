// Gives each listed word, such as δέ, to the clause that it stands in.
import ./coordination { Standing }
import ./meaning { clause_around, goes_to_clause, is_clause }
import ./phrases { Node, has_nested_parents }
import ./rules { Rules }
import ./tree { Tree }
import ./words { Word }

// Says of each word whether it's listed.
pub fn find_listed(words: [Word], rules: Rules) -> List<Bool> {
  claim result.size == words.size
  claim every at, word in words {
    result[at] == (word.origin == :written and rules.postpositives.has(word.written_key()))
  }

  words.map(word => rules.lists(word))
}

// Hangs each loose node on the smallest clause around it.
pub fn hang_on_clauses(
  edit hosts: List<Size>,
  listed: [Bool],
  nodes: [Node],
  standings: [Standing],
  leads: [Size],
  rules: Rules,
) {
  proved require has_nested_parents(nodes, listed.size) and are_leads(leads, listed.size, nodes)
  proved require standings.size == nodes.size == hosts.size + 1
  claim hosts.size == old hosts.size
  claim every at, host in hosts {
    if is_loose(listed, nodes, standings, leads, rules, at)
        and clause_around(nodes, rules, at) is some(clause) {
      host == clause
    } else {
      host == (old hosts)[at]
    }
  }

  if not listed.has(true) { return }

  loose = find_loose(listed, nodes, standings, leads, rules)
  clauses = find_clauses_around(nodes, rules)
  for at in 0..hosts.size {
    if loose[at] and clauses[at] is some(clause) { hosts[at] = clause }
  }
}

spec fn are_leads(leads: [Size], word_count: Int, nodes: [Node]) -> Bool {
  leads.size == nodes.size
    and every at in word_count..nodes.size { leads[at] < at and nodes[leads[at]].parent == at }
}

// A node is loose if a listed word leads it, and neither it nor any node on the way down to that
// word is a conjunct, a conjunction or a clause. A word that leads its clause can't depend on
// itself.
spec fn is_loose(
  listed: [Bool],
  nodes: [Node],
  standings: [Standing],
  leads: [Size],
  rules: Rules,
  at: Size,
) -> Bool {
  require at < nodes.size and nodes.size == standings.size == leads.size
  decreases at
  claim if result { listed.has(true) }

  if standings[at].part != :member { return false }
  if at < listed.size { return listed[at] }
  leads[at] < at
    and not is_clause(nodes[at], rules)
    and is_loose(listed, nodes, standings, leads, rules, leads[at])
}

fn find_loose(
  listed: [Bool],
  nodes: [Node],
  standings: [Standing],
  leads: [Size],
  rules: Rules,
) -> List<Bool> {
  proved require are_leads(leads, listed.size, nodes) and standings.size == nodes.size
  claim result.size == nodes.size
  claim every at, loose in result {
    loose == is_loose(listed, nodes, standings, leads, rules, at)
  }

  var loose = List<Bool>()
  for at, node in nodes {
    is_free = if at < listed.size {
      listed[at]
    } else {
      loose[leads[at]] and not rules.is_clause(node.label.kind)
    }

    loose.push(is_free and standings[at].part == :member)
  }

  loose
}

// Returns the smallest clause around each node.
fn find_clauses_around(nodes: [Node], rules: Rules) -> List<Size?> {
  proved require every at, node in nodes {
    if node.parent is some(parent) { at < parent < nodes.size }
  }

  claim result.size == nodes.size
  claim every at, clause in result { clause == clause_around(nodes, rules, at) }

  var clauses = List<Size?>.filled(nodes.size, none)
  for at in reverse 0..nodes.size {
    parent = nodes[at].parent else continue
    clauses[at] = if rules.is_clause(nodes[parent].label.kind) { parent } else { clauses[parent] }
  }

  clauses
}

spec fn has_leaders(linked: Tree, word_count: Int, nodes: [Node]) -> Bool {
  has_nested_parents(nodes, word_count)
    and are_leads(linked.leads, word_count, nodes)
    and linked.leaders.size == nodes.size
    and every at, leader in linked.leaders {
      leader < word_count
        and leader == if at < word_count { at } else { linked.leaders[linked.leads[at]] }
    }
}

// The largest node that a word leads is loose just when the word goes to its clause, and then the
// two have the same clause.
pub proof fn follow_their_words(
  listed: [Bool],
  nodes: [Node],
  standings: [Standing],
  rules: Rules,
  linked: Tree,
) {
  require has_leaders(linked, listed.size, nodes) and standings.size == nodes.size
  claim every at, word in linked.leaders {
    if nodes[at].parent is some(parent) and linked.leads[parent] != at {
      loose = is_loose(listed, nodes, standings, linked.leads, rules, at)
      loose == goes_to_clause(listed, nodes, standings, rules, linked, word)
        and if loose {
          clause_around(nodes, rules, at) == clause_around(nodes, rules, word)
        }
    }
  } by {
    is_loose_up_to(listed, nodes, standings, rules, linked, at)
    prove every outer in at + 1..nodes.size { linked.leaders[outer] != word } by {
      leads_upward(linked, listed.size, nodes, at, outer)
    }
  }
}

proof fn is_loose_up_to(
  listed: [Bool],
  nodes: [Node],
  standings: [Standing],
  rules: Rules,
  linked: Tree,
  top: Size,
) {
  require has_leaders(linked, listed.size, nodes)
    and top < nodes.size
    and standings.size == nodes.size
  decreases top

  spec word = linked.leaders[top]
  spec loose = is_loose(listed, nodes, standings, linked.leads, rules, top)
  claim loose
    == (listed[word] and every at in 0..=top {
      if linked.leaders[at] == word {
        standings[at].part == :member and (at == word or not is_clause(nodes[at], rules))
      }
    })

  claim if loose {
    clause_around(nodes, rules, top) == clause_around(nodes, rules, word)
  }

  if top >= listed.size {
    lead = linked.leads[top]
    is_loose_up_to(listed, nodes, standings, rules, linked, lead)
    prove every at in lead + 1..top { linked.leaders[at] != word } by {
      leads_upward(linked, listed.size, nodes, lead, at)
    }
  }
}

// Of two nodes that one word leads, the smaller leads its phrase, which is no larger than the
// other.
proof fn leads_upward(linked: Tree, word_count: Int, nodes: [Node], inner: Int, outer: Int) {
  require has_leaders(linked, word_count, nodes) and 0 <= inner < outer < nodes.size
  decreases outer
  claim if linked.leaders[inner] == linked.leaders[outer] {
    nodes[inner].parent is some(parent) and parent <= outer and linked.leads[parent] == inner
  }

  if outer >= word_count {
    lead = linked.leads[outer]
    if inner < lead { leads_upward(linked, word_count, nodes, inner, lead) }
    if lead < inner { leads_upward(linked, word_count, nodes, lead, inner) }
  }
}
