// Gives each listed word, such as δέ, to the clause that it stands in.
import ./coordination { Standing }
import ./phrases { Node }
import ./rules { Rules }
import ./words { Word }

// Hangs each node that a listed word takes with it on the smallest clause around that node.
pub fn hang_on_clauses(
  edit hosts: List<Size>,
  words: [Word],
  nodes: [Node],
  standings: [Standing],
  leads: [Size],
  rules: Rules,
) {
  if rules.postpositives.is_empty() { return }

  is_loose = find_loose(words, nodes, standings, leads, rules)
  clauses = find_clauses(nodes, rules)
  for at in 0..hosts.size {
    if is_loose[at] and clauses[at] is some(clause) { hosts[at] = clause }
  }
}

// A node is loose if a listed word leads it, and neither it nor any node on the way down to that
// word is a conjunct, a conjunction or a clause. A word that leads its clause can't depend on
// itself.
fn find_loose(
  words: [Word],
  nodes: [Node],
  standings: [Standing],
  leads: [Size],
  rules: Rules,
) -> List<Bool> {
  var is_loose = List<Bool>()
  for at, node in nodes {
    is_plain = standings[at].part == :member
    is_loose.push(
      is_plain
        and if at < words.size {
          rules.lists(words[at])
        } else {
          is_loose[leads[at]] and not rules.is_clause(node.label.kind)
        }
    )
  }

  is_loose
}

// Returns the smallest clause around each node.
fn find_clauses(nodes: [Node], rules: Rules) -> List<Size?> {
  var clauses = List<Size?>.filled(nodes.size, none)
  for at in reverse 0..nodes.size {
    parent = nodes[at].parent else continue
    clauses[at] = if rules.is_clause(nodes[parent].label.kind) { parent } else { clauses[parent] }
  }

  clauses
}
