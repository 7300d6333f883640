// What the teacher's rules mean for a sentence's links, as README.md gives it. Only claims use
// this.
import ./choosing { Choice, Pattern }
import ./coordination { Standing, hangs_on }
import ./phrases { Node }
import ./rules { Rules }
import ./tree { Tree }

pub spec fn fits(standing: Standing, pattern: Pattern) -> Bool {
  (if pattern.kind is some(kind) {
    standing.counts_as.kinds.has(kind) or (standing.part != :member and kind == standing.part.name)
  } else {
    true
  }) and if pattern.role is some(role) { standing.counts_as.roles.has(role) } else { true }
}

// The choice matches this member of the phrase, and settles any tie in its favor.
pub spec fn picks(choice: Choice, phrase: Node, standings: [Standing], chosen: Int) -> Bool {
  fits(standings[phrase.members[chosen]], choice.pattern)
    and every other, member in phrase.members {
      if other != chosen and fits(standings[member], choice.pattern) {
        if other < chosen { choice.pick == :last } else { choice.pick == :first }
      }
    }
}

pub spec fn is_passed_over(choice: Choice, phrase: Node, standings: [Standing]) -> Bool {
  every member in phrase.members { not fits(standings[member], choice.pattern) }
}

// The rules choose the phrase's member at `chosen` to lead it.
pub spec fn is_chosen(
  phrase: Node,
  word_count: Int,
  standings: [Standing],
  rules: Rules,
  chosen: Int,
) -> Bool {
  if not (0 <= chosen < phrase.members.size) { return false }
  if phrase.members.size == 1 and phrase.members[0] < word_count { return true }

  rule = rules.by_kind.get(phrase.label.kind) else return phrase.members.size == 1
  any used, choice in rule.choices {
    picks(choice, phrase, standings, chosen)
      and every earlier in 0..used { is_passed_over(rule.choices[earlier], phrase, standings) }
  }
}

pub spec fn has_leader(phrase: Node, word_count: Int, standings: [Standing], rules: Rules) -> Bool {
  any chosen in 0..phrase.members.size { is_chosen(phrase, word_count, standings, rules, chosen) }
}

pub spec fn is_clause(phrase: Node, rules: Rules) -> Bool {
  rules.by_kind.get(phrase.label.kind) is some(rule) and rule.form == :clause
}

// The smallest clause around a node.
pub spec fn clause_around(nodes: [Node], rules: Rules, at: Size) -> Size? {
  decreases nodes.size - at
  claim if result is some(clause) {
    at < clause < nodes.size and nodes[at].parent is some(parent) and parent <= clause
  }

  node = nodes.get(at) else return none
  parent = node.parent else return none
  if not (at < parent < nodes.size) { return none }
  if is_clause(nodes[parent], rules) { parent } else { clause_around(nodes, rules, parent) }
}

// The word is listed, and neither is nor leads a conjunct, a conjunction or a clause.
pub spec fn goes_to_clause(
  listed: [Bool],
  nodes: [Node],
  standings: [Standing],
  rules: Rules,
  linked: Tree,
  word: Int,
) -> Bool {
  listed[word] and every at, leader in linked.leaders {
    if leader == word {
      standings[at].part == :member and (at == word or not is_clause(nodes[at], rules))
    }
  }
}

// A member's leading word depends on its clause's if it goes there. Otherwise it depends on its
// phrase's, or on its conjunct's if it's a conjunction.
pub spec fn has_right_head(
  listed: [Bool],
  nodes: [Node],
  standings: [Standing],
  rules: Rules,
  linked: Tree,
  member: Int,
) -> Bool {
  word = linked.leaders[member]
  if goes_to_clause(listed, nodes, standings, rules, linked, word)
      and clause_around(nodes, rules, word) is some(clause) {
    return linked.heads[word] == linked.leaders[clause]
  }

  any host, leader in linked.leaders {
    hangs_on(nodes, linked.heads.size, standings, member, host) and linked.heads[word] == leader
  }
}

// `lead` is the member that the rules choose. Its leading word leads the phrase, and each other
// member's has the right head.
pub spec fn is_linked(
  listed: [Bool],
  nodes: [Node],
  standings: [Standing],
  rules: Rules,
  linked: Tree,
  phrase: Int,
  lead: Int,
) -> Bool {
  word_count = linked.heads.size
  members = nodes[phrase].members
  (any chosen, member in members {
    member == lead and is_chosen(nodes[phrase], word_count, standings, rules, chosen)
  })
    and linked.leaders[phrase] == linked.leaders[lead]
    and every member in members {
      member == lead or has_right_head(listed, nodes, standings, rules, linked, member)
    }
}

// Every link is one that the rules give.
pub spec fn follows_rules(
  listed: [Bool],
  nodes: [Node],
  standings: [Standing],
  rules: Rules,
  linked: Tree,
) -> Bool {
  word_count = linked.heads.size
  linked.leaders.size == linked.leads.size == nodes.size
    and (every word in 0..word_count { linked.leaders[word] == word })
    and linked.root == linked.leaders[nodes.size - 1]
    and every phrase in word_count..nodes.size {
      linked.leads[phrase] < phrase
        and is_linked(listed, nodes, standings, rules, linked, phrase, linked.leads[phrase])
    }
}

// A node's role is the one on its bracket. Failing that it's its leading member's, unless the node
// is a clause or a coordination, or its rule names that role.
pub spec fn role_of(nodes: [Node], rules: Rules, linked: Tree, at: Size) -> Text? {
  decreases at

  label = nodes.get(at)?.label else return none
  lead = linked.leads.get(at) else return none
  if label.role is not none or at < linked.heads.size or lead >= at { return label.role }

  role = role_of(nodes, rules, linked, lead)
  rule = rules.by_kind.get(label.kind) else return role
  if rule.form != :phrase or any choice in rule.choices { choice.pattern.role == role } {
    none
  } else {
    role
  }
}
