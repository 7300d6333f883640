// Applies the teacher's rules to a sentence.
import ./choosing { Outcome }
import ./coordination { Part, Standing, find_standings }
import ./labels { Label }
import ./meaning { follows_rules, has_leader, has_right_head, is_chosen, is_linked, role_of }
import ./notation { Sentence }
import ./phrases { Node, Problem }
import ./postpositives
import ./rules { Rules }
import ./tree { Shape, Tree, has_tops }
import ./words { Word }

// What a word does in its sentence.
pub data Function {
  label: Label,  // of the largest phrase that the word leads, whose role may be a member's
  part: Part,    // that phrase's, in the one around it
}

pub fn Function.is_conjunct(self) -> Bool { @part == :conjunct }

pub fn Function.text(self) -> Text {
  match (@part, @label.role) {
    (:member, role) => role else ""
    (part, none) => part.name
    (part, some(role)) => "{part.name}:{role}"
  }
}

// What the rules make of a word or a phrase, beyond its links.
pub data Constituent {
  has_clause_rule: Bool,
  conjunct_of: Size?,  // the coordination in which it's a conjunct
}

pub type Analysis {
  pub readonly words: List<Word>,
  pub readonly tree: Tree,
  pub readonly functions: List<Function>,        // for each word
  pub readonly constituents: List<Constituent>,  // for each of the tree's nodes
}
  claim @tree.heads.size == @words.size and @functions.size == @words.size
  claim words.are_numbered(@words)
  claim has_tops(@tree) and @constituents.size == @tree.leaders.size

// Fails with a phrases.Refusal that has every phrase for which the rules can't choose.
pub fn analyze(sentence: Sentence, rules: Rules) -> Analysis {
  claim if succeeds { result.words == sentence.words }

  // It's refused just when its phrases can't be joined, or the rules leave one without a leader.
  claim if phrases.join(sentence) fails _ { fails }
  claim if phrases.join(sentence) returns joined
      and find_standings(joined.nodes, rules) returns standings {
    succeeds == every at in sentence.words.size..joined.nodes.size {
      has_leader(joined.nodes[at], sentence.words.size, standings, rules)
    }
  }

  // Its links and roles are the ones that the rules give to the phrases that the tags make.
  claim if succeeds {
    nodes = phrases.join(sentence).nodes
    standings = find_standings(nodes, rules)
    listed = postpositives.find_listed(sentence.words, rules)
    follows_rules(listed, nodes, standings, rules, result.tree)
      and are_functions(nodes, standings, rules, result.tree, result.functions)
      and are_constituents(nodes, sentence.words.size, standings, rules, result.constituents)
  }

  nodes = phrases.join(sentence).nodes
  standings = find_standings(nodes, rules)
  listed = postpositives.find_listed(sentence.words, rules)
  linked = link_words(sentence.words, listed, nodes, standings, rules)
  functions = find_functions(nodes, standings, rules, linked)
  constituents = find_constituents(nodes, sentence.words.size, standings, rules)
  Analysis { words: sentence.words, tree: linked, functions, constituents }
}

fn link_words(
  words: [Word],
  listed: [Bool],
  nodes: [Node],
  standings: [Standing],
  rules: Rules,
) -> Tree {
  proved require phrases.are_phrases(nodes, words.size) and standings.size == nodes.size
  proved require listed.size == words.size
  claim succeeds
    == every at in words.size..nodes.size { has_leader(nodes[at], words.size, standings, rules) }
  claim if succeeds {
    result.heads.size == words.size
      and follows_rules(listed, nodes, standings, rules, result)
      and has_tops(result)
  }

  leads = find_leads(words, nodes, standings, rules)
  parents = List<Size>.filled_by(nodes.size - 1, at => nodes[at].parent else never)
  var hosts = coordination.find_hosts(nodes, words.size, standings)
  postpositives.hang_on_clauses(edit hosts, listed, nodes, standings, leads, rules)
  shape = Shape { word_count: words.size, parents, hosts, leads }
  linked = tree.link(shape)
  prove every member, parent in shape.parents {
    if shape.leads[parent] != member {
      has_right_head(listed, nodes, standings, rules, linked, member)
    }
  } by {
    postpositives.follow_their_words(listed, nodes, standings, rules, linked)
  }

  prove every at in words.size..nodes.size {
    is_linked(listed, nodes, standings, rules, linked, at, shape.leads[at])
  }

  linked
}

// A word has the kind, the role and the part of the largest node that it leads.
spec fn are_functions(
  nodes: [Node],
  standings: [Standing],
  rules: Rules,
  linked: Tree,
  functions: [Function],
) -> Bool {
  has_tops(linked) and functions.size == linked.tops.size and every word, top in linked.tops {
    functions[word].label.kind == nodes[top].label.kind
      and functions[word].label.role == role_of(nodes, rules, linked, top)
      and functions[word].part == standings[top].part
  }
}

fn find_functions(
  nodes: [Node],
  standings: [Standing],
  rules: Rules,
  linked: Tree,
) -> List<Function> {
  proved require has_tops(linked) and linked.leaders.size == nodes.size == standings.size
  proved require linked.leads.size == nodes.size
  claim are_functions(nodes, standings, rules, linked, result)

  roles = find_roles(nodes, rules, linked)
  linked.tops.map(top => Function {
    label: Label { kind: nodes[top].label.kind, role: roles[top] },
    part: standings[top].part,
  })
}

// Returns each node's role. The leaders are chosen by now, so the rules never see one that's taken
// from a member.
fn find_roles(nodes: [Node], rules: Rules, linked: Tree) -> List<Text?> {
  proved require linked.leads.size == nodes.size
  claim result.size == nodes.size
  claim every at, role in result { role == role_of(nodes, rules, linked, at) }

  var roles = List<Text?>()
  for at, node in nodes {
    var role = node.label.role
    if role is none
        and at >= linked.heads.size
        and roles[linked.leads[at]] is some(inner)
        and takes_role(node.label.kind, inner, rules) {
      role = inner
    }

    roles.push(role)
  }

  roles
}

// A role that a phrase's rule names, as in `led by :head`, is about the inside of that phrase.
fn takes_role(kind: Str, role: Str, rules: Rules) -> Bool {
  rule = rules.by_kind.get(kind) else return true
  rule.form == :phrase and not rule.choices.any(choice => choice.pattern.role == role)
}

spec fn are_constituents(
  nodes: [Node],
  word_count: Int,
  standings: [Standing],
  rules: Rules,
  constituents: [Constituent],
) -> Bool {
  constituents.size == nodes.size and every at, node in nodes {
    constituents[at].has_clause_rule == (at >= word_count and meaning.is_clause(node, rules))
      and constituents[at].conjunct_of
        == if standings[at].part == :conjunct { node.parent } else { none }
  }
}

fn find_constituents(
  nodes: [Node],
  word_count: Size,
  standings: [Standing],
  rules: Rules,
) -> List<Constituent> {
  proved require standings.size == nodes.size
  claim are_constituents(nodes, word_count, standings, rules, result)

  List.filled_by(nodes.size, at => Constituent {
    has_clause_rule: at >= word_count and rules.is_clause(nodes[at].label.kind),
    conjunct_of: if standings[at].part == :conjunct { nodes[at].parent } else { none },
  })
}

// Returns the leading member of each node.
fn find_leads(words: [Word], nodes: [Node], standings: [Standing], rules: Rules) -> List<Size> {
  proved require phrases.are_phrases(nodes, words.size) and standings.size == nodes.size
  claim if succeeds {
    result.size == nodes.size and every word in 0..words.size { result[word] == word }
  }

  // It's refused just when some phrase has no leader, and no leader is ever guessed.
  claim succeeds
    == every at in words.size..nodes.size { has_leader(nodes[at], words.size, standings, rules) }
  claim if succeeds {
    every at in words.size..nodes.size {
      any chosen, member in nodes[at].members {
        result[at] == member and is_chosen(nodes[at], words.size, standings, rules, chosen)
      }
    }
  }

  var leads = List<Size>.filled_by(nodes.size, at => at), problems = List<Problem>()
  for at in words.size..nodes.size {
    node = nodes[at]
    match decide(node, words.size, standings, rules) {
      :leader(chosen) => leads[at] = node.members[chosen]
      :tie(choice) => problems.push(report(words, nodes, at, explain_tie(node, rules, choice)))
      :no_match => problems.push(report(words, nodes, at, explain_no_match(node, rules)))
    }
  }

  phrases.refuse_if_any(problems)
  leads
}

// A bracket around one word needs no rule. One around a single phrase still has to satisfy its rule
// if it has one, so that a clause with a subject and no verb is reported.
fn decide(node: Node, word_count: Size, standings: [Standing], rules: Rules) -> Outcome {
  proved require every member in node.members { member < standings.size }
  claim if result is :leader(chosen) {
    is_chosen(node, word_count, standings, rules, chosen)
  } else {
    not has_leader(node, word_count, standings, rules)
  }

  if node.members is [only] and only < word_count { return :leader(0) }

  match rules.by_kind.get(node.label.kind) {
    some(rule) =>
      choosing.choose(rule.choices, node.members.map(member => standings[member].seen()))
    none => if node.members.size == 1 { :leader(0) } else { :no_match }
  }
}

fn explain_tie(node: Node, rules: Rules, choice: Size) -> Text {
  rule = rules.by_kind[node.label.kind]
  "more than one member matches {rule.choices[choice].text()} (rules, line {rule.line})"
}

fn explain_no_match(node: Node, rules: Rules) -> Text {
  rule = rules.by_kind.get(node.label.kind) else return "there's no rule for {node.label.kind}"
  wanted = rule.choices.map(choice => choice.text()).join(", ")
  hint = if rule.form == :clause { ". If a verb is implied, write it with a *" } else { "" }
  "no member matches {wanted} (rules, line {rule.line}){hint}"
}

fn report(words: [Word], nodes: [Node], at: Size, reason: Str) -> Problem {
  node = nodes[at]
  members = node.members.map(member => sketch(words, nodes, member)).join(" ")
  Problem {
    offset: node.offset,
    message: "no leading word for [{node.label.text()} {members}]: {reason}",
  }
}

// Shows a member by its label and its outermost words.
fn sketch(words: [Word], nodes: [Node], at: Size) -> Text {
  node = nodes[at]
  first = words[node.first].shown()
  if at < words.size { return first }

  rest = match node.last - node.first {
    0 => ""
    1 => " {words[node.last].shown()}"
    else => " … {words[node.last].shown()}"
  }

  "[{node.label.text()} {first}{rest}]"
}
