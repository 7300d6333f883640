// The indented outline. It never reorders the text: a clause that's interrupted ends its line with
// an ellipsis, and carries on in a later line at the same indent.
import ./analysis { Analysis }
import ./columns
import ./labels { word_kind }
import ./words { Word }

pub type Detail = clauses | phrases

const indent = "    "

// A block is a clause, or at the finer detail a phrase, without the blocks below it. It's known by
// its leading word.
type Place { block: Size, depth: Size }

// The words from `start` up to `end`, which are all in one block.
type Line { start: Size, end: Size }

pub fn text(found: Analysis, detail: Detail) -> Text {
  claim columns.prints(result, rows(found, detail))

  columns.align(rows(found, detail))
}

// Returns each line's positions, label and words.
fn rows(found: Analysis, detail: Detail) -> List<List<Text>> {
  // Apart from indents and ellipses, the last column is the sentence's words, each once and in
  // order.
  claim if find_places(found, detail) returns places and split_lines(places) returns lines {
    covers(lines, found.words.size) and result.size == lines.size and every at, line in lines {
      result[at].size == 3 and frames(result[at][2], spell(found.words[line.start..line.end]))
    }
  }

  places = find_places(found, detail)
  var first_of = Map<Size, Size>(), last_of = Map<Size, Size>()
  for at, place in places {
    _ = first_of.get_or_insert(place.block, at)
    last_of[place.block] = at
  }

  split_lines(places).map(line => {
    Place { block, depth } = places[line.start]
    words = found.words[line.start..line.end]
    resumes = first_of[block] < line.start
    label = if resumes {
      "continues {found.words[first_of[block]].id()}"
    } else {
      describe(found, block)
    }

    is_interrupted = last_of[block] >= line.end
    [positions(words), label, frame(spell(words), depth, resumes, is_interrupted)]
  })
}

fn spell(words: [Word]) -> Text {
  claim result == words.map(word => word.shown()).join(" ")

  words.map(word => word.shown()).join(" ")
}

spec fn frames(cell: [u8], spelled: [u8]) -> Bool {
  bare = columns.unspaced(spelled)
  any before in ["", "…"] {
    any after in ["", "…"] { columns.unspaced(cell) == before.bytes + bare + after.bytes }
  }
}

fn frame(spelled: Str, depth: Size, resumes: Bool, is_interrupted: Bool) -> Text {
  claim frames(result, spelled)

  before = if resumes { "… " } else { "" }
  after = if is_interrupted { " …" } else { "" }
  "{indent.repeat(depth)}{before}{spelled}{after}"
}

fn find_places(found: Analysis, detail: Detail) -> List<Place> {
  claim result.size == found.words.size

  leads_clause = find_clause_leaders(found)
  var places = List.filled(found.words.size, Place { block: found.tree.root, depth: 0 })
  for word in found.tree.heads_first() {
    head = found.tree.heads[word] else continue
    above = places[head]
    if leads_clause[word] or (detail == :phrases and leads_clause[head]) {
      is_parallel = found.functions[word].is_conjunct()
      places[word] = Place {
        block: word,
        depth: if is_parallel { above.depth } else { above.depth + 1 },
      }
    } else {
      places[word] = above
    }
  }

  places
}

// Says of each word whether it leads something that the outline counts as a clause. That is a
// phrase with a `clause` rule, or a coordination in which a conjunct is a clause or is led by one.
// Such a coordination's other conjuncts count too, so that they all line up.
fn find_clause_leaders(found: Analysis) -> List<Bool> {
  claim result.size == found.words.size

  // Every clause of the rules counts, and nothing else does but a coordination or a conjunct.
  claim every node, leader in found.tree.leaders {
    if found.constituents[node].has_clause_rule { result[leader] }
  }

  claim every word, counts in result {
    if counts { may_lead_clause(found, word) }
  }

  var leads_clause = List.filled(found.words.size, false)
  var joins_clauses = List.filled(found.constituents.size, false)

  // A node comes after all that it contains, so its members are decided by the time it's reached.
  for node, constituent in found.constituents {
    invariant every coordination, joins in joins_clauses {
      if joins {
        any inner in found.constituents { inner.conjunct_of == coordination }
      }
    }

    leader = found.tree.leaders[node]
    if constituent.has_clause_rule or joins_clauses[node] { leads_clause[leader] = true }
    if leads_clause[leader] and constituent.conjunct_of is some(coordination) {
      joins_clauses[coordination] = true
    }
  }

  for word, top in found.tree.tops {
    if found.constituents[top].conjunct_of is some(coordination) and joins_clauses[coordination] {
      leads_clause[word] = true
    }
  }

  leads_clause
}

// The word leads a phrase with a `clause` rule, a conjunct or a coordination.
spec fn may_lead_clause(found: Analysis, word: Int) -> Bool {
  any node, constituent in found.constituents {
    (found.tree.leaders[node] == word and constituent.has_clause_rule)
      or (constituent.conjunct_of is some(coordination)
        and (found.tree.leaders[node] == word or found.tree.leaders.get(coordination) == word))
  }
}

// The lines have the first `count` words, each once and in order.
spec fn covers(lines: [Line], count: Int) -> Bool {
  if lines.size == 0 { return count == 0 }

  lines[0].start == 0
    and lines[lines.size - 1].end == count
    and (every line in lines { line.start < line.end <= count })
    and every at in 1..lines.size { lines[at].start == lines[at - 1].end }
}

fn split_lines(places: [Place]) -> List<Line> {
  claim covers(result, places.size)
  claim every line in result {
    every at in line.start..line.end { places[at] == places[line.start] }
  }

  var lines = List<Line>()
  for at, place in places {
    if at > 0 and places[at - 1] == place {
      lines[lines.size - 1].end = at + 1
    } else {
      lines.push(Line { start: at, end: at + 1 })
    }
  }

  lines
}

// Returns "main", or a block's role or kind and the word that it depends on, as in "purpose → 3".
fn describe(found: Analysis, block: Size) -> Text {
  function = found.functions[block]
  head = found.tree.heads[block] else return function.label.role else "main"
  name = if function.text().is_empty() { function.label.kind } else { function.text() }
  link = "→ {found.words[head].id()}"
  if name == word_kind { link } else { "{name} {link}" }
}

// Returns "4-7", or "4-7 s1" if the line has a supplied word too.
fn positions(words: [Word]) -> Text {
  written = words.filter(word => word.origin == :written)
  var parts: List<Text> = match written.size {
    0 => []
    1 => [written[0].id()]
    else => ["{written[0].id()}-{written[written.size - 1].id()}"]
  }

  for word in words {
    if word.origin == :supplied { parts.push(word.id()) }
  }

  parts.join(" ")
}
