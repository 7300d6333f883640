// Turns phrases whose leading members are known into a tree of word-to-word links.

// The nodes are a sentence's words and then its phrases, each after all that it contains. A node
// hangs on its parent or a later phrase, or else on a sibling that does.
pub data Shape {
  word_count: Size,
  parents: List<Size>,  // for each node but the last, which is the whole sentence
  hosts: List<Size>,    // what each of those hangs on
  leads: List<Size>,    // for each node, the member that leads it. A word leads itself.
}

pub fn Shape.is_nested(self) -> Bool {
  0 < @word_count <= @leads.size
    and @parents.size == @leads.size - 1
    and (every node, parent in @parents { node < parent < @leads.size and parent >= @word_count })
    and @hosts.size == @parents.size
    and (every node, host in @hosts {
      @parents[node] <= host < @leads.size
        or (host < @hosts.size
          and @hosts[host] >= @parents[host]
          and @parents[host] == @parents[node])
    })
    and (every word in 0..@word_count { @leads[word] == word })
    and every phrase in @word_count..@leads.size {
      @leads[phrase] < phrase and @parents[@leads[phrase]] == phrase
    }
}

// The word that leads a node: its leading member's leading member, and so on.
spec fn leader_of(leads: [Size], node: Int) -> Int {
  decreases node

  if 0 <= node < leads.size and leads[node] < node { leader_of(leads, leads[node]) } else { node }
}

pub type Tree {
  pub readonly root: Size,
  pub readonly heads: List<Size?>,   // the word that each word depends on
  pub readonly tops: List<Size>,     // the largest node that each word leads
  pub readonly leads: List<Size>,    // the member that leads each node
  pub readonly leaders: List<Size>,  // the word that leads each node
  ranks: List<Size>,                 // these fall along every link, which rules out a loop
}
  claim @root < @heads.size and @ranks.size == @heads.size
  claim every word, head in @heads { (head is none) == (word == @root) }
  claim every word, head in @heads {
    if head is some(next) { next < @heads.size and @ranks[next] < @ranks[word] }
  }

// Each word's top is the largest node that it leads.
pub spec fn has_tops(tree: Tree) -> Bool {
  tree.tops.size == tree.heads.size
    and (every word, top in tree.tops { top < tree.leaders.size and tree.leaders[top] == word })
    and every node, leader in tree.leaders { leader < tree.tops.size and node <= tree.tops[leader] }
}

// Lists the words so that each comes after the word that it depends on.
pub fn Tree.heads_first(self) -> List<Size> {
  var order = List<Size>.filled_by(@heads.size, word => word)
  order.sort_by_int(word => @ranks[word])
  order
}

pub fn link(shape: Shape) -> Tree {
  proved require shape.is_nested()
  claim result.heads.size == shape.word_count and result.leads == shape.leads
  claim result.root == leader_of(shape.leads, shape.parents.size)

  // A member that doesn't lead its phrase depends on the word that leads its host.
  claim every node, parent in shape.parents {
    if shape.leads[parent] != node {
      result.heads[leader_of(shape.leads, node)] is some(head)
        and head == leader_of(shape.leads, shape.hosts[node])
    }
  }

  // A word leads itself, and a phrase is led by the word that leads its leading member.
  claim result.leaders.size == shape.leads.size
  claim every node, leader in result.leaders {
    leader == leader_of(shape.leads, node)
      and leader < shape.word_count
      and leader == if node < shape.word_count { node } else { result.leaders[shape.leads[node]] }
  }

  claim has_tops(result)

  tops = find_tops(shape)
  leaders = find_leaders(shape, tops)
  whole = shape.parents.size
  heads = List<Size?>.filled_by(
    shape.word_count,
    word => shape.hosts.get(tops[word]).map(host => leaders[host]),
  )

  ranks = List<Size>.filled_by(shape.word_count, word => rank(shape, tops[word]))
  Tree {
    root: leaders[whole],
    heads,
    ranks,
    tops: copy tops[..shape.word_count],
    leads: shape.leads,
    leaders,
  }
}

// A node ranks above every node in a larger phrase, and above a sibling that it hangs on.
fn rank(shape: Shape, node: Size) -> Size {
  parent = shape.parents.get(node) else return 0
  2 * (shape.parents.size - parent) + if shape.hosts[node] >= parent { 1 } else { 2 }
}

spec fn is_top(shape: Shape, node: Int) -> Bool {
  node == shape.parents.size or shape.leads[shape.parents[node]] != node
}

spec fn has_right_top(shape: Shape, tops: [Size], node: Int) -> Bool {
  node <= tops[node] < shape.leads.size
    and is_top(shape, tops[node])
    and leader_of(shape.leads, tops[node]) == leader_of(shape.leads, node)
    and tops[node] == if is_top(shape, node) { node } else { tops[shape.parents[node]] }
}

// Returns, for each node, the largest node that has the same leading word.
fn find_tops(shape: Shape) -> List<Size> {
  proved require shape.is_nested()
  claim result.size == shape.leads.size
  claim every node in 0..result.size { has_right_top(shape, result, node) }

  var tops = List<Size>.filled(shape.leads.size, shape.parents.size)
  for node in reverse 0..shape.parents.size {
    parent = shape.parents[node]
    tops[node] = if shape.leads[parent] == node { tops[parent] } else { node }
  }

  tops
}

fn find_leaders(shape: Shape, tops: [Size]) -> List<Size> {
  proved require shape.is_nested() and tops.size == shape.leads.size
  proved require every node in 0..tops.size { has_right_top(shape, tops, node) }
  claim result.size == shape.leads.size
  claim every node, leader in result {
    leader == leader_of(shape.leads, node)
      and leader < shape.word_count
      and tops[leader] == tops[node]
  }

  var leaders = List<Size>()
  for node, lead in shape.leads {
    leaders.push(if node < shape.word_count { node } else { leaders[lead] })
  }

  leaders
}

// Following the links from any word for long enough ends at the root.
pub proof fn leads_to_root(tree: Tree, word: Size, steps: Int) {
  require word < tree.heads.size and steps >= tree.ranks[word]
  decreases steps
  claim follow(tree.heads, word, steps) == tree.root

  if tree.heads[word] is some(head) { leads_to_root(tree, head, steps - 1) }
}

spec fn follow(heads: [Size?], word: Int, steps: Int) -> Int {
  decreases steps

  if steps > 0 and heads.get(word) is some(some(head)) {
    follow(heads, head, steps - 1)
  } else {
    word
  }
}

test "each word depends on the leader of the smallest phrase that it doesn't lead" {
  // [S ἐδάκρυσεν [NP ὁ Ἰησοῦς]]
  tree = link(Shape {
    word_count: 3,
    parents: [4, 3, 3, 4],
    hosts: [4, 3, 3, 4],
    leads: [0, 1, 2, 2, 0],
  })

  expect tree.root == 0 and tree.heads == [none, 2, 0] and tree.tops == [4, 1, 3]
}

test "a word can hang on a phrase further out" {
  // [S ἐδάκρυσεν [NP δὲ Ἰησοῦς]]
  tree = link(Shape {
    word_count: 3,
    parents: [4, 3, 3, 4],
    hosts: [4, 4, 3, 4],
    leads: [0, 1, 2, 2, 0],
  })

  expect tree.heads == [none, 0, 0] and tree.heads_first()[0] == 0
}

test "a shape with a loop or a leader from outside isn't nested" {
  expect not Shape { word_count: 1, parents: [1, 1], hosts: [1, 1], leads: [0, 0, 1] }.is_nested()
  expect not Shape {
    word_count: 2,
    parents: [2, 3, 3],
    hosts: [2, 3, 3],
    leads: [0, 1, 1, 2],
  }.is_nested()

  expect not Shape {
    word_count: 3,
    parents: [3, 3, 3],
    hosts: [3, 2, 1],
    leads: [0, 1, 2, 0],
  }.is_nested()
}
