// Says how alike the supplied words are that have no counterpart yet, which are called free.
import ./judging { Side }

// The free words of one sentence. Two have the same shape if the free words below them are linked
// alike. A taller shape has a higher number, and the numbers don't depend on the words' order.
pub type Free {
  side: Side,
  pub readonly dependents: List<List<Size>>,  // the free words that depend on each word
  levels: List<List<Size>>,                   // the free words, by the height of what's below them
  shapes: List<Size>,
  role_shapes: List<Size>,  // the same, but they tell roles apart too
}

pub fn describe(
  teacher: Side,
  to_student: [Size?],
  student: Side,
  to_teacher: [Size?],
) -> (Free, Free) {
  from teacher, student

  var hers = find_free(teacher, to_student), theirs = find_free(student, to_teacher)
  (her_shapes, their_shapes) = number_shapes(hers, theirs, with_roles: false)
  (her_roles, their_roles) = number_shapes(hers, theirs, with_roles: true)
  (
    Free { ..hers, shapes: her_shapes, role_shapes: her_roles },
    Free { ..theirs, shapes: their_shapes, role_shapes: their_roles },
  )
}

fn find_free(side: Side, counterparts: [Size?]) -> Free {
  from side

  var dependents = List.filled(counterparts.size, List<Size>())
  for word, head in side.tree.heads {
    if counterparts[word] is none and head is some(above) { dependents[above].push(word) }
  }

  var heights = List<Size>.filled(counterparts.size, 0), levels = List<List<Size>>()
  for word in reverse side.tree.heads_first() {
    if counterparts[word] is not none { continue }

    heights[word] = dependents[word].map(below => heights[below] + 1).max() else 0
    levels.grow_to(heights[word] + 1, [])
    levels[heights[word]].push(word)
  }

  Free { side, dependents, levels, shapes: [], role_shapes: [] }
}

// What hangs on a word: each dependent's shape, whether it's a conjunct, and its role if that
// counts.
type Form = List<(Size, Bool, Text)>

fn number_shapes(hers: Free, theirs: Free, with_roles: Bool) -> (List<Size>, List<Size>) {
  var her_shapes = List<Size>.filled(hers.dependents.size, 0)
  var their_shapes = List<Size>.filled(theirs.dependents.size, 0), numbers = Map<Form, Size>()
  for height in 0..max(hers.levels.size, theirs.levels.size) {
    her_forms = hers.forms(height, her_shapes, with_roles)
    their_forms = theirs.forms(height, their_shapes, with_roles)
    for (form, _) in (her_forms + their_forms).sorted() {
      next = numbers.size
      _ = numbers.get_or_insert(form, next)
    }

    for (form, word) in her_forms { her_shapes[word] = numbers[form] }
    for (form, word) in their_forms { their_shapes[word] = numbers[form] }
  }

  (her_shapes, their_shapes)
}

fn Free.forms(self, height: Size, shapes: [Size], with_roles: Bool) -> List<(Form, Size)> {
  level = @levels.get(height) else return []
  level.map(word => {
    form: Form = @dependents[word].map(below => {
      function = @side.functions[below]
      (
        shapes[below],
        function.is_conjunct(),
        if with_roles { function.label.role else "" } else { "" },
      )
    })

    (form.sorted(), word)
  })
}

pub fn Free.has_dependents(self, word: Size) -> Bool { not @dependents[word].is_empty() }

pub fn Free.tallest_first(self, words: [Size]) -> List<Size> {
  words.sorted_by(word => (-@shapes[word], @side.functions[word].is_conjunct()))
}

pub const trait_count = 5

// What tells free words apart, from the most telling to the least. Only the first two bear on how
// many links agree.
pub fn Free.traits(self, word: Size) -> [Text; trait_count] {
  function = @side.functions[word]
  [
    "{@shapes[word]}",
    "{function.is_conjunct()}",
    function.label.role else "",
    "{@role_shapes[word]}",
    if @side.keys is some(keys) { keys[word] } else { "" },
  ]
}
