// Names the students of a class after their files.

spec fn are_distinct(texts: [Text]) -> Bool {
  every later, text in texts {
    every earlier in 0..later { texts[earlier] != text }
  }
}

// Returns the first path that's the same as an earlier one.
pub fn find_repeat(paths: [Text]) -> Text? {
  claim (result is none) == are_distinct(paths)

  var seen = Set<Text>()
  for at, path in paths {
    invariant every text: Text { seen.has(text) == paths[..at].has(text) }

    if seen.has(path) { return path }

    seen.add(path)
  }

  none
}

pub fn names(paths: [Text]) -> List<Text> {
  // No two students have the same name, so nobody is blamed for another's mistake.
  claim result.size == paths.size and (are_distinct(result) or not are_distinct(paths))

  short = paths.map(path => short_name(path))
  if find_repeat(short) is none { short } else { copy paths }
}

// A file's name, without its folders or last extension.
fn short_name(path: Str) -> Text {
  file = path.split('/').filter(part => not part.is_empty()).last() else return path
  (stem, extension) = file.cut_last('.')
  if extension is none or stem.bytes.all(byte => byte == '.') { file } else { stem }
}

test short_name {
  "anna.txt"          => "anna"
  "week3/anna.b.txt"  => "anna.b"
  "../week.3/ben"     => "ben"
  "/homework/Ζωή.txt" => "Ζωή"
  "week3/.anna"       => ".anna"
  ".anna.txt"         => ".anna"
  "anna."             => "anna"
  "week3/anna/"       => "anna"
  ".."                => ".."
  "/"                 => "/"
}

test "if any two names would be the same, everyone is named by the path" {
  expect names(["a/anna.txt", "b/Anna.txt", "ben"]) == ["anna", "Anna", "ben"]
  expect names(["a/anna.txt", "ben.txt", "anna.md"]) == ["a/anna.txt", "ben.txt", "anna.md"]
}

expect find_repeat(["a", "b", "c", "b", "a"]) == "b" and find_repeat(["a", "./a"]) is none
