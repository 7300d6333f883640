// Names the students of a class after their files.

// Returns the first path that's the same as an earlier one.
pub fn find_repeat(paths: [Text]) -> Text? {
  var seen = Set<Text>()
  for path in paths {
    if seen.has(path) { return path }

    seen.add(path)
  }

  none
}

pub fn names(paths: [Text]) -> List<Text> {
  short = paths.map(path => short_name(path))
  if find_repeat(short) is none { short } else { copy paths }
}

// A file's name, without its folders or last extension.
fn short_name(path: Str) -> Text {
  file = path.split('/').filter(part => not part.is_empty()).last() else return path
  (stem, extension) = file.cut_last('.')
  if extension is none or stem.bytes.all(byte => byte == '.') { file } else { stem }
}

test short_name {
  "anna.txt"          => "anna"
  "week3/anna.b.txt"  => "anna.b"
  "../week.3/ben"     => "ben"
  "/homework/Ζωή.txt" => "Ζωή"
  "week3/.anna"       => ".anna"
  ".anna.txt"         => ".anna"
  "anna."             => "anna"
  "week3/anna/"       => "anna"
  ".."                => ".."
  "/"                 => "/"
}

test "if any two names would be the same, everyone is named by the path" {
  expect names(["a/anna.txt", "b/Anna.txt", "ben"]) == ["anna", "Anna", "ben"]
  expect names(["a/anna.txt", "ben.txt", "anna.md"]) == ["a/anna.txt", "ben.txt", "anna.md"]
}

expect find_repeat(["a", "b", "c", "b", "a"]) == "b" and find_repeat(["a", "./a"]) is none
