// The warning that `compare` and `class` give when more than eight words are supplied.
import server/scenarios
import /src/main { run_tool }

// Luke's genealogy, with a supplied υἱοῦ before each father after the first.
fn genealogy(supplied: Int, is_right: Bool) -> Text {
  fathers = ["Ἠλὶ", "Μαθθὰτ", "Λευὶ", "Μελχὶ", "Ἰανναὶ", "Ἰωσὴφ", "Ματταθίου", "Ἀμὼς", "Ναοὺμ"]
  line = fathers[..supplied].map(father => " [NP τοῦ [N *υἱοῦ] [NP [N {father}]").join("")
  joseph = "[NP [N Ἰωσὴφ]{line}{"]]".repeat(supplied)}]"
  if is_right { "[S [V ὢν] [NP [N υἱός] {joseph}]]" } else { "[S [V ὢν] [N υἱός] {joseph}]" }
}

test "a score that may be an estimate says so" with scenarios {
  (eight, nine) = (genealogy(8, true), genealogy(9, true))
  hers = "= Eight\n{eight}\n= Nine\n{nine}\n= Nine, right\n{nine}"
  theirs = "= Eight\n{genealogy(8, false)}\n= Nine\n{genealogy(9, false)}\n= Nine, right\n{nine}"
  stdout = """
    Eight: 26 of 27 links agree
         word   teacher   student
      3  Ἰωσὴφ  → 2 υἱός  → 1 ὢν

    Nine: 29 of 30 links agree
      More than eight words are supplied, so this score may be too low.
         word   teacher   student
      3  Ἰωσὴφ  → 2 υἱός  → 1 ὢν

    Nine, right: 30 of 30 links agree

    Total: 85 of 87 links agree

    """
  compared = run_tool("compare -r rules teacher -", hers, input: theirs)
  expect compared.stdout == stdout and compared.exit_code == 1
}

test "a role that's marked wrong past eight supplied words has the warning" with scenarios {
  (eight, nine) = (genealogy(8, true), genealogy(9, true))
  both = "= Eight\n{eight}\n= Nine\n{nine}"
  stdout = """
    Eight: 27 of 27 links agree, 1 of them with another role
         word  teacher              student
      2  υἱός  → 1 ὢν as predicate  → 1 ὢν as subject

    Nine: 30 of 30 links agree, 1 of them with another role
      More than eight words are supplied, so this score may be too low.
         word  teacher              student
      2  υἱός  → 1 ὢν as predicate  → 1 ὢν as subject

    Total: 57 of 57 links agree, 2 of them with another role

    """
  hers = both.replace("[NP [N υἱός]", "[NP:predicate [N υἱός]")
  theirs = both.replace("[NP [N υἱός]", "[NP:subject [N υἱός]")
  compared = run_tool("compare -r rules teacher -", hers, input: theirs)
  expect compared.stdout == stdout and compared.exit_code == 1
}

test "a right answer whose role is misjudged has the warning, in compare and in class"
    with scenarios {
  hers = "[S [V α] * * * * * [NP [N *β] [Det:article *γ]] [NP [N *δ] *ε]]"
  theirs = "[S [V α] * * * * * [NP:subject [N *β] [Det:article *γ]] [NP [N *δ] [Det:attribute *ε]]]"
  score = "10 of 10 links agree, 1 of them with another role\n"
    + "  More than eight words are supplied, so this score may be too low.\n"
  expect run_tool("compare -r rules teacher student", hers, [("student", theirs)]).stdout
    .starts_with("Sentence 1: {score}")
  expect run_tool("class -r rules teacher anna", hers, [("anna", theirs)]).stdout
    .starts_with("anna: 100%, {score}")
}

test "a student's warning and extra sentences come under the score" with scenarios {
  hers = "= Luke 3:23\n{genealogy(9, true)}"
  anna = "= Luke 3:23\n{genealogy(9, false)}\n= Mark 4:39\n[S [V σιώπα]]"
  stdout = """
    anna: 96%, 29 of 30 links agree (1 sentence left out)
      More than eight words are supplied, so this score may be too low.
      Mark 4:39: left out, as only the student has it
    ben: 100%, 30 of 30 links agree

    Luke 3:23: 1 of 2 right
         word   teacher   missed  student  who
      3  Ἰωσὴφ  → 2 υἱός  1       → 1 ὢν   anna

    """
  files: [(Str, [u8])] = [("anna.txt", anna), ("ben.txt", hers)]
  marked = run_tool("class -r rules teacher anna.txt ben.txt", hers, files)
  expect marked.stdout == stdout and marked.exit_code == 1
}
