// Runs the real main on a simulated machine. The tests here are of the exit codes, and those in
// commands/ are of what each command prints.
import server/scenarios { CommandResult }

pub const example_rules: Text = """
  clause S led by V, VP, Inf, Ptc
  phrase VP led by V
  phrase NP led by N, Pron, Adj, S
  phrase PP led by P
  coordination Coord joined by Conj led by first conjunct
  """

pub const verses: Text = """
  = John 11:35
  [S [V ἐδάκρυσεν] [NP:subject ὁ [N Ἰησοῦς]].]

  [S [NP:predicate@a πιστὸς] [V *ἐστίν] [NP:subject ὁ [N θεός]] [@a [N μάρτυς]]]
  """

// Runs one command on a new machine, which has the files `rules` and `teacher`, and the students'.
pub fn run_tool(
  command: Str,
  teacher: Str = "",
  students: [(Str, [u8])] = [],
  rules: Str = example_rules,
  input: [u8] = [],
) -> CommandResult {
  var result = CommandResult {}
  scenarios.run(main, autostart: false, files: [("rules", rules), ("teacher", teacher)], () => {
    for (path, contents) in students { scenarios.write_file(path, contents) }
    result = scenarios.run_command(command, input)
  })

  result
}

pub fn refused(message: Str) -> CommandResult {
  CommandResult { exit_code: 2, stderr: "{message}\n" }
}

test "compare exits with 1 unless every link agrees" with scenarios {
  expect run_tool("compare -r rules teacher -", verses, input: verses) == CommandResult {
    stdout: "John 11:35: 3 of 3 links agree\n\nSentence 2: 5 of 5 links agree\n\nTotal: 8 of 8 links agree\n",
  }

  theirs = verses.replace("ὁ [N θεός]", "[N ὁ] θεός")
  wrong = run_tool("compare -r rules teacher -", verses, input: theirs)
  expect wrong.exit_code == 1 and wrong.stdout.ends_with("Total: 6 of 8 links agree\n")

  expect run_tool("compare -r rules teacher student", verses, [("student", "[X α β]")]).stderr
    == "student:1:1: Sentence 1: no leading word for [X α β]: there's no rule for X\n"
}

test "a reported sentence doesn't stop the others" with scenarios {
  expect run_tool("links -r rules -", input: "= One\n[S [V ἦν] [X α β]]\n[S ἀμήν]")
    == CommandResult {
      exit_code: 1,
      stdout: "One\n  (not analyzed)\n\nSentence 2\n  1  ἀμήν  root\n",
      stderr: "-:2:11: One: no leading word for [X α β]: there's no rule for X\n",
    }
}

test "input that can't be read exits with 2" with scenarios {
  bad = "\n[S ἦν"
  expect run_tool("links -r rules teacher", bad) == refused("teacher:2:1: this [ is never closed")
  expect run_tool("links -r rules teacher", verses, rules: bad).stderr
    .starts_with("rules:2: a rule begins with")
  expect run_tool("links -r rules x") == refused("phrases: \"x\": no such file or folder")
  expect run_tool("links -r rules -", input: [0xe1]) == refused("-: this isn't UTF-8 text")
  expect run_tool("links teacher", verses).exit_code == 2
}
