// These tests run the real main on a simulated machine.
import unicode
import server/scenarios { CommandResult }

const example_rules: Text = """
  clause S led by V, VP, Inf, Ptc
  phrase VP led by V
  phrase NP led by N, Pron, Adj, S
  phrase PP led by P
  coordination Coord joined by Conj led by first conjunct
  """

// Runs one command on a new machine, which has the files `rules` and `teacher`, and the students'.
fn run_tool(
  command: Str,
  teacher: Str = "",
  students: [(Str, [u8])] = [],
  rules: Str = example_rules,
  input: [u8] = [],
) -> CommandResult {
  var result = CommandResult {}
  scenarios.run(main, autostart: false, files: [("rules", rules), ("teacher", teacher)], () => {
    for (path, contents) in students { scenarios.write_file(path, contents) }
    result = scenarios.run_command(command, input)
  })

  result
}

const verses: Text = """
  = John 11:35
  [S [V ἐδάκρυσεν] [NP:subject ὁ [N Ἰησοῦς]].]

  [S [NP:predicate@a πιστὸς] [V *ἐστίν] [NP:subject ὁ [N θεός]] [@a [N μάρτυς]]]
  """

fn refused(message: Str) -> CommandResult { CommandResult { exit_code: 2, stderr: "{message}\n" } }

test "links prints a row for each word" with scenarios {
  stdout = """
    John 11:35
      1  ἐδάκρυσεν  root
      2  ὁ          → 3 Ἰησοῦς.
      3  Ἰησοῦς.    → 1 ἐδάκρυσεν  subject

    Sentence 2
      1   πιστὸς             → 4 μάρτυς
      s1  (supplied: ἐστίν)  root
      2   ὁ                  → 3 θεός
      3   θεός               → s1 (supplied: ἐστίν)  subject
      4   μάρτυς             → s1 (supplied: ἐστίν)  predicate

    """
  expect run_tool("links -r rules teacher", verses) == CommandResult { stdout }
  expect run_tool("links --rules rules -", input: verses) == CommandResult { stdout }
}

test "outline prints clauses, or their phrases" with scenarios {
  expect run_tool("outline -r rules teacher", verses) == CommandResult {
    stdout: "John 11:35\n  1-3  main  ἐδάκρυσεν ὁ Ἰησοῦς.\n\n"
      + "Sentence 2\n  1-4 s1  main  πιστὸς (supplied: ἐστίν) ὁ θεός μάρτυς\n",
  }

  expect run_tool("outline -r rules --phrases teacher", verses).stdout
    .starts_with("John 11:35\n  1    main         ἐδάκρυσεν\n  2-3  subject → 1      ὁ Ἰησοῦς.\n")
}

test "compare exits with 1 unless every link agrees" with scenarios {
  expect run_tool("compare -r rules teacher -", verses, input: verses) == CommandResult {
    stdout: "John 11:35: 3 of 3 links agree\n\nSentence 2: 5 of 5 links agree\n\nTotal: 8 of 8 links agree\n",
  }

  theirs = verses.replace("ὁ [N θεός]", "[N ὁ] θεός")
  wrong = run_tool("compare -r rules teacher -", verses, input: theirs)
  expect wrong.exit_code == 1 and wrong.stdout.ends_with("Total: 6 of 8 links agree\n")

  expect run_tool("compare -r rules teacher student", verses, [("student", "[X α β]")]).stderr
    == "student:1:1: Sentence 1: no leading word for [X α β]: there's no rule for X\n"
}

test "a reported sentence doesn't stop the others" with scenarios {
  expect run_tool("links -r rules -", input: "= One\n[S [V ἦν] [X α β]]\n[S ἀμήν]")
    == CommandResult {
      exit_code: 1,
      stdout: "One\n  (not analyzed)\n\nSentence 2\n  1  ἀμήν  root\n",
      stderr: "-:2:11: One: no leading word for [X α β]: there's no rule for X\n",
    }
}

test "input that can't be read exits with 2" with scenarios {
  bad = "\n[S ἦν"
  expect run_tool("links -r rules teacher", bad) == refused("teacher:2:1: this [ is never closed")
  expect run_tool("links -r rules teacher", verses, rules: bad).stderr
    .starts_with("rules:2: a rule begins with")
  expect run_tool("links -r rules x") == refused("phrases: \"x\": no such file or folder")
  expect run_tool("links -r rules -", input: [0xe1]) == refused("-: this isn't UTF-8 text")
  expect run_tool("links teacher", verses).exit_code == 2
}

test "a comment doesn't swallow the line after a word processor's line break" with scenarios {
  expect run_tool("outline -r rules -", input: "[S [V ἦν] # note\u{2028}ὁ λόγος\n]")
    == CommandResult { stdout: "Sentence 1\n  1-3  main  ἦν ὁ λόγος\n" }
}

test "whatever ends the lines of the files, they're read alike" with scenarios {
  line_end = each("\r\n", "\r", "\u{b}", "\u{c}", "\u{85}", "\u{2028}", "\u{2029}")
  rules_text = "# mine\n{example_rules}\n{each("", "\nphrase")}"
  text = "# week 1\n{verses}\n\n[S [V α] # note\nβ]\n{each("[X α β]", "]")}"
  expected = run_tool("links -r rules -", rules: rules_text, input: text)
  (other_rules, other_text) = (rules_text.replace("\n", line_end), text.replace("\n", line_end))
  expect run_tool("links -r rules -", rules: other_rules, input: other_text) == expected
}

test "a skipped sentence doesn't cost the later ones" with scenarios {
  hers = """
    [S [V ἐδάκρυσεν] [NP:subject ὁ [N Ἰησοῦς]].]
    [S [V μνημονεύετε] [NP:object τῆς [N γυναικὸς] Λώτ].]
    [S πάντοτε [V χαίρετε].]
    """
  theirs = """
    [S [V μνημονεύετε] [NP:object τῆς [N γυναικὸς] Λώτ].]
    [S πάντοτε [V χαίρετε].]
    """
  stdout = """
    Sentence 1: 0 of 3 links agree
      The student doesn't have this sentence.

    Sentence 2: 4 of 4 links agree

    Sentence 3: 2 of 2 links agree

    Total: 6 of 9 links agree

    """
  compared = run_tool("compare -r rules teacher -", hers, input: theirs)
  expect compared.stdout == stdout and compared.exit_code == 1
}

test "sentences pair by title and text, then by text, then by title" with scenarios {
  hers = """
    = John 11:35
    [S [V ἐδάκρυσεν] [NP:subject ὁ [N Ἰησοῦς]].]
    = 1 Thess 5
    [S πάντοτε [V χαίρετε].]
    = 1 Thess 5
    [S ἀδιαλείπτως [V προσεύχεσθε].]
    = Luke 17:32
    [S [V μνημονεύετε] [NP:object τῆς [N γυναικὸς] Λώτ].]
    = Rom 1:17a
    [S [NP:subject ὁ [Adj δίκαιος]] [PP [P ἐκ] πίστεως] [V ζήσεται]]
    = Rom 1:17b
    [S [NP:subject ὁ [Adj δίκαιος] [PP [P ἐκ] πίστεως]] [V ζήσεται]]
    """
  theirs = """
    = Rom 1:17b
    [S [NP:subject ὁ [Adj δίκαιος] [PP [P ἐκ] πίστεως]] [V ζήσεται]]
    = 1 Thess 5
    [S ἀδιαλείπτως [V προσεύχεσθε].]
    = Jn 11.35
    [S [V ἐδάκρυσεν] [NP:subject ὁ [N Ἰησοῦς]].]
    = Mark 4:39
    [S [V σιώπα]]
    = Luke 17:32
    [S [V μνημονεύετε] [NP:object τῆς [N γυναικὸς]].]
    """
  stdout = """
    John 11:35: 3 of 3 links agree

    1 Thess 5: 0 of 2 links agree
      The student doesn't have this sentence.

    1 Thess 5: 2 of 2 links agree

    Luke 17:32: 0 of 4 links agree
      The texts differ at word 4: the teacher has Λώτ., and the student has no more.

    Rom 1:17a: 0 of 5 links agree
      The student doesn't have this sentence.

    Rom 1:17b: 5 of 5 links agree

    Mark 4:39: left out, as only the student has it

    Total: 10 of 21 links agree (1 sentence left out)

    """
  compared = run_tool("compare -r rules teacher -", hers, input: theirs)
  expect compared.stdout == stdout and compared.exit_code == 1
}

test "a reported sentence pairs by its text, and a repeated text pairs in order" with scenarios {
  hers = """
    [S [V ἐδάκρυσεν] [NP:subject ὁ [N Ἰησοῦς]].]
    [S [NP:subject ὁ [Adj δίκαιος]] [PP [P ἐκ] πίστεως] [V ζήσεται]]
    [S πάντοτε [V χαίρετε].]
    [S [NP:subject ὁ [Adj δίκαιος] [PP [P ἐκ] πίστεως]] [V ζήσεται]]
    """
  theirs = """
    [S πάντοτε χαίρετε]
    [S [NP:subject ὁ [Adj δίκαιος]] [PP [P ἐκ] πίστεως] [V ζήσεται]]
    [S [NP:subject ὁ [Adj δίκαιος] [PP [P ἐκ] πίστεως]] [V ζήσεται]]
    """
  stdout = """
    Sentence 1: 0 of 3 links agree
      The student doesn't have this sentence.

    Sentence 2: 5 of 5 links agree

    Sentence 3: 0 of 2 links agree
      The student's sentence wasn't analyzed.

    Sentence 4: 5 of 5 links agree

    Total: 10 of 15 links agree

    """
  compared = run_tool("compare -r rules teacher -", hers, input: theirs)
  expect compared.stdout == stdout and compared.exit_code == 1
}

test "a role on a phrase's leading member is graded as the phrase's" with scenarios {
  hers = """
    = A
    [S [V ἐδάκρυσεν] [NP ὁ [N:subject Ἰησοῦς]]]
    = B
    [S [V μνημονεύετε] [NP:object τῆς [N γυναικὸς] Λώτ].]
    """
  theirs = """
    = A
    [S [V ἐδάκρυσεν] [NP:object ὁ [N Ἰησοῦς]]]
    = B
    [S [V μνημονεύετε] [NP τῆς [N:object γυναικὸς] Λώτ]]
    """
  stdout = """
    A: 3 of 3 links agree, 1 of them with another role
         word    teacher                   student
      3  Ἰησοῦς  → 1 ἐδάκρυσεν as subject  → 1 ἐδάκρυσεν as object

    B: 4 of 4 links agree

    Total: 7 of 7 links agree, 1 of them with another role

    """
  compared = run_tool("compare -r rules teacher -", hers, input: theirs)
  expect compared.stdout == stdout and compared.exit_code == 1
}

test "it's printed too, unless a clause or the phrase's rule stops it" with scenarios {
  input = "[S [V:verb ἠγάπησεν] [NP [NP ὁ [N:subject θεὸς]]] [NP:object τὸν [N:noun κόσμον]] "
    + "[PP [P:head ἐν] [NP τῷ [N:means υἱῷ]]]]"
  stdout = """
    Sentence 1
      1  ἠγάπησεν  root
      2  ὁ         → 3 θεὸς
      3  θεὸς      → 1 ἠγάπησεν  subject
      4  τὸν       → 5 κόσμον
      5  κόσμον    → 1 ἠγάπησεν  object
      6  ἐν        → 1 ἠγάπησεν
      7  τῷ        → 8 υἱῷ
      8  υἱῷ       → 6 ἐν        means

    """
  rules_text = "clause S led by V\nphrase NP led by N, NP\nphrase PP led by :head"
  expect run_tool("links -r rules -", rules: rules_text, input: input) == CommandResult { stdout }
}

// Luke's genealogy, with a supplied υἱοῦ before each father after the first.
fn genealogy(supplied: Int, is_right: Bool) -> Text {
  fathers = ["Ἠλὶ", "Μαθθὰτ", "Λευὶ", "Μελχὶ", "Ἰανναὶ", "Ἰωσὴφ", "Ματταθίου", "Ἀμὼς", "Ναοὺμ"]
  line = fathers[..supplied].map(father => " [NP τοῦ [N *υἱοῦ] [NP [N {father}]").join("")
  joseph = "[NP [N Ἰωσὴφ]{line}{"]]".repeat(supplied)}]"
  if is_right { "[S [V ὢν] [NP [N υἱός] {joseph}]]" } else { "[S [V ὢν] [N υἱός] {joseph}]" }
}

test "a score that may be an estimate says so" with scenarios {
  (eight, nine) = (genealogy(8, true), genealogy(9, true))
  hers = "= Eight\n{eight}\n= Nine\n{nine}\n= Nine, right\n{nine}"
  theirs = "= Eight\n{genealogy(8, false)}\n= Nine\n{genealogy(9, false)}\n= Nine, right\n{nine}"
  stdout = """
    Eight: 26 of 27 links agree
         word   teacher   student
      3  Ἰωσὴφ  → 2 υἱός  → 1 ὢν

    Nine: 29 of 30 links agree
      More than eight words are supplied, so this score may be too low.
         word   teacher   student
      3  Ἰωσὴφ  → 2 υἱός  → 1 ὢν

    Nine, right: 30 of 30 links agree

    Total: 85 of 87 links agree

    """
  compared = run_tool("compare -r rules teacher -", hers, input: theirs)
  expect compared.stdout == stdout and compared.exit_code == 1
}

test "a reference after a sentence doesn't title the next one" with scenarios {
  input = "[S [V ἐδάκρυσεν] [NP:subject ὁ [N Ἰησοῦς]].] = John 11:35\n[S πάντοτε [V χαίρετε].]\n"
  expect run_tool("links -r rules -", input: input)
    == refused("-:1:46: a title needs a line of its own")
}

test "joined files are read, though each begins with a byte order mark" with scenarios {
  input = "\u{feff}= Dashes\n[S [V ἀφιέναι] ἁμαρτίας—τότε ὅ,τι]\n"
    + "\u{feff}= Marks\n[S [V λέγει]·«[S:object [V ἔρχου]]»]\n"
  stdout = """
    Dashes
      1  ἀφιέναι    root
      2  ἁμαρτίας—  → 1 ἀφιέναι
      3  τότε       → 1 ἀφιέναι
      4  ὅ,τι       → 1 ἀφιέναι

    Marks
      1  λέγει·   root
      2  «ἔρχου»  → 1 λέγει·  object

    """
  expect run_tool("links -r rules -", input: input) == CommandResult { stdout }
}

const wept: Text = "= John 11:35\n[S [V ἐδάκρυσεν] [NP:subject ὁ [N Ἰησοῦς]].]\n"

test "class exits with 1 if compare would for anybody" with scenarios {
  right = run_tool("class -r rules teacher anna.txt -", wept, [("anna.txt", wept)], input: wept)
  expect right.exit_code == 0
  expect right.stdout.starts_with("anna: 100%, 3 of 3 links agree\n-: 100%, 3 of 3 links agree\n")

  for wrong in [wept.replace("subject", "object"), "{wept}[S ἀμήν]", ""] {
    files: [(Str, [u8])] = [("anna.txt", wept), ("ben.txt", wrong)]
    expect run_tool("class -r rules teacher ben.txt anna.txt", wept, files).exit_code == 1
  }
}

test "class needs a student, and refuses the same path twice" with scenarios {
  files: [(Str, [u8])] = [("anna.txt", wept), ("ben.txt", wept)]
  expect run_tool("class -r rules teacher anna.txt ben.txt anna.txt", wept, files)
    == refused("phrases: anna.txt is given twice")
  expect run_tool("class -r rules teacher - -", wept, files) == refused("phrases: - is given twice")
  expect run_tool("class -r rules teacher", wept, files).exit_code == 2
}

test "nothing is marked if the teacher's file or the rules can't be read" with scenarios {
  expect run_tool("class -r rules teacher anna.txt", "[S ἦν", [("anna.txt", wept)])
    == refused("teacher:1:1: this [ is never closed")
  expect run_tool("class -r x teacher anna.txt", verses)
    == refused("phrases: \"x\": no such file or folder")
}

test "a bad file doesn't stop the marking, and each message is the one that compare gives"
    with scenarios {
  hers = "{wept}[X α β]"
  (dora, binary) = ("{wept}[Z α β]", [u8(0xe1)])
  files: [(Str, [u8])] = [
    ("anna", "[Y α β]"),
    ("ben", "[S\u{202e} α]"),
    ("binary", binary),
    ("dora", dora),
  ]
  marked = run_tool("class -r rules teacher anna ben cleo binary dora", hers, files)
  expect marked.exit_code == 2
  expect marked.stdout.lines()[..5] == [
    "anna: 0%, 0 of 3 links agree (1 sentence left out)",
    "ben: not read",
    "cleo: not read",
    "binary: not read",
    "dora: 100%, 3 of 3 links agree (1 sentence left out)",
  ]

  her_reports = run_tool("links -r rules teacher", hers).stderr
  their_reports = ["anna", "ben", "cleo", "binary", "dora"].map(path => {
    compared = run_tool("compare -r rules teacher {path}", hers, files)
    "{compared.stderr.trim_prefix(her_reports)}"
  })

  expect not her_reports.is_empty() and not their_reports.has("")
  expect marked.stderr == her_reports + their_reports.join("")
}

test "a student who isn't read is in no section or count" with scenarios {
  marked = run_tool("class -r rules teacher anna ben cleo", wept, [("ben", ""), ("cleo", wept)])
  expect marked.stdout.lines()[4..] == ["John 11:35: 1 of 2 right", "  Missing: ben"]
  expect run_tool("class -r rules teacher anna", wept).stdout
    == "anna: not read\n\nJohn 11:35: 0 of 0 right\n"
}

test "class tallies the links that were missed" with scenarios {
  hers = """
    = Acts 1:5
    [S [Pron:subject ὑμεῖς] δὲ [PP [P ἐν] [NP@a [N πνεύματι]]] [V βαπτισθήσεσθε] [@a ἁγίῳ]]
    = John 11:35
    [S [V ἐδάκρυσεν] [NP:subject ὁ [N Ἰησοῦς]].]
    """
  anna = """
    = Acts 1:5
    [S [Pron:subject ὑμεῖς] δὲ [PP@a [P ἐν] πνεύματι] [V βαπτισθήσεσθε] [@a ἁγίῳ]]
    = John 11:35
    [S [V ἐδάκρυσεν] [NP:subject ὁ [N Ἰησοῦς]].]
    """
  ben = """
    = Acts 1:5
    [S [Pron:subject ὑμεῖς] δὲ [PP [P ἐν] πνεύματι] [V βαπτισθήσεσθε] ἁγίῳ]
    = John 11:35
    [S [V ἐδάκρυσεν] [NP:object ὁ [N Ἰησοῦς]].]
    """
  dora = """
    = Acts 1:5
    [S [Pron:subject ὑμεῖς] δὲ [PP [P ἐν] πνεύματι] [VP [V βαπτισθήσεσθε,] [Adj:manner ἁγίῳ]]]
    = John 11:35
    [S [V ἐδάκρυσεν] ὁ [N:subject Ἰησοῦς].]
    """
  stdout = """
    anna: 88%, 8 of 9 links agree
    ben: 88%, 8 of 9 links agree, 1 of them with another role
    cleo: 100%, 9 of 9 links agree
    dora: 77%, 7 of 9 links agree

    Acts 1:5: 1 of 4 right
         word  teacher       missed  student            who
      6  ἁγίῳ  → 4 πνεύματι  3       → 5 βαπτισθήσεσθε  ben, dora
                                     → 3 ἐν             anna

    John 11:35: 2 of 4 right
         word     teacher                   missed  student                  who
      2  ὁ        → 3 Ἰησοῦς.               1       → 1 ἐδάκρυσεν            dora
      3  Ἰησοῦς.  → 1 ἐδάκρυσεν as subject  1       → 1 ἐδάκρυσεν as object  ben

    """
  files: [(Str, [u8])] = [
    ("anna.txt", anna),
    ("ben.txt", ben),
    ("cleo.txt", hers),
    ("dora.txt", dora),
  ]
  marked = run_tool("class -r rules teacher anna.txt ben.txt cleo.txt dora.txt", hers, files)
  expect marked.stdout == stdout and marked.exit_code == 1
}

test "a class that's all right has no tables" with scenarios {
  hers = """
    = Acts 1:5
    [S [Pron:subject ὑμεῖς] δὲ [PP [P ἐν] [NP@a [N πνεύματι]]] [V βαπτισθήσεσθε] [@a ἁγίῳ]]
    = John 11:35
    [S [V ἐδάκρυσεν] [NP:subject ὁ [N Ἰησοῦς]].]
    """
  zoe = """
    = John 11:35
    [S [V ἐδάκρυσεν] [NP:subject ὁ [N Ἰησοῦς]].]
    = Acts 1:5
    [S [Pron:subject ὑμεῖς] δὲ [PP [P ἐν] [NP@a [N πνεύματι]]] [V βαπτισθήσεσθε] [@a ἁγίῳ]]
    """
  anna = """
    [S [N:subject ὑμεῖς] δὲ [VP [PP [P ἐν] [NP@x [N πνεύματι]]] [V βαπτισθήσεσθε]] [@x ἁγίῳ]]
    [S [V Ἐδάκρυσεν] [NP ὁ [N:subject Ἰησοῦς]]]
    """
  stdout = """
    zoe: 100%, 9 of 9 links agree
    anna.b: 100%, 9 of 9 links agree
    ben: 100%, 9 of 9 links agree

    Acts 1:5: 3 of 3 right

    John 11:35: 3 of 3 right

    """
  files: [(Str, [u8])] = [("week3/zoe.txt", zoe), ("week3/anna.b.txt", anna), ("ben", hers)]
  marked = run_tool("class -r rules teacher week3/zoe.txt week3/anna.b.txt ben", hers, files)
  expect marked.stdout == stdout and marked.exit_code == 0
}

test "a supplied word is named as the teacher has it, or by +" with scenarios {
  hers = """
    = Matthew 5:8
    [S [Adj:predicate μακάριοι] [V *εἰσίν] [NP:subject οἱ [Adj καθαροὶ] [NP τῇ [N καρδίᾳ]]].]
    """
  anna = """
    = Matthew 5:8
    [S [V *] [Adj:predicate μακάριοι] [NP:subject οἱ [Adj καθαροὶ]] [NP τῇ [N καρδίᾳ]]]
    """
  ben = """
    = Matthew 5:8
    [S [Adj:predicate μακάριοι] [NP:subject οἱ [Adj καθαροὶ]] [NP τῇ [N καρδίᾳ]] [V *ἔσονται]]
    """
  cleo = """
    = Matthew 5:8
    [NP [Adj μακάριοι] [NP:subject οἱ [Adj καθαροὶ] [NP τῇ [N καρδίᾳ]]]]
    """
  dora = """
    = Matthew 5:8
    [S [Adj:predicate μακάριοι] [V *εἰσίν] [NP:subject οἱ [Adj καθαροὶ] [PP [P *ἐν] [NP τῇ [N καρδίᾳ]]]]]
    """
  eli = """
    = Matthew 5:8
    [S [Adj:predicate μακάριοι] [V *εἰσίν] [NP:subject οἱ [Adj καθαροὶ] [PP [P *] [NP τῇ [N καρδίᾳ]]]]]
    """
  stdout = """
    anna: 83%, 5 of 6 links agree
    ben: 83%, 5 of 6 links agree
    cleo: 50%, 3 of 6 links agree
    dora: 71%, 5 of 7 links agree
    eli: 71%, 5 of 7 links agree

    Matthew 5:8: 0 of 5 right
          word               teacher                              missed  student                  who
      5   καρδίᾳ.            → 3 καθαροὶ                          4       → s1 (supplied: εἰσίν)   anna, ben
                                                                          → + (supplied)           dora, eli
      1   μακάριοι           → s1 (supplied: εἰσίν) as predicate  1       root                     cleo
      s1  (supplied: εἰσίν)  root                                 1       not supplied             cleo
      3   καθαροὶ            → s1 (supplied: εἰσίν) as subject    1       → 1 μακάριοι as subject  cleo
      Extra supplied words: dora, eli

    """
  files: [(Str, [u8])] = [
    ("anna.txt", anna),
    ("ben.txt", ben),
    ("cleo.txt", cleo),
    ("dora.txt", dora),
    ("eli.txt", eli),
  ]
  marked =
    run_tool("class -r rules teacher anna.txt ben.txt cleo.txt dora.txt eli.txt", hers, files)
  expect marked.stdout == stdout and marked.exit_code == 1
}

test "an answer says if it's a conjunct, and has a role only where the teacher gave one"
    with scenarios {
  hers = """
    = John 1:17
    [S [Coord:subject [NP ἡ [N χάρις]] [Conj καὶ] [NP ἡ [N ἀλήθεια]]] [PP [P διὰ] [NP [N Ἰησοῦ] [NP:apposition Χριστοῦ]]] [V ἐγένετο]]
    """
  eli = """
    = John 1:17
    [S [NP:subject ἡ [N χάρις]] καὶ [NP:subject ἡ [N ἀλήθεια]] [PP [P διὰ] [NP [N Ἰησοῦ] Χριστοῦ]] [V ἐγένετο]]
    """
  anna = """
    = John 1:17
    [S [NP:subject ἡ [N χάρις] [NP καὶ ἡ [N ἀλήθεια]]] [PP [P διὰ] [Coord [N Ἰησοῦ] [N:apposition Χριστοῦ]]] [V ἐγένετο]]
    """
  ben = """
    = John 1:17
    [S [Coord:subject [NP ἡ [N χάρις]] [Conj καὶ] [NP ἡ [N ἀλήθεια]]] [PP:agent [P διὰ] [NP [N Ἰησοῦ] [NP:title Χριστοῦ]]] [V ἐγένετο]]
    """
  stdout = """
    eli: 77%, 7 of 9 links agree, 1 of them with another role
    anna: 77%, 7 of 9 links agree
    ben: 100%, 9 of 9 links agree, 1 of them with another role

    John 1:17: 0 of 3 right
         word     teacher                     missed  student                           who
      8  Χριστοῦ  → 7 Ἰησοῦ as apposition     3       → 7 Ἰησοῦ                         eli
                                                      → 7 Ἰησοῦ as conjunct:apposition  anna
                                                      → 7 Ἰησοῦ as title                ben
      5  ἀλήθεια  → 2 χάρις as conjunct       2       → 9 ἐγένετο                       eli
                                                      → 2 χάρις                         anna
      3  καὶ      → 5 ἀλήθεια as conjunction  1       → 9 ἐγένετο                       eli

    """
  files: [(Str, [u8])] = [("eli.txt", eli), ("anna.txt", anna), ("ben.txt", ben)]
  marked = run_tool("class -r rules teacher eli.txt anna.txt ben.txt", hers, files)
  expect marked.stdout == stdout and marked.exit_code == 1
}

test "sentences that can't be compared are named under the table" with scenarios {
  hers = """
    = John 11:35
    [S [V ἐδάκρυσεν] [NP:subject ὁ [N Ἰησοῦς]].]
    = Mark 1:1
    [NP [N Ἰησοῦ] [N Χριστοῦ]]
    = Luke 17:32
    [S [V μνημονεύετε] [NP:object τῆς [N γυναικὸς] Λώτ].]
    """
  anna = """
    = Luke 17:32
    [S [V μνημονεύετε] [NP:object τῆς [N γυναικὸς] Λώτ].]
    = Mark 4:39
    [S [V σιώπα]]
    """
  ben = """
    = John 11:35
    [S ἐδάκρυσεν ὁ Ἰησοῦς]
    = Luke 17:32
    [S [V μνημονεύετε] [NP:object τῆς [N γυναικὸς]].]
    """
  cleo = """
    = John 11:35
    [S [V ἐδάκρυσεν] [NP:object ὁ [N Ἰησοῦς]].]
    = Luke 17:32
    [S [V μνημονεύετε] [NP:object τῆς [N γυναικὸς]] Λώτ]
    """
  dora = "= John 11:35\n[S [V ἐδάκρυσεν] [NP:subject [N Ἰησοῦς]].]\n"
  stdout = """
    anna: 57%, 4 of 7 links agree (2 sentences left out)
      Mark 4:39: left out, as only the student has it
    ben: 0%, 0 of 7 links agree (1 sentence left out)
    cleo: 85%, 6 of 7 links agree, 1 of them with another role (1 sentence left out)
    dora: 0%, 0 of 7 links agree (1 sentence left out)
    eli: 0%, 0 of 7 links agree (1 sentence left out)

    John 11:35: 0 of 5 right
         word     teacher                   missed  student                  who
      3  Ἰησοῦς.  → 1 ἐδάκρυσεν as subject  1       → 1 ἐδάκρυσεν as object  cleo
      Missing: anna, eli
      Miscopied: dora
      Not analyzed: ben

    Mark 1:1: left out, as the teacher's sentence wasn't analyzed

    Luke 17:32: 1 of 5 right
         word  teacher       missed  student          who
      4  Λώτ.  → 3 γυναικὸς  1       → 1 μνημονεύετε  cleo
      Missing: dora, eli
      Miscopied: ben

    """
  files: [(Str, [u8])] = [
    ("anna.txt", anna),
    ("ben.txt", ben),
    ("cleo.txt", cleo),
    ("dora.txt", dora),
    ("eli.txt", ""),
  ]
  marked =
    run_tool("class -r rules teacher anna.txt ben.txt cleo.txt dora.txt eli.txt", hers, files)
  expect marked.stdout == stdout and marked.exit_code == 1
  expect marked.stderr.contains("Mark 1:1")
}

test "students whose names clash are named by path, read or not" with scenarios {
  anna = "= John 11:35\n[S [V ἐδάκρυσεν] [NP:object ὁ [N Ἰησοῦς]].]\n"
  ben = "= John 11:35\n[S [V ἐδάκρυσεν] [NP:subject ὁ [N Ἰησοῦς]].\n"
  stdout = """
    anna/hw.txt: 100%, 3 of 3 links agree, 1 of them with another role
    ben/hw.txt: not read
    cleo.txt: not read
    dora.txt: 100%, 3 of 3 links agree

    John 11:35: 1 of 2 right
         word     teacher                   missed  student                  who
      3  Ἰησοῦς.  → 1 ἐδάκρυσεν as subject  1       → 1 ἐδάκρυσεν as object  anna/hw.txt

    """
  files: [(Str, [u8])] = [("anna/hw.txt", anna), ("ben/hw.txt", ben), ("dora.txt", wept)]
  marked = run_tool("class -r rules teacher anna/hw.txt ben/hw.txt cleo.txt dora.txt", wept, files)
  expect marked.stdout == stdout and marked.exit_code == 2
  expect marked.stderr.contains("ben/hw.txt")
}

test "a student's warning and extra sentences come under the score" with scenarios {
  hers = "= Luke 3:23\n{genealogy(9, true)}"
  anna = "= Luke 3:23\n{genealogy(9, false)}\n= Mark 4:39\n[S [V σιώπα]]"
  stdout = """
    anna: 96%, 29 of 30 links agree (1 sentence left out)
      More than eight words are supplied, so this score may be too low.
      Mark 4:39: left out, as only the student has it
    ben: 100%, 30 of 30 links agree

    Luke 3:23: 1 of 2 right
         word   teacher   missed  student  who
      3  Ἰωσὴφ  → 2 υἱός  1       → 1 ὢν   anna

    """
  files: [(Str, [u8])] = [("anna.txt", anna), ("ben.txt", hers)]
  marked = run_tool("class -r rules teacher anna.txt ben.txt", hers, files)
  expect marked.stdout == stdout and marked.exit_code == 1
}

const listing_rules: Text = "{example_rules}\npostpositives δέ, γάρ, οὖν"

test "δέ and γάρ go to their clauses' supplied verbs" with scenarios {
  hers = """
    = Romans 6:23
    [Coord [S [NP:subject τὰ γὰρ [N ὀψώνια] [NP τῆς [N ἁμαρτίας]]] [V *ἐστιν] [N:predicate θάνατος]],
      [S [NP:subject τὸ δὲ [N χάρισμα] [NP τοῦ [N θεοῦ]]] [V *ἐστιν] [NP:predicate [N ζωὴ] αἰώνιος]].]
    """
  stdout = """
    Romans 6:23
      1   τὰ                 → 3 ὀψώνια
      2   γὰρ                → s1 (supplied: ἐστιν)
      3   ὀψώνια             → s1 (supplied: ἐστιν)  subject
      4   τῆς                → 5 ἁμαρτίας
      5   ἁμαρτίας           → 3 ὀψώνια
      s1  (supplied: ἐστιν)  root
      6   θάνατος,           → s1 (supplied: ἐστιν)  predicate
      7   τὸ                 → 9 χάρισμα
      8   δὲ                 → s2 (supplied: ἐστιν)
      9   χάρισμα            → s2 (supplied: ἐστιν)  subject
      10  τοῦ                → 11 θεοῦ
      11  θεοῦ               → 9 χάρισμα
      s2  (supplied: ἐστιν)  → s1 (supplied: ἐστιν)  conjunct
      12  ζωὴ                → s2 (supplied: ἐστιν)  predicate
      13  αἰώνιος.           → 12 ζωὴ

    """
  expect run_tool("links -r rules teacher", hers, rules: listing_rules) == CommandResult { stdout }
}

test "an outline of phrases parts a phrase at a listed word" with scenarios {
  hers = """
    = Matthew 3:1
    [S [PP:time [P Ἐν] [NP δὲ ταῖς [N ἡμέραις] ἐκείναις]] [V παραγίνεται] [N:subject Ἰωάννης]]
    """
  stdout = """
    Matthew 3:1
      1    time → 6         Ἐν …
      2    → 6              δὲ
      3-5  continues 1      … ταῖς ἡμέραις ἐκείναις
      6    main         παραγίνεται
      7    subject → 6      Ἰωάννης

    """
  expect run_tool("outline --phrases -r rules teacher", hers, rules: listing_rules)
    == CommandResult { stdout }
}

test "listed words match apart from case, punctuation and accents' encoding" with scenarios {
  rules_text = "postpositives δέ  # the commonest\n{example_rules}\npostpositives δ’, γὰρ, δέ"
  hers = """
    = case and punctuation
    [S [NP:subject ὁ Δέ, [N δοῦλος]] [V ἦλθεν]]
    = encoding, and a role
    [S [NP:subject ὁ [Part:connective γάρ] [N δοῦλος]] [V ἦλθεν]]
    = elided
    [S [NP:subject ὁ δ’ [N ἄγγελος]] [V ἦλθεν]]
    = one listed, one not
    [S [NP:subject ὁ μὲν γὰρ [N δοῦλος]] [V ἦλθεν]]
    """
  stdout = """
    case and punctuation
      1  ὁ       → 3 δοῦλος
      2  Δέ,     → 4 ἦλθεν
      3  δοῦλος  → 4 ἦλθεν   subject
      4  ἦλθεν   root

    encoding, and a role
      1  ὁ       → 3 δοῦλος
      2  γάρ     → 4 ἦλθεν   connective
      3  δοῦλος  → 4 ἦλθεν   subject
      4  ἦλθεν   root

    elided
      1  ὁ        → 3 ἄγγελος
      2  δ’       → 4 ἦλθεν
      3  ἄγγελος  → 4 ἦλθεν    subject
      4  ἦλθεν    root

    one listed, one not
      1  ὁ       → 4 δοῦλος
      2  μὲν     → 4 δοῦλος
      3  γὰρ     → 5 ἦλθεν
      4  δοῦλος  → 5 ἦλθεν   subject
      5  ἦλθεν   root

    """
  expect run_tool("links -r rules teacher", hers, rules: rules_text) == CommandResult { stdout }
}

test "a listed word goes to the smallest clause around it, if there's one" with scenarios {
  hers = """
    = in the participle's clause
    [S [S:time [NP:subject Τοῦ δὲ [N Ἰησοῦ]] [Ptc γεννηθέντος]] [N:subject μάγοι] [V παρεγένοντο]]
    = beside the participle's clause
    [S [NP:subject ὁ δὲ [S [Ptc ἀκούων]]] [V πιστεύει]]
    = no clause
    [NP ἡ δὲ [N ἀγάπη]]
    """
  stdout = """
    in the participle's clause
      1  Τοῦ          → 3 Ἰησοῦ
      2  δὲ           → 4 γεννηθέντος
      3  Ἰησοῦ        → 4 γεννηθέντος  subject
      4  γεννηθέντος  → 6 παρεγένοντο  time
      5  μάγοι        → 6 παρεγένοντο  subject
      6  παρεγένοντο  root

    beside the participle's clause
      1  ὁ         → 3 ἀκούων
      2  δὲ        → 4 πιστεύει
      3  ἀκούων    → 4 πιστεύει  subject
      4  πιστεύει  root

    no clause
      1  ἡ      → 3 ἀγάπη
      2  δὲ     → 3 ἀγάπη
      3  ἀγάπη  root

    """
  expect run_tool("links -r rules teacher", hers, rules: listing_rules) == CommandResult { stdout }
}

test "a listed conjunction is still the conjunction" with scenarios {
  rules_text = "{example_rules}\ncoordination Pair joined by Conj led by last conjunction\n"
    + "postpositives δέ, τε"
  hers = """
    = a conjunction
    [S [V λέγει] [Coord:object [S [V ἔρχου]] [Conj δὲ] [S [V μένε]]]]
    = a conjunction that leads
    [S [V λέγει] [PP [P περὶ] [Pair [N πίστεως] [N ἀγάπης] [Conj τε]]]]
    = inside a conjunct
    [S [Coord:subject [NP ὁ δὲ [N Πέτρος]] [Conj καὶ] [N Ἰωάννης]] [V εἶπον]]
    """
  stdout = """
    a conjunction
      1  λέγει  root
      2  ἔρχου  → 1 λέγει  object
      3  δὲ     → 4 μένε   conjunction
      4  μένε   → 2 ἔρχου  conjunct

    a conjunction that leads
      1  λέγει    root
      2  περὶ     → 1 λέγει
      3  πίστεως  → 5 τε     conjunct
      4  ἀγάπης   → 5 τε     conjunct
      5  τε       → 2 περὶ

    inside a conjunct
      1  ὁ        → 3 Πέτρος
      2  δὲ       → 6 εἶπον
      3  Πέτρος   → 6 εἶπον    subject
      4  καὶ      → 5 Ἰωάννης  conjunction
      5  Ἰωάννης  → 3 Πέτρος   conjunct
      6  εἶπον    root

    """
  expect run_tool("links -r rules teacher", hers, rules: rules_text) == CommandResult { stdout }
}

test "a student who leaves out the tags around δέ loses no link" with scenarios {
  hers = """
    = Galatians 5:22
    [S [NP:subject@a Ὁ] δὲ [@a [N καρπὸς] [NP τοῦ [N πνεύματός]]] [V ἐστιν] [N:predicate ἀγάπη]]
    """
  theirs = """
    = Galatians 5:22
    [S [NP:subject Ὁ δὲ [N καρπὸς] [NP τοῦ [N πνεύματός]]] [V ἐστιν] [N:predicate ἀγάπη]]
    """
  stdout = """
    Galatians 5:22: 7 of 7 links agree

    Total: 7 of 7 links agree

    """
  expect run_tool("compare -r rules teacher student", hers, [("student", theirs)], listing_rules)
    == CommandResult { stdout }
}

test "δέ inside a participle's clause still needs tags to reach the main verb" with scenarios {
  hers = """
    = Matthew 2:1
    [S [S:time@a [NP:subject@b Τοῦ]] δὲ [@a [@b [N Ἰησοῦ]] [Ptc γεννηθέντος]] [N:subject μάγοι] [V παρεγένοντο]]
    """
  anna = """
    = Matthew 2:1
    [S [S:time [NP:subject Τοῦ δὲ [N Ἰησοῦ]] [Ptc γεννηθέντος]] [N:subject μάγοι] [V παρεγένοντο]]
    """
  ben = """
    = Matthew 2:1
    [S [S:time@x [NP:subject@y Τοῦ]] δὲ [@x [@y [N Ἰησοῦ]] [Ptc γεννηθέντος]] [N:subject μάγοι] [V παρεγένοντο]]
    """
  cleo = """
    = Matthew 2:1
    [S [S:time [NP:subject@a Τοῦ] δὲ [@a [N Ἰησοῦ]] [Ptc γεννηθέντος]] [N:subject μάγοι] [V παρεγένοντο]]
    """
  stdout = """
    anna: 83%, 5 of 6 links agree
    ben: 100%, 6 of 6 links agree
    cleo: 83%, 5 of 6 links agree

    Matthew 2:1: 1 of 3 right
         word  teacher          missed  student          who
      2  δὲ    → 6 παρεγένοντο  2       → 4 γεννηθέντος  anna, cleo

    """
  files: [(Str, [u8])] = [("anna.txt", anna), ("ben.txt", ben), ("cleo.txt", cleo)]
  expect run_tool("class -r rules teacher anna.txt ben.txt cleo.txt", hers, files, listing_rules)
    == CommandResult { exit_code: 1, stdout }
}

test "an entry of two words refuses the rules" with scenarios {
  rules_text = "{listing_rules}\npostpositives μέν τε"
  hers = "[S [V ἦλθεν] δέ]"
  expect run_tool("links -r rules teacher", hers, rules: rules_text) == refused(
    "rules:7: expected single words with commas between them, as in: postpositives δέ, γάρ"
  )
}

test "a right copy agrees, with a grave, an elision or a breathing typed another way"
    with scenarios {
  hers = """
    = Acts 15:29
    [S [V Ἔῤῥωσθε]]
    = grave
    [S [V ἐστιν] [N:subject χαρά], εἰρήνη]
    = elided
    [S ἀλλ’ [V ἦλθεν] [PP [P δι’] αὐτοῦ] [PP [P παρ’] ἡμῶν]]
    = another word
    [S οὐ [V μένει]]
    = another accent
    [S [V μένει]]
    """
  theirs = """
    = Acts 15:29
    [S [V \u{1fce}Εῤῥωσθε]]
    = grave
    [S [V ἐστιν] [N:subject χαρὰ] εἰρήνη]
    = elided
    [S ἀλλ\u{313} [V ἦλθεν] [PP [P δἰ] αὐτοῦ] [PP [P παρ\u{313}] ἡμῶν]]
    = another word
    [S ου [V μένει]]
    = another accent
    [S [V μενεῖ]]
    """
  stdout = """
    Acts 15:29: 1 of 1 link agrees

    grave: 3 of 3 links agree

    elided: 6 of 6 links agree

    another word: 0 of 2 links agree
      The texts differ at word 1: the teacher has οὐ, and the student has ου.

    another accent: 0 of 1 link agrees
      The texts differ at word 1: the teacher has μένει, and the student has μενεῖ.

    Total: 10 of 13 links agree

    """
  expect run_tool("compare -r rules teacher student", hers, [("student", theirs)])
    == CommandResult { exit_code: 1, stdout }
}

test "a listed word may be elided with a breathing, and prints as typed" with scenarios {
  hers = "= elided\n[S [NP:subject ὁ δ\u{313} [N ἄγγελος]] [V ἦλθεν]]"
  stdout = """
    elided
      1  ὁ        → 3 ἄγγελος
      2  δ\u{313}        → 4 ἦλθεν
      3  ἄγγελος  → 4 ἦλθεν    subject
      4  ἦλθεν    root

    """
  expect run_tool("links -r rules teacher", hers, rules: "{example_rules}\npostpositives δ’")
    == CommandResult { stdout }
}

test "a decomposed breathing before a bracket is its word's, and takes no position" with scenarios {
  decomposed = "= decomposed\n[S \u{1fbf}\u{301}[V Εστιν] θεο\u{301}ς]"
  composed = "= decomposed\n[S [V Ἔστιν] θεός]"
  expect run_tool("compare -r rules teacher student", composed, [("student", decomposed)])
    == CommandResult { stdout: "decomposed: 2 of 2 links agree\n\nTotal: 2 of 2 links agree\n" }
  expect run_tool("links -r rules teacher", decomposed).stdout.lines() == [
    "decomposed",
    "  1  \u{1fbf}\u{301}Εστιν  root",
    "  2  θεο\u{301}ς    → 1 \u{1fbf}\u{301}Εστιν",
  ]
}

test "punctuation that touches a sentence doesn't refuse a student's file" with scenarios {
  files: [(Str, [u8])] = [
    ("anna.txt", "[S πάντοτε [V χαίρετε]].\n"),
    ("ben.txt", "[S πάντοτε [V χαίρετε]].ἀμήν\n"),
    ("cleo.txt", "«[S πάντοτε [V χαίρετε]].»  # done\n"),
    ("dora.txt", "[S πάντοτε [V χαίρετε]]\n---\n"),
  ]
  stdout = """
    anna: 100%, 2 of 2 links agree
    ben: not read
    cleo: 100%, 2 of 2 links agree
    dora: not read

    1 Thess 5:16: 2 of 2 right

    """
  stderr = """
    ben.txt:1:24: this stands outside any sentence's brackets
    dora.txt:2:1: this stands outside any sentence's brackets

    """
  hers = "= 1 Thess 5:16\n[S πάντοτε [V χαίρετε].]\n"
  expect run_tool("class -r rules teacher anna.txt ben.txt cleo.txt dora.txt", hers, files)
    == CommandResult { exit_code: 2, stdout, stderr }
}

test "it joins that sentence's nearest written word" with scenarios {
  hers = """
    [S πάντοτε [V χαίρετε]].
    [S [V λέγει]]·«[S [V ἔρχου]]»
    [S [Adj:predicate μακάριοι] [V *εἰσίν]];
    """
  stdout = """
    Sentence 1
      1  πάντοτε   → 2 χαίρετε.
      2  χαίρετε.  root

    Sentence 2
      1  λέγει·  root

    Sentence 3
      1  «ἔρχου»  root

    Sentence 4
      1   μακάριοι;          → s1 (supplied: εἰσίν)  predicate
      s1  (supplied: εἰσίν)  root

    """
  expect run_tool("links -r rules teacher", hers) == CommandResult { stdout }
}

test "a finished clause isn't interrupted by a conjunct that has no clause's bracket"
    with scenarios {
  hers = """
    = John 5:8
    [Coord [S [V Ἔγειρε]] [S [V ἆρον] [NP τὸν [N κράβαττόν] σου]] [Conj καὶ] [V περιπάτει]]
    = a clause and a verb phrase
    [Coord [S [V Ἔγειρε]] [Conj καὶ] [VP [V ἆρον] [NP τὸν [N κράβαττόν] σου]]]
    = two verbs inside one of the clauses
    [Coord [S [N:subject Ἰησοῦς] [Coord [V ἔλαβεν] [Conj καὶ] [V ἔκλασεν]] [N:object ἄρτον]] [Conj καὶ] [S [V ἔφαγον] πάντες]]
    """
  stdout = """
    John 5:8
      1    main          Ἔγειρε
      2-5  conjunct → 1  ἆρον τὸν κράβαττόν σου
      6-7  conjunct → 1  καὶ περιπάτει

    a clause and a verb phrase
      1    main          Ἔγειρε
      2-6  conjunct → 1  καὶ ἆρον τὸν κράβαττόν σου

    two verbs inside one of the clauses
      1-5  main          Ἰησοῦς ἔλαβεν καὶ ἔκλασεν ἄρτον
      6-8  conjunct → 2  καὶ ἔφαγον πάντες

    """
  expect run_tool("outline -r rules teacher", hers) == CommandResult { stdout }
}

test "a label may have combining marks, and is the same decomposed" with scenarios {
  rules_text = "{example_rules}\nclause Sätzchen led by :Prädikat"
  hers = """
    = German
    [Sätzchen [N:Prädikat λόγος] [V ἦν]]
    = Hindi
    [S [N:कर्ता λόγος] [V ἦν]]
    = Thai
    [S [N:ผู้กระทำ λόγος] [V ἦν]]
    = a role
    [S [N:Prädikat θεὸς] [V ἦν]]
    """
  stdout = """
    German: 2 of 2 links agree

    Hindi: 2 of 2 links agree

    Thai: 2 of 2 links agree

    a role: 2 of 2 links agree

    Total: 8 of 8 links agree

    """
  theirs = unicode.nfd(hers)
  expect run_tool("compare -r rules teacher student", hers, [("student", theirs)], rules_text)
    == CommandResult { stdout }
}

test "a role that's marked wrong past eight supplied words has the warning" with scenarios {
  (eight, nine) = (genealogy(8, true), genealogy(9, true))
  both = "= Eight\n{eight}\n= Nine\n{nine}"
  stdout = """
    Eight: 27 of 27 links agree, 1 of them with another role
         word  teacher              student
      2  υἱός  → 1 ὢν as predicate  → 1 ὢν as subject

    Nine: 30 of 30 links agree, 1 of them with another role
      More than eight words are supplied, so this score may be too low.
         word  teacher              student
      2  υἱός  → 1 ὢν as predicate  → 1 ὢν as subject

    Total: 57 of 57 links agree, 2 of them with another role

    """
  hers = both.replace("[NP [N υἱός]", "[NP:predicate [N υἱός]")
  theirs = both.replace("[NP [N υἱός]", "[NP:subject [N υἱός]")
  compared = run_tool("compare -r rules teacher -", hers, input: theirs)
  expect compared.stdout == stdout and compared.exit_code == 1
}

test "so a right answer whose role is misjudged has it, in a class too" with scenarios {
  hers = "[S [V α] * * * * * [NP [N *β] [Det:article *γ]] [NP [N *δ] *ε]]"
  theirs = "[S [V α] * * * * * [NP:subject [N *β] [Det:article *γ]] [NP [N *δ] [Det:attribute *ε]]]"
  score = "10 of 10 links agree, 1 of them with another role\n"
    + "  More than eight words are supplied, so this score may be too low.\n"
  expect run_tool("compare -r rules teacher student", hers, [("student", theirs)]).stdout
    .starts_with("Sentence 1: {score}")
  expect run_tool("class -r rules teacher anna", hers, [("anna", theirs)]).stdout
    .starts_with("anna: 100%, {score}")
}

test "a misspelled postpositives line is told how a rule begins" with scenarios {
  rules_text = "{example_rules}\npostpositive δέ"
  expect run_tool("links -r rules teacher", "[S [V ἦλθεν] δέ]", rules: rules_text)
    == refused("rules:6: a rule begins with phrase, clause, coordination or postpositives")
}
