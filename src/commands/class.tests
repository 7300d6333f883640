// What `class` prints, and what it does with files that it can't read.
import server/scenarios
import /src/main { refused, run_tool, verses }

const wept: Text = "= John 11:35\n[S [V ἐδάκρυσεν] [NP:subject ὁ [N Ἰησοῦς]].]\n"

test "class tallies the links that were missed" with scenarios {
  hers = """
    = Acts 1:5
    [S [Pron:subject ὑμεῖς] δὲ [PP [P ἐν] [NP@a [N πνεύματι]]] [V βαπτισθήσεσθε] [@a ἁγίῳ]]
    = John 11:35
    [S [V ἐδάκρυσεν] [NP:subject ὁ [N Ἰησοῦς]].]
    """
  anna = """
    = Acts 1:5
    [S [Pron:subject ὑμεῖς] δὲ [PP@a [P ἐν] πνεύματι] [V βαπτισθήσεσθε] [@a ἁγίῳ]]
    = John 11:35
    [S [V ἐδάκρυσεν] [NP:subject ὁ [N Ἰησοῦς]].]
    """
  ben = """
    = Acts 1:5
    [S [Pron:subject ὑμεῖς] δὲ [PP [P ἐν] πνεύματι] [V βαπτισθήσεσθε] ἁγίῳ]
    = John 11:35
    [S [V ἐδάκρυσεν] [NP:object ὁ [N Ἰησοῦς]].]
    """
  dora = """
    = Acts 1:5
    [S [Pron:subject ὑμεῖς] δὲ [PP [P ἐν] πνεύματι] [VP [V βαπτισθήσεσθε,] [Adj:manner ἁγίῳ]]]
    = John 11:35
    [S [V ἐδάκρυσεν] ὁ [N:subject Ἰησοῦς].]
    """
  stdout = """
    anna: 88%, 8 of 9 links agree
    ben: 88%, 8 of 9 links agree, 1 of them with another role
    cleo: 100%, 9 of 9 links agree
    dora: 77%, 7 of 9 links agree

    Acts 1:5: 1 of 4 right
         word  teacher       missed  student            who
      6  ἁγίῳ  → 4 πνεύματι  3       → 5 βαπτισθήσεσθε  ben, dora
                                     → 3 ἐν             anna

    John 11:35: 2 of 4 right
         word     teacher                   missed  student                  who
      2  ὁ        → 3 Ἰησοῦς.               1       → 1 ἐδάκρυσεν            dora
      3  Ἰησοῦς.  → 1 ἐδάκρυσεν as subject  1       → 1 ἐδάκρυσεν as object  ben

    """
  files: [(Str, [u8])] = [
    ("anna.txt", anna),
    ("ben.txt", ben),
    ("cleo.txt", hers),
    ("dora.txt", dora),
  ]
  marked = run_tool("class -r rules teacher anna.txt ben.txt cleo.txt dora.txt", hers, files)
  expect marked.stdout == stdout and marked.exit_code == 1
}

test "a class that's all right has no tables" with scenarios {
  hers = """
    = Acts 1:5
    [S [Pron:subject ὑμεῖς] δὲ [PP [P ἐν] [NP@a [N πνεύματι]]] [V βαπτισθήσεσθε] [@a ἁγίῳ]]
    = John 11:35
    [S [V ἐδάκρυσεν] [NP:subject ὁ [N Ἰησοῦς]].]
    """
  zoe = """
    = John 11:35
    [S [V ἐδάκρυσεν] [NP:subject ὁ [N Ἰησοῦς]].]
    = Acts 1:5
    [S [Pron:subject ὑμεῖς] δὲ [PP [P ἐν] [NP@a [N πνεύματι]]] [V βαπτισθήσεσθε] [@a ἁγίῳ]]
    """
  anna = """
    [S [N:subject ὑμεῖς] δὲ [VP [PP [P ἐν] [NP@x [N πνεύματι]]] [V βαπτισθήσεσθε]] [@x ἁγίῳ]]
    [S [V Ἐδάκρυσεν] [NP ὁ [N:subject Ἰησοῦς]]]
    """
  stdout = """
    zoe: 100%, 9 of 9 links agree
    anna.b: 100%, 9 of 9 links agree
    ben: 100%, 9 of 9 links agree

    Acts 1:5: 3 of 3 right

    John 11:35: 3 of 3 right

    """
  files: [(Str, [u8])] = [("week3/zoe.txt", zoe), ("week3/anna.b.txt", anna), ("ben", hers)]
  marked = run_tool("class -r rules teacher week3/zoe.txt week3/anna.b.txt ben", hers, files)
  expect marked.stdout == stdout and marked.exit_code == 0
}

test "a supplied word is named as the teacher has it, or by +" with scenarios {
  hers = """
    = Matthew 5:8
    [S [Adj:predicate μακάριοι] [V *εἰσίν] [NP:subject οἱ [Adj καθαροὶ] [NP τῇ [N καρδίᾳ]]].]
    """
  anna = """
    = Matthew 5:8
    [S [V *] [Adj:predicate μακάριοι] [NP:subject οἱ [Adj καθαροὶ]] [NP τῇ [N καρδίᾳ]]]
    """
  ben = """
    = Matthew 5:8
    [S [Adj:predicate μακάριοι] [NP:subject οἱ [Adj καθαροὶ]] [NP τῇ [N καρδίᾳ]] [V *ἔσονται]]
    """
  cleo = """
    = Matthew 5:8
    [NP [Adj μακάριοι] [NP:subject οἱ [Adj καθαροὶ] [NP τῇ [N καρδίᾳ]]]]
    """
  dora = """
    = Matthew 5:8
    [S [Adj:predicate μακάριοι] [V *εἰσίν] [NP:subject οἱ [Adj καθαροὶ] [PP [P *ἐν] [NP τῇ [N καρδίᾳ]]]]]
    """
  eli = """
    = Matthew 5:8
    [S [Adj:predicate μακάριοι] [V *εἰσίν] [NP:subject οἱ [Adj καθαροὶ] [PP [P *] [NP τῇ [N καρδίᾳ]]]]]
    """
  stdout = """
    anna: 83%, 5 of 6 links agree
    ben: 83%, 5 of 6 links agree
    cleo: 50%, 3 of 6 links agree
    dora: 71%, 5 of 7 links agree
    eli: 71%, 5 of 7 links agree

    Matthew 5:8: 0 of 5 right
          word               teacher                              missed  student                  who
      5   καρδίᾳ.            → 3 καθαροὶ                          4       → s1 (supplied: εἰσίν)   anna, ben
                                                                          → + (supplied)           dora, eli
      1   μακάριοι           → s1 (supplied: εἰσίν) as predicate  1       root                     cleo
      s1  (supplied: εἰσίν)  root                                 1       not supplied             cleo
      3   καθαροὶ            → s1 (supplied: εἰσίν) as subject    1       → 1 μακάριοι as subject  cleo
      Extra supplied words: dora, eli

    """
  files: [(Str, [u8])] = [
    ("anna.txt", anna),
    ("ben.txt", ben),
    ("cleo.txt", cleo),
    ("dora.txt", dora),
    ("eli.txt", eli),
  ]
  marked =
    run_tool("class -r rules teacher anna.txt ben.txt cleo.txt dora.txt eli.txt", hers, files)
  expect marked.stdout == stdout and marked.exit_code == 1
}

test "an answer says if it's a conjunct, and has a role only where the teacher gave one"
    with scenarios {
  hers = """
    = John 1:17
    [S [Coord:subject [NP ἡ [N χάρις]] [Conj καὶ] [NP ἡ [N ἀλήθεια]]] [PP [P διὰ] [NP [N Ἰησοῦ] [NP:apposition Χριστοῦ]]] [V ἐγένετο]]
    """
  eli = """
    = John 1:17
    [S [NP:subject ἡ [N χάρις]] καὶ [NP:subject ἡ [N ἀλήθεια]] [PP [P διὰ] [NP [N Ἰησοῦ] Χριστοῦ]] [V ἐγένετο]]
    """
  anna = """
    = John 1:17
    [S [NP:subject ἡ [N χάρις] [NP καὶ ἡ [N ἀλήθεια]]] [PP [P διὰ] [Coord [N Ἰησοῦ] [N:apposition Χριστοῦ]]] [V ἐγένετο]]
    """
  ben = """
    = John 1:17
    [S [Coord:subject [NP ἡ [N χάρις]] [Conj καὶ] [NP ἡ [N ἀλήθεια]]] [PP:agent [P διὰ] [NP [N Ἰησοῦ] [NP:title Χριστοῦ]]] [V ἐγένετο]]
    """
  stdout = """
    eli: 77%, 7 of 9 links agree, 1 of them with another role
    anna: 77%, 7 of 9 links agree
    ben: 100%, 9 of 9 links agree, 1 of them with another role

    John 1:17: 0 of 3 right
         word     teacher                     missed  student                           who
      8  Χριστοῦ  → 7 Ἰησοῦ as apposition     3       → 7 Ἰησοῦ                         eli
                                                      → 7 Ἰησοῦ as conjunct:apposition  anna
                                                      → 7 Ἰησοῦ as title                ben
      5  ἀλήθεια  → 2 χάρις as conjunct       2       → 9 ἐγένετο                       eli
                                                      → 2 χάρις                         anna
      3  καὶ      → 5 ἀλήθεια as conjunction  1       → 9 ἐγένετο                       eli

    """
  files: [(Str, [u8])] = [("eli.txt", eli), ("anna.txt", anna), ("ben.txt", ben)]
  marked = run_tool("class -r rules teacher eli.txt anna.txt ben.txt", hers, files)
  expect marked.stdout == stdout and marked.exit_code == 1
}

test "sentences that can't be compared are named under the table" with scenarios {
  hers = """
    = John 11:35
    [S [V ἐδάκρυσεν] [NP:subject ὁ [N Ἰησοῦς]].]
    = Mark 1:1
    [NP [N Ἰησοῦ] [N Χριστοῦ]]
    = Luke 17:32
    [S [V μνημονεύετε] [NP:object τῆς [N γυναικὸς] Λώτ].]
    """
  anna = """
    = Luke 17:32
    [S [V μνημονεύετε] [NP:object τῆς [N γυναικὸς] Λώτ].]
    = Mark 4:39
    [S [V σιώπα]]
    """
  ben = """
    = John 11:35
    [S ἐδάκρυσεν ὁ Ἰησοῦς]
    = Luke 17:32
    [S [V μνημονεύετε] [NP:object τῆς [N γυναικὸς]].]
    """
  cleo = """
    = John 11:35
    [S [V ἐδάκρυσεν] [NP:object ὁ [N Ἰησοῦς]].]
    = Luke 17:32
    [S [V μνημονεύετε] [NP:object τῆς [N γυναικὸς]] Λώτ]
    """
  dora = "= John 11:35\n[S [V ἐδάκρυσεν] [NP:subject [N Ἰησοῦς]].]\n"
  stdout = """
    anna: 57%, 4 of 7 links agree (2 sentences left out)
      Mark 4:39: left out, as only the student has it
    ben: 0%, 0 of 7 links agree (1 sentence left out)
    cleo: 85%, 6 of 7 links agree, 1 of them with another role (1 sentence left out)
    dora: 0%, 0 of 7 links agree (1 sentence left out)
    eli: 0%, 0 of 7 links agree (1 sentence left out)

    John 11:35: 0 of 5 right
         word     teacher                   missed  student                  who
      3  Ἰησοῦς.  → 1 ἐδάκρυσεν as subject  1       → 1 ἐδάκρυσεν as object  cleo
      Missing: anna, eli
      Miscopied: dora
      Not analyzed: ben

    Mark 1:1: left out, as the teacher's sentence wasn't analyzed

    Luke 17:32: 1 of 5 right
         word  teacher       missed  student          who
      4  Λώτ.  → 3 γυναικὸς  1       → 1 μνημονεύετε  cleo
      Missing: dora, eli
      Miscopied: ben

    """
  files: [(Str, [u8])] = [
    ("anna.txt", anna),
    ("ben.txt", ben),
    ("cleo.txt", cleo),
    ("dora.txt", dora),
    ("eli.txt", ""),
  ]
  marked =
    run_tool("class -r rules teacher anna.txt ben.txt cleo.txt dora.txt eli.txt", hers, files)
  expect marked.stdout == stdout and marked.exit_code == 1
  expect marked.stderr.contains("Mark 1:1")
}

test "class exits with 1 if compare would for anybody" with scenarios {
  right = run_tool("class -r rules teacher anna.txt -", wept, [("anna.txt", wept)], input: wept)
  expect right.exit_code == 0
  expect right.stdout.starts_with("anna: 100%, 3 of 3 links agree\n-: 100%, 3 of 3 links agree\n")

  for wrong in [wept.replace("subject", "object"), "{wept}[S ἀμήν]", ""] {
    files: [(Str, [u8])] = [("anna.txt", wept), ("ben.txt", wrong)]
    expect run_tool("class -r rules teacher ben.txt anna.txt", wept, files).exit_code == 1
  }
}

test "class needs a student, and refuses the same path twice" with scenarios {
  files: [(Str, [u8])] = [("anna.txt", wept), ("ben.txt", wept)]
  expect run_tool("class -r rules teacher anna.txt ben.txt anna.txt", wept, files)
    == refused("phrases: anna.txt is given twice")
  expect run_tool("class -r rules teacher - -", wept, files) == refused("phrases: - is given twice")
  expect run_tool("class -r rules teacher", wept, files).exit_code == 2
}

test "nothing is marked if the teacher's file or the rules can't be read" with scenarios {
  expect run_tool("class -r rules teacher anna.txt", "[S ἦν", [("anna.txt", wept)])
    == refused("teacher:1:1: this [ is never closed")
  expect run_tool("class -r x teacher anna.txt", verses)
    == refused("phrases: \"x\": no such file or folder")
}

test "a bad file doesn't stop the marking, and each message is the one that compare gives"
    with scenarios {
  hers = "{wept}[X α β]"
  (dora, binary) = ("{wept}[Z α β]", [u8(0xe1)])
  files: [(Str, [u8])] = [
    ("anna", "[Y α β]"),
    ("ben", "[S\u{202e} α]"),
    ("binary", binary),
    ("dora", dora),
  ]
  marked = run_tool("class -r rules teacher anna ben cleo binary dora", hers, files)
  expect marked.exit_code == 2
  expect marked.stdout.lines()[..5] == [
    "anna: 0%, 0 of 3 links agree (1 sentence left out)",
    "ben: not read",
    "cleo: not read",
    "binary: not read",
    "dora: 100%, 3 of 3 links agree (1 sentence left out)",
  ]

  her_reports = run_tool("links -r rules teacher", hers).stderr
  their_reports = ["anna", "ben", "cleo", "binary", "dora"].map(path => {
    compared = run_tool("compare -r rules teacher {path}", hers, files)
    "{compared.stderr.trim_prefix(her_reports)}"
  })

  expect not her_reports.is_empty() and not their_reports.has("")
  expect marked.stderr == her_reports + their_reports.join("")
}

test "a student who isn't read is in no section or count" with scenarios {
  marked = run_tool("class -r rules teacher anna ben cleo", wept, [("ben", ""), ("cleo", wept)])
  expect marked.stdout.lines()[4..] == ["John 11:35: 1 of 2 right", "  Missing: ben"]
  expect run_tool("class -r rules teacher anna", wept).stdout
    == "anna: not read\n\nJohn 11:35: 0 of 0 right\n"
}

test "students whose names clash are named by path, read or not" with scenarios {
  anna = "= John 11:35\n[S [V ἐδάκρυσεν] [NP:object ὁ [N Ἰησοῦς]].]\n"
  ben = "= John 11:35\n[S [V ἐδάκρυσεν] [NP:subject ὁ [N Ἰησοῦς]].\n"
  stdout = """
    anna/hw.txt: 100%, 3 of 3 links agree, 1 of them with another role
    ben/hw.txt: not read
    cleo.txt: not read
    dora.txt: 100%, 3 of 3 links agree

    John 11:35: 1 of 2 right
         word     teacher                   missed  student                  who
      3  Ἰησοῦς.  → 1 ἐδάκρυσεν as subject  1       → 1 ἐδάκρυσεν as object  anna/hw.txt

    """
  files: [(Str, [u8])] = [("anna/hw.txt", anna), ("ben/hw.txt", ben), ("dora.txt", wept)]
  marked = run_tool("class -r rules teacher anna/hw.txt ben/hw.txt cleo.txt dora.txt", wept, files)
  expect marked.stdout == stdout and marked.exit_code == 2
  expect marked.stderr.contains("ben/hw.txt")
}
