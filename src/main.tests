// These tests run the real main on a simulated machine.
import server/scenarios { CommandResult, run_command, write_file }
import ./samples { sample_rules }

const verses: Text = """
  = John 11:35
  [S [V ἐδάκρυσεν] [NP:subject ὁ [N Ἰησοῦς]].]

  [S [NP:predicate@a πιστὸς] [V *ἐστίν] [NP:subject ὁ [N θεός]] [@a [N μάρτυς]]]
  """

fn with_tool(scene: fn()) {
  scenarios.run(main, autostart: false, files: [("rules", sample_rules), ("verses", verses)], scene)
}

fn refused(message: Str) -> CommandResult { CommandResult { exit_code: 2, stderr: "{message}\n" } }

test "links prints a row for each word" with scenarios {
  stdout = """
    John 11:35
      1  ἐδάκρυσεν  root
      2  ὁ          → 3 Ἰησοῦς.
      3  Ἰησοῦς.    → 1 ἐδάκρυσεν  subject

    Sentence 2
      1   πιστὸς             → 4 μάρτυς
      s1  (supplied: ἐστίν)  root
      2   ὁ                  → 3 θεός
      3   θεός               → s1 (supplied: ἐστίν)  subject
      4   μάρτυς             → s1 (supplied: ἐστίν)  predicate

    """
  with_tool(() => {
    expect run_command("links -r rules verses") == CommandResult { stdout }
    expect run_command("links --rules rules -", input: verses) == CommandResult { stdout }
  })
}

test "outline prints clauses, or their phrases" with scenarios {
  with_tool(() => {
    expect run_command("outline -r rules verses") == CommandResult {
      stdout: "John 11:35\n  1-3  main  ἐδάκρυσεν ὁ Ἰησοῦς.\n\n"
        + "Sentence 2\n  1-4 s1  main  πιστὸς (supplied: ἐστίν) ὁ θεός μάρτυς\n",
    }

    expect run_command("outline -r rules --phrases verses").stdout
      .starts_with("John 11:35\n  1    main         ἐδάκρυσεν\n  2-3  subject → 1      ὁ Ἰησοῦς.\n")
  })
}

test "compare exits with 1 unless every link agrees" with scenarios {
  with_tool(() => {
    expect run_command("compare -r rules verses -", input: verses) == CommandResult {
      stdout: "John 11:35: 3 of 3 links agree\n\nSentence 2: 5 of 5 links agree\n\nTotal: 8 of 8 links agree\n",
    }

    wrong =
      run_command("compare -r rules verses -", input: verses.replace("ὁ [N θεός]", "[N ὁ] θεός"))
    expect wrong.exit_code == 1 and wrong.stdout.ends_with("Total: 6 of 8 links agree\n")

    write_file("student", "[X α β]")
    expect run_command("compare -r rules verses student").stderr
      == "student:1:1: Sentence 1: no leading word for [X α β]: there's no rule for X\n"
  })
}

test "a reported sentence doesn't stop the others" with scenarios {
  with_tool(() => {
    expect run_command("links -r rules -", input: "= One\n[S [V ἦν] [X α β]]\n[S ἀμήν]")
      == CommandResult {
        exit_code: 1,
        stdout: "One\n  (not analyzed)\n\nSentence 2\n  1  ἀμήν  root\n",
        stderr: "-:2:11: One: no leading word for [X α β]: there's no rule for X\n",
      }
  })
}

test "input that can't be read exits with 2" with scenarios {
  with_tool(() => {
    write_file("bad", "\n[S ἦν")
    expect run_command("links -r rules bad") == refused("bad:2:1: this [ is never closed")
    expect run_command("links -r bad verses").stderr.starts_with("bad:2: a rule begins with")
    expect run_command("links -r rules x") == refused("phrases: \"x\": no such file or folder")
    expect run_command("links -r rules -", input: [0xe1]) == refused("-: this isn't UTF-8 text")
    expect run_command("links verses").exit_code == 2
  })
}

test "a comment doesn't swallow the line after a word processor's line break" with scenarios {
  with_tool(() => {
    expect run_command("outline -r rules -", input: "[S [V ἦν] # note\u{2028}ὁ λόγος\n]")
      == CommandResult { stdout: "Sentence 1\n  1-3  main  ἦν ὁ λόγος\n" }
  })
}

test "whatever ends the lines of the files, they're read alike" with scenarios {
  line_end = each("\r\n", "\r", "\u{b}", "\u{c}", "\u{85}", "\u{2028}", "\u{2029}")
  rules_text = "# mine\n{sample_rules}\n{each("", "\nphrase")}"
  text = "# week 1\n{verses}\n\n[S [V α] # note\nβ]\n{each("[X α β]", "]")}"
  with_tool(() => {
    write_file("rules", rules_text)
    expected = run_command("links -r rules -", input: text)
    write_file("rules", rules_text.replace("\n", line_end))
    expect run_command("links -r rules -", input: text.replace("\n", line_end)) == expected
  })
}
