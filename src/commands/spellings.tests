// Which ways of typing a word, a title or a label count as the same.
import unicode
import server/scenarios { CommandResult }
import /src/main { example_rules, run_tool }

test "a right copy agrees, with a grave, an elision or a breathing typed another way"
    with scenarios {
  hers = """
    = Acts 15:29
    [S [V Ἔῤῥωσθε]]
    = grave
    [S [V ἐστιν] [N:subject χαρά], εἰρήνη]
    = elided
    [S ἀλλ’ [V ἦλθεν] [PP [P δι’] αὐτοῦ] [PP [P παρ’] ἡμῶν]]
    = another word
    [S οὐ [V μένει]]
    = another accent
    [S [V μένει]]
    """
  theirs = """
    = Acts 15:29
    [S [V \u{1fce}Εῤῥωσθε]]
    = grave
    [S [V ἐστιν] [N:subject χαρὰ] εἰρήνη]
    = elided
    [S ἀλλ\u{313} [V ἦλθεν] [PP [P δἰ] αὐτοῦ] [PP [P παρ\u{313}] ἡμῶν]]
    = another word
    [S ου [V μένει]]
    = another accent
    [S [V μενεῖ]]
    """
  stdout = """
    Acts 15:29: 1 of 1 link agrees

    grave: 3 of 3 links agree

    elided: 6 of 6 links agree

    another word: 0 of 2 links agree
      The texts differ at word 1: the teacher has οὐ, and the student has ου.

    another accent: 0 of 1 link agrees
      The texts differ at word 1: the teacher has μένει, and the student has μενεῖ.

    Total: 10 of 13 links agree

    """
  expect run_tool("compare -r rules teacher student", hers, [("student", theirs)])
    == CommandResult { exit_code: 1, stdout }
}

test "a decomposed breathing before a bracket is its word's, and takes no position" with scenarios {
  decomposed = "= decomposed\n[S \u{1fbf}\u{301}[V Εστιν] θεο\u{301}ς]"
  composed = "= decomposed\n[S [V Ἔστιν] θεός]"
  expect run_tool("compare -r rules teacher student", composed, [("student", decomposed)])
    == CommandResult { stdout: "decomposed: 2 of 2 links agree\n\nTotal: 2 of 2 links agree\n" }
  expect run_tool("links -r rules teacher", decomposed).stdout.lines() == [
    "decomposed",
    "  1  \u{1fbf}\u{301}Εστιν  root",
    "  2  θεο\u{301}ς    → 1 \u{1fbf}\u{301}Εστιν",
  ]
}

test "in a supplied word, case and punctuation don't count, but a grave isn't an acute"
    with scenarios {
  hers = """
    = spelled alike
    [S [V ἦν] [NP [N λόγος] *ἐστίν] φῶς]
    = with a grave
    [S [V ἦν] [NP [N λόγος] *ἐστίν] φῶς]
    """
  theirs = """
    = spelled alike
    [S [V ἦν] [N λόγος] [NP [N φῶς] *Ἐστίν,]]
    = with a grave
    [S [V ἦν] [N λόγος] [NP [N φῶς] *ἐστὶν]]
    """
  stdout = """
    spelled alike: 3 of 4 links agree
          word               teacher    student
      s1  (supplied: ἐστίν)  → 2 λόγος  → 3 φῶς

    with a grave: 3 of 5 links agree
          word               teacher       student
      s1  (supplied: ἐστίν)  → 2 λόγος     not supplied
      +   (supplied: ἐστὶν)  not supplied  → 3 φῶς

    Total: 6 of 9 links agree

    """
  expect run_tool("compare -r rules teacher student", hers, [("student", theirs)])
    == CommandResult { exit_code: 1, stdout }
}

test "in a title, case doesn't count, but punctuation does, and a grave isn't an acute"
    with scenarios {
  hers = """
    = Ἰωάννης 1
    [S [V ἦν]]
    = 1:15
    [S [V μένει]]
    = χαρά
    [S [V χαίρετε]]
    """
  theirs = """
    = χαρὰ
    [S [V χαίρε]]
    = 11:5
    [S [V μενεῖ]]
    = ἰωάννης 1
    [S [V ἦλθεν]]
    """
  stdout = """
    Ἰωάννης 1: 0 of 1 link agrees
      The texts differ at word 1: the teacher has ἦν, and the student has ἦλθεν.

    1:15: 0 of 1 link agrees
      The student doesn't have this sentence.

    χαρά: 0 of 1 link agrees
      The student doesn't have this sentence.

    χαρὰ: left out, as only the student has it

    11:5: left out, as only the student has it

    Total: 0 of 3 links agree (2 sentences left out)

    """
  expect run_tool("compare -r rules teacher student", hers, [("student", theirs)])
    == CommandResult { exit_code: 1, stdout }
}

test "a label may have combining marks, and is the same decomposed" with scenarios {
  rules_text = "{example_rules}\nclause Sätzchen led by :Prädikat"
  hers = """
    = German
    [Sätzchen [N:Prädikat λόγος] [V ἦν]]
    = Hindi
    [S [N:कर्ता λόγος] [V ἦν]]
    = Thai
    [S [N:ผู้กระทำ λόγος] [V ἦν]]
    = a role
    [S [N:Prädikat θεὸς] [V ἦν]]
    """
  stdout = """
    German: 2 of 2 links agree

    Hindi: 2 of 2 links agree

    Thai: 2 of 2 links agree

    a role: 2 of 2 links agree

    Total: 8 of 8 links agree

    """
  theirs = unicode.nfd(hers)
  expect run_tool("compare -r rules teacher student", hers, [("student", theirs)], rules_text)
    == CommandResult { stdout }
}
