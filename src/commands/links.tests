// What `links` prints.
import server/scenarios { CommandResult }
import /src/main { example_rules, run_tool, verses }

test "links prints a row for each word" with scenarios {
  stdout = """
    John 11:35
      1  ἐδάκρυσεν  root
      2  ὁ          → 3 Ἰησοῦς.
      3  Ἰησοῦς.    → 1 ἐδάκρυσεν  subject

    Sentence 2
      1   πιστὸς             → 4 μάρτυς
      s1  (supplied: ἐστίν)  root
      2   ὁ                  → 3 θεός
      3   θεός               → s1 (supplied: ἐστίν)  subject
      4   μάρτυς             → s1 (supplied: ἐστίν)  predicate

    """
  expect run_tool("links -r rules teacher", verses) == CommandResult { stdout }
  expect run_tool("links --rules rules -", input: verses) == CommandResult { stdout }
}

test "a leading member's role is its phrase's, unless a clause or the phrase's rule stops it"
    with scenarios {
  input = "[S [V:verb ἠγάπησεν] [NP [NP ὁ [N:subject θεὸς]]] [NP:object τὸν [N:noun κόσμον]] "
    + "[PP [P:head ἐν] [NP τῷ [N:means υἱῷ]]]]"
  stdout = """
    Sentence 1
      1  ἠγάπησεν  root
      2  ὁ         → 3 θεὸς
      3  θεὸς      → 1 ἠγάπησεν  subject
      4  τὸν       → 5 κόσμον
      5  κόσμον    → 1 ἠγάπησεν  object
      6  ἐν        → 1 ἠγάπησεν
      7  τῷ        → 8 υἱῷ
      8  υἱῷ       → 6 ἐν        means

    """
  rules_text = "clause S led by V\nphrase NP led by N, NP\nphrase PP led by :head"
  expect run_tool("links -r rules -", rules: rules_text, input: input) == CommandResult { stdout }
}

test "a tie, a tag used once and a clause with no verb are each reported" with scenarios {
  hers = """
    = a tie
    [NP [N Ἰησοῦς] [N Χριστός]]
    = a tag used once
    [S [V ἔχει] [NP@a [N ζωὴν]] αἰώνιον]
    = no verb
    [S [NP ὁ [N θεὸς]] [N ἀγάπη]]
    = good
    [S πάντοτε [V χαίρετε]]
    """
  stdout = """
    a tie
      (not analyzed)

    a tag used once
      (not analyzed)

    no verb
      (not analyzed)

    good
      1  πάντοτε  → 2 χαίρετε
      2  χαίρετε  root

    """
  linked = run_tool("links -r rules teacher", hers)
  expect linked.stdout == stdout and linked.exit_code == 1
  expect linked.stderr.contains("more than one member matches N (rules, line 3)")
}

test "a coordination may be led by its last conjunct" with scenarios {
  rules_text = example_rules.replace("first conjunct", "last conjunct")
  input = "= Exercise #3 # an editor's brackets\r\n"
    + `[S [V ἦλθον] [Coord:subject [NP \[ὁ\] [N Πέτρος]] `
    + "[Conj καὶ] [N Ἰάκωβος] [Conj καὶ] [N Ἰωάννης]]]\r\n"
  stdout = """
    Exercise #3
      1  ἦλθον    root
      2  [ὁ]      → 3 Πέτρος
      3  Πέτρος   → 7 Ἰωάννης  conjunct
      4  καὶ      → 5 Ἰάκωβος  conjunction
      5  Ἰάκωβος  → 7 Ἰωάννης  conjunct
      6  καὶ      → 7 Ἰωάννης  conjunction
      7  Ἰωάννης  → 1 ἦλθον    subject

    """
  expect run_tool("links -r rules -", rules: rules_text, input: input) == CommandResult { stdout }
}
