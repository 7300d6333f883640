// How each command treats the words that the rules list as postpositives.
import server/scenarios { CommandResult }
import /src/main { example_rules, refused, run_tool }

const listing_rules: Text = "{example_rules}\npostpositives δέ, γάρ, οὖν"

test "δέ and γάρ go to their clauses' supplied verbs" with scenarios {
  hers = """
    = Romans 6:23
    [Coord [S [NP:subject τὰ γὰρ [N ὀψώνια] [NP τῆς [N ἁμαρτίας]]] [V *ἐστιν] [N:predicate θάνατος]],
      [S [NP:subject τὸ δὲ [N χάρισμα] [NP τοῦ [N θεοῦ]]] [V *ἐστιν] [NP:predicate [N ζωὴ] αἰώνιος]].]
    """
  stdout = """
    Romans 6:23
      1   τὰ                 → 3 ὀψώνια
      2   γὰρ                → s1 (supplied: ἐστιν)
      3   ὀψώνια             → s1 (supplied: ἐστιν)  subject
      4   τῆς                → 5 ἁμαρτίας
      5   ἁμαρτίας           → 3 ὀψώνια
      s1  (supplied: ἐστιν)  root
      6   θάνατος,           → s1 (supplied: ἐστιν)  predicate
      7   τὸ                 → 9 χάρισμα
      8   δὲ                 → s2 (supplied: ἐστιν)
      9   χάρισμα            → s2 (supplied: ἐστιν)  subject
      10  τοῦ                → 11 θεοῦ
      11  θεοῦ               → 9 χάρισμα
      s2  (supplied: ἐστιν)  → s1 (supplied: ἐστιν)  conjunct
      12  ζωὴ                → s2 (supplied: ἐστιν)  predicate
      13  αἰώνιος.           → 12 ζωὴ

    """
  expect run_tool("links -r rules teacher", hers, rules: listing_rules) == CommandResult { stdout }
}

test "a listed word goes to the smallest clause around it, if there's one" with scenarios {
  hers = """
    = in the participle's clause
    [S [S:time [NP:subject Τοῦ δὲ [N Ἰησοῦ]] [Ptc γεννηθέντος]] [N:subject μάγοι] [V παρεγένοντο]]
    = beside the participle's clause
    [S [NP:subject ὁ δὲ [S [Ptc ἀκούων]]] [V πιστεύει]]
    = no clause
    [NP ἡ δὲ [N ἀγάπη]]
    """
  stdout = """
    in the participle's clause
      1  Τοῦ          → 3 Ἰησοῦ
      2  δὲ           → 4 γεννηθέντος
      3  Ἰησοῦ        → 4 γεννηθέντος  subject
      4  γεννηθέντος  → 6 παρεγένοντο  time
      5  μάγοι        → 6 παρεγένοντο  subject
      6  παρεγένοντο  root

    beside the participle's clause
      1  ὁ         → 3 ἀκούων
      2  δὲ        → 4 πιστεύει
      3  ἀκούων    → 4 πιστεύει  subject
      4  πιστεύει  root

    no clause
      1  ἡ      → 3 ἀγάπη
      2  δὲ     → 3 ἀγάπη
      3  ἀγάπη  root

    """
  expect run_tool("links -r rules teacher", hers, rules: listing_rules) == CommandResult { stdout }
}

test "a listed conjunction is still the conjunction" with scenarios {
  rules_text = "{example_rules}\ncoordination Pair joined by Conj led by last conjunction\n"
    + "postpositives δέ, τε"
  hers = """
    = a conjunction
    [S [V λέγει] [Coord:object [S [V ἔρχου]] [Conj δὲ] [S [V μένε]]]]
    = a conjunction that leads
    [S [V λέγει] [PP [P περὶ] [Pair [N πίστεως] [N ἀγάπης] [Conj τε]]]]
    = inside a conjunct
    [S [Coord:subject [NP ὁ δὲ [N Πέτρος]] [Conj καὶ] [N Ἰωάννης]] [V εἶπον]]
    """
  stdout = """
    a conjunction
      1  λέγει  root
      2  ἔρχου  → 1 λέγει  object
      3  δὲ     → 4 μένε   conjunction
      4  μένε   → 2 ἔρχου  conjunct

    a conjunction that leads
      1  λέγει    root
      2  περὶ     → 1 λέγει
      3  πίστεως  → 5 τε     conjunct
      4  ἀγάπης   → 5 τε     conjunct
      5  τε       → 2 περὶ

    inside a conjunct
      1  ὁ        → 3 Πέτρος
      2  δὲ       → 6 εἶπον
      3  Πέτρος   → 6 εἶπον    subject
      4  καὶ      → 5 Ἰωάννης  conjunction
      5  Ἰωάννης  → 3 Πέτρος   conjunct
      6  εἶπον    root

    """
  expect run_tool("links -r rules teacher", hers, rules: rules_text) == CommandResult { stdout }
}

test "listed words match apart from case, punctuation and accents' encoding" with scenarios {
  rules_text = "postpositives δέ  # the commonest\n{example_rules}\npostpositives δ’, γὰρ, δέ"
  hers = """
    = case and punctuation
    [S [NP:subject ὁ Δέ, [N δοῦλος]] [V ἦλθεν]]
    = encoding, and a role
    [S [NP:subject ὁ [Part:connective γάρ] [N δοῦλος]] [V ἦλθεν]]
    = elided
    [S [NP:subject ὁ δ’ [N ἄγγελος]] [V ἦλθεν]]
    = one listed, one not
    [S [NP:subject ὁ μὲν γὰρ [N δοῦλος]] [V ἦλθεν]]
    """
  stdout = """
    case and punctuation
      1  ὁ       → 3 δοῦλος
      2  Δέ,     → 4 ἦλθεν
      3  δοῦλος  → 4 ἦλθεν   subject
      4  ἦλθεν   root

    encoding, and a role
      1  ὁ       → 3 δοῦλος
      2  γάρ     → 4 ἦλθεν   connective
      3  δοῦλος  → 4 ἦλθεν   subject
      4  ἦλθεν   root

    elided
      1  ὁ        → 3 ἄγγελος
      2  δ’       → 4 ἦλθεν
      3  ἄγγελος  → 4 ἦλθεν    subject
      4  ἦλθεν    root

    one listed, one not
      1  ὁ       → 4 δοῦλος
      2  μὲν     → 4 δοῦλος
      3  γὰρ     → 5 ἦλθεν
      4  δοῦλος  → 5 ἦλθεν   subject
      5  ἦλθεν   root

    """
  expect run_tool("links -r rules teacher", hers, rules: rules_text) == CommandResult { stdout }
}

test "a listed word may be elided with a breathing, and prints as typed" with scenarios {
  hers = "= elided\n[S [NP:subject ὁ δ\u{313} [N ἄγγελος]] [V ἦλθεν]]"
  stdout = """
    elided
      1  ὁ        → 3 ἄγγελος
      2  δ\u{313}        → 4 ἦλθεν
      3  ἄγγελος  → 4 ἦλθεν    subject
      4  ἦλθεν    root

    """
  expect run_tool("links -r rules teacher", hers, rules: "{example_rules}\npostpositives δ’")
    == CommandResult { stdout }
}

test "an outline of phrases parts a phrase at a listed word" with scenarios {
  hers = """
    = Matthew 3:1
    [S [PP:time [P Ἐν] [NP δὲ ταῖς [N ἡμέραις] ἐκείναις]] [V παραγίνεται] [N:subject Ἰωάννης]]
    """
  stdout = """
    Matthew 3:1
      1    time → 6         Ἐν …
      2    → 6              δὲ
      3-5  continues 1      … ταῖς ἡμέραις ἐκείναις
      6    main         παραγίνεται
      7    subject → 6      Ἰωάννης

    """
  expect run_tool("outline --phrases -r rules teacher", hers, rules: listing_rules)
    == CommandResult { stdout }
}

test "a student who leaves out the tags around δέ loses no link" with scenarios {
  hers = """
    = Galatians 5:22
    [S [NP:subject@a Ὁ] δὲ [@a [N καρπὸς] [NP τοῦ [N πνεύματός]]] [V ἐστιν] [N:predicate ἀγάπη]]
    """
  theirs = """
    = Galatians 5:22
    [S [NP:subject Ὁ δὲ [N καρπὸς] [NP τοῦ [N πνεύματός]]] [V ἐστιν] [N:predicate ἀγάπη]]
    """
  stdout = """
    Galatians 5:22: 7 of 7 links agree

    Total: 7 of 7 links agree

    """
  expect run_tool("compare -r rules teacher student", hers, [("student", theirs)], listing_rules)
    == CommandResult { stdout }
}

test "δέ inside a participle's clause still needs tags to reach the main verb" with scenarios {
  hers = """
    = Matthew 2:1
    [S [S:time@a [NP:subject@b Τοῦ]] δὲ [@a [@b [N Ἰησοῦ]] [Ptc γεννηθέντος]] [N:subject μάγοι] [V παρεγένοντο]]
    """
  anna = """
    = Matthew 2:1
    [S [S:time [NP:subject Τοῦ δὲ [N Ἰησοῦ]] [Ptc γεννηθέντος]] [N:subject μάγοι] [V παρεγένοντο]]
    """
  ben = """
    = Matthew 2:1
    [S [S:time@x [NP:subject@y Τοῦ]] δὲ [@x [@y [N Ἰησοῦ]] [Ptc γεννηθέντος]] [N:subject μάγοι] [V παρεγένοντο]]
    """
  cleo = """
    = Matthew 2:1
    [S [S:time [NP:subject@a Τοῦ] δὲ [@a [N Ἰησοῦ]] [Ptc γεννηθέντος]] [N:subject μάγοι] [V παρεγένοντο]]
    """
  stdout = """
    anna: 83%, 5 of 6 links agree
    ben: 100%, 6 of 6 links agree
    cleo: 83%, 5 of 6 links agree

    Matthew 2:1: 1 of 3 right
         word  teacher          missed  student          who
      2  δὲ    → 6 παρεγένοντο  2       → 4 γεννηθέντος  anna, cleo

    """
  files: [(Str, [u8])] = [("anna.txt", anna), ("ben.txt", ben), ("cleo.txt", cleo)]
  expect run_tool("class -r rules teacher anna.txt ben.txt cleo.txt", hers, files, listing_rules)
    == CommandResult { exit_code: 1, stdout }
}

test "an entry of two words refuses the rules" with scenarios {
  rules_text = "{listing_rules}\npostpositives μέν τε"
  hers = "[S [V ἦλθεν] δέ]"
  expect run_tool("links -r rules teacher", hers, rules: rules_text) == refused(
    "rules:7: expected single words with commas between them, as in: postpositives δέ, γάρ"
  )
}

test "a misspelled postpositives line is told how a rule begins" with scenarios {
  rules_text = "{example_rules}\npostpositive δέ"
  expect run_tool("links -r rules teacher", "[S [V ἦλθεν] δέ]", rules: rules_text)
    == refused("rules:6: a rule begins with phrase, clause, coordination or postpositives")
}
