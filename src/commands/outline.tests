// What `outline` prints.
import server/scenarios { CommandResult }
import /src/main { run_tool, verses }

test "outline prints clauses, or their phrases" with scenarios {
  expect run_tool("outline -r rules teacher", verses) == CommandResult {
    stdout: "John 11:35\n  1-3  main  ἐδάκρυσεν ὁ Ἰησοῦς.\n\n"
      + "Sentence 2\n  1-4 s1  main  πιστὸς (supplied: ἐστίν) ὁ θεός μάρτυς\n",
  }

  expect run_tool("outline -r rules --phrases teacher", verses).stdout
    .starts_with("John 11:35\n  1    main         ἐδάκρυσεν\n  2-3  subject → 1      ὁ Ἰησοῦς.\n")
}

test "a subordinate clause is indented, under a written verb or a supplied one" with scenarios {
  hers = """
    = John 14:24
    [S καὶ [NP:subject ὁ [N λόγος] [S:relative ὃν [V ἀκούετε]]] οὐκ [V ἔστιν] [Adj:predicate ἐμὸς]]
    = Matthew 5:8
    [S [Adj:predicate μακάριοι] [V *εἰσίν] [NP:subject οἱ [Adj καθαροὶ]], [S:cause ὅτι [NP:object τὸν [N θεὸν]] [V ὄψονται]]].
    """
  stdout = """
    John 14:24
      1-3  main          καὶ ὁ λόγος …
      4-5  relative → 3      ὃν ἀκούετε
      6-8  continues 1   … οὐκ ἔστιν ἐμὸς

    Matthew 5:8
      1-3 s1  main        μακάριοι (supplied: εἰσίν) οἱ καθαροὶ,
      4-7     cause → s1      ὅτι τὸν θεὸν ὄψονται.

    """
  expect run_tool("outline -r rules teacher", hers) == CommandResult { stdout }
}

test "a finished clause isn't interrupted by a conjunct that has no clause's bracket"
    with scenarios {
  hers = """
    = John 5:8
    [Coord [S [V Ἔγειρε]] [S [V ἆρον] [NP τὸν [N κράβαττόν] σου]] [Conj καὶ] [V περιπάτει]]
    = a clause and a verb phrase
    [Coord [S [V Ἔγειρε]] [Conj καὶ] [VP [V ἆρον] [NP τὸν [N κράβαττόν] σου]]]
    = two verbs inside one of the clauses
    [Coord [S [N:subject Ἰησοῦς] [Coord [V ἔλαβεν] [Conj καὶ] [V ἔκλασεν]] [N:object ἄρτον]] [Conj καὶ] [S [V ἔφαγον] πάντες]]
    """
  stdout = """
    John 5:8
      1    main          Ἔγειρε
      2-5  conjunct → 1  ἆρον τὸν κράβαττόν σου
      6-7  conjunct → 1  καὶ περιπάτει

    a clause and a verb phrase
      1    main          Ἔγειρε
      2-6  conjunct → 1  καὶ ἆρον τὸν κράβαττόν σου

    two verbs inside one of the clauses
      1-5  main          Ἰησοῦς ἔλαβεν καὶ ἔκλασεν ἄρτον
      6-8  conjunct → 2  καὶ ἔφαγον πάντες

    """
  expect run_tool("outline -r rules teacher", hers) == CommandResult { stdout }
}

test "--phrases parts only the leading one of coordinated verb phrases" with scenarios {
  hers = """
    = two verb phrases
    [S [Coord [VP [V ἔλαβεν] [N:object ἄρτον]] [Conj καὶ] [VP [V ἔδωκεν] [Pron:object αὐτὸν]]]]
    = a verb before a clause
    [Coord [VP [V Ἔγειρε] νῦν] [Conj καὶ] [S [V ἆρον] [NP:object τὸν [N κράβαττον]]]]
    """
  stdout = """
    two verb phrases
      1    main          ἔλαβεν
      2    object → 1        ἄρτον
      3-5  conjunct → 1  καὶ ἔδωκεν αὐτὸν

    a verb before a clause
      1    main             Ἔγειρε
      2    → 1                  νῦν
      3    conjunction → 4      καὶ
      4    conjunct → 1     ἆρον
      5-6  object → 4           τὸν κράβαττον

    """
  expect run_tool("outline --phrases -r rules teacher", hers) == CommandResult { stdout }
}
