// What `outline` prints.
import server/scenarios { CommandResult }
import /src/main { run_tool, verses }

test "outline prints clauses, or their phrases" with scenarios {
  expect run_tool("outline -r rules teacher", verses) == CommandResult {
    stdout: "John 11:35\n  1-3  main  ἐδάκρυσεν ὁ Ἰησοῦς.\n\n"
      + "Sentence 2\n  1-4 s1  main  πιστὸς (supplied: ἐστίν) ὁ θεός μάρτυς\n",
  }

  expect run_tool("outline -r rules --phrases teacher", verses).stdout
    .starts_with("John 11:35\n  1    main         ἐδάκρυσεν\n  2-3  subject → 1      ὁ Ἰησοῦς.\n")
}

test "a finished clause isn't interrupted by a conjunct that has no clause's bracket"
    with scenarios {
  hers = """
    = John 5:8
    [Coord [S [V Ἔγειρε]] [S [V ἆρον] [NP τὸν [N κράβαττόν] σου]] [Conj καὶ] [V περιπάτει]]
    = a clause and a verb phrase
    [Coord [S [V Ἔγειρε]] [Conj καὶ] [VP [V ἆρον] [NP τὸν [N κράβαττόν] σου]]]
    = two verbs inside one of the clauses
    [Coord [S [N:subject Ἰησοῦς] [Coord [V ἔλαβεν] [Conj καὶ] [V ἔκλασεν]] [N:object ἄρτον]] [Conj καὶ] [S [V ἔφαγον] πάντες]]
    """
  stdout = """
    John 5:8
      1    main          Ἔγειρε
      2-5  conjunct → 1  ἆρον τὸν κράβαττόν σου
      6-7  conjunct → 1  καὶ περιπάτει

    a clause and a verb phrase
      1    main          Ἔγειρε
      2-6  conjunct → 1  καὶ ἆρον τὸν κράβαττόν σου

    two verbs inside one of the clauses
      1-5  main          Ἰησοῦς ἔλαβεν καὶ ἔκλασεν ἄρτον
      6-8  conjunct → 2  καὶ ἔφαγον πάντες

    """
  expect run_tool("outline -r rules teacher", hers) == CommandResult { stdout }
}
