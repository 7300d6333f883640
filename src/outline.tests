import ./samples { analyzed, sample_rules }

test "a subordinate clause is indented, and an interrupted one carries on" {
  found =
    analyzed("[S [NP ὁ [N λόγος] [S:relative ὃν [V ἀκούετε]]] οὐκ [V ἔστιν] ἐμὸς [S ἵνα [V α]]]")
  expect text(found, :clauses).lines() == [
    "  1-2  main          ὁ λόγος …",
    "  3-4  relative → 2      ὃν ἀκούετε",
    "  5-7  continues 1   … οὐκ ἔστιν ἐμὸς",
    "  8-9  S → 6             ἵνα α",
  ]
}

test "coordinated clauses line up, each with its conjunction" {
  found = analyzed("[S [V οἶδα] [Coord:content [S ἐγὼ [V ἐφύτευσα]] καὶ [S σύ [V *]]]]")
  expect text(found, :clauses).lines() == [
    "  1       main          οἶδα",
    "  2-3     content → 1       ἐγὼ ἐφύτευσα",
    "  4-5 s1  conjunct → 3      καὶ σύ (supplied)",
  ]
}

test "coordinated clauses line up when the conjunction leads" {
  rules = "{sample_rules}\ncoordination And joined by word led by conjunction"
  expect text(analyzed("[S [V οἶδα] [And [S α] καὶ [S β]]]", rules), :clauses).lines() == [
    "  1  main          οἶδα",
    "  2  conjunct → 3      α",
    "  3  And → 1           καὶ",
    "  4  conjunct → 3      β",
  ]
}

test "coordinated words stay in their clause" {
  expect text(analyzed("[S [Coord [V α] καὶ [V β]] [Coord [N γ] καὶ [N δ]]]"), :clauses)
    == "  1-6  main  α καὶ β γ καὶ δ\n"
}

test "the finer outline has a line for each phrase of a clause" {
  found = analyzed("[S [NP:object@a πολλοὺς] [V ἔχει] [@a [N φίλους]] [PP [P ἐν] [NP τῇ πόλει]]]")
  expect text(found, :phrases).lines() == [
    "  1    object → 2       πολλοὺς …",
    "  2    main         ἔχει",
    "  3    continues 1      … φίλους",
    "  4-6  PP → 2           ἐν τῇ πόλει",
  ]
}

test "a word with no bracket has no label" {
  expect text(analyzed("[S οὐκ [V ἦν]]"), :phrases) == "  1  → 2       οὐκ\n  2  main  ἦν\n"
}

test "a sentence's own role stands in place of main" {
  expect text(analyzed("[S:question [V ἦν]]"), :clauses) == "  1  question  ἦν\n"
}

test "a phrase's line has its leading member's role" {
  expect text(analyzed("[S [V ἦν] [NP ὁ [N:subject λόγος]]]"), :phrases).lines()[1]
    == "  2-3  subject → 1      ὁ λόγος"
}

test "a conjunct beside a clause is outlined just as if it had a clause's bracket" {
  sentence = each(
    "[Coord [S α] καὶ _]",
    "[S [V οἶδα] [Coord [NP οἱ [S α]] καὶ _]]",
    "[Coord [Coord [V α] καὶ [S β]] καὶ _]",
  )
  conjunct = each("[V γ]", "[VP [V γ] [NP δ ε]]", "[Coord [V γ] καὶ [V δ]]")
  detail = each(Detail.all)
  expect text(analyzed(sentence.replace("_", conjunct)), detail)
    == text(analyzed(sentence.replace("_", "[S {conjunct}]")), detail)
}
