import ./samples { analyzed, sample_rules }

// Writes each word with its head's id, or else the problems.
fn links_of(text: Str, rules_text: Str = sample_rules) -> Text {
  found = analyzed(text, rules_text) catch phrases.Refusal(refusal) {
    return refusal.problems.map(problem => problem.message).join("\n")
  }

  List
    .filled_by(found.words.size, at => {
      head = if found.tree.heads[at] is some(word) { found.words[word].id() } else { "root" }
      "{found.words[at].shown()}>{head}"
    })
    .join(" ")
}

test "each word depends on its phrase's leading word" {
  text = "[S [PP [P Ἐν] [N ἀρχῇ]] [V ἦν] [NP ὁ λόγος]]"
  expect links_of(text) == "Ἐν>3 ἀρχῇ>1 ἦν>root ὁ>5 λόγος>3"
  expect links_of(text, "clause S led by V\nphrase PP led by N\nphrase NP led by first word")
    == "Ἐν>2 ἀρχῇ>3 ἦν>root ὁ>3 λόγος>4"
}

test "an interrupted phrase's links cross the words between" {
  expect links_of("[S [NP@a ὁ] δὲ [@a [N Ἰησοῦς]] [V εἶπεν]]") == "ὁ>3 δὲ>4 Ἰησοῦς>4 εἶπεν>root"
}

test "an implied verb leads its clause" {
  expect links_of("[S μακάριοι [V *εἰσίν] [NP οἱ πτωχοί]]")
    == "μακάριοι>s1 (supplied: εἰσίν)>root οἱ>3 πτωχοί>s1"
}

test "a bracket needs no rule if it has only one member" {
  expect links_of("[X [Y [S ἀμήν]]]") == "ἀμήν>root"
}

test "a clause with no verb is reported, even if it has one member" {
  expect links_of("[S [NP ὁ [N λόγος] σου]]")
    == "no leading word for [S [NP ὁ … σου]]: no member matches V, VP (rules, line 1). "
      + "If a verb is implied, write it with a *"
}

test "every phrase that the rules can't decide is reported, in order" {
  expect links_of("[S [V ἦν] [X α [PP β [NP γ δ]]] [NP [N Ἰησοῦς] [N Χριστός]]]").lines() == [
    "no leading word for [X α [PP β … δ]]: there's no rule for X",
    "no leading word for [PP β [NP γ δ]]: no member matches P (rules, line 4)",
    "no leading word for [NP [N Ἰησοῦς] [N Χριστός]]: more than one member matches N (rules, line 3)",
  ]
}

test "her rule says what leads a coordination" {
  text = "[Coord [N Πέτρος] καὶ [N Ἰάκωβος] καὶ [N Ἰωάννης]]"
  rule = "coordination Coord joined by word led by"
  expect links_of(text, "{rule} first conjunct") == "Πέτρος>root καὶ>3 Ἰάκωβος>1 καὶ>5 Ἰωάννης>1"
  expect links_of(text, "{rule} last conjunct") == "Πέτρος>5 καὶ>3 Ἰάκωβος>5 καὶ>5 Ἰωάννης>root"
  expect links_of(text, "{rule} last conjunction") == "Πέτρος>4 καὶ>3 Ἰάκωβος>4 καὶ>root Ἰωάννης>4"
  expect links_of(text, "{rule} conjunct").contains("more than one member matches conjunct")
  expect analyzed(text).functions.map(function => function.text())
    == ["", "conjunction", "conjunct", "conjunction", "conjunct"]
}

test "a conjunction goes with the conjunct that has the next word, or else the last" {
  expect links_of("[Coord καὶ [N α] καὶ [N β]]") == "καὶ>2 α>root καὶ>4 β>2"
  expect links_of("[Coord [N α] [N β] τε]") == "α>root β>1 τε>2"
  expect links_of("[Coord [N α] [NP@a ὁ] δὲ [@a β] [N γ]]") == "α>root ὁ>4 δὲ>4 β>1 γ>1"
  expect links_of("[Coord [NP@a [N α]] καὶ [N β] [@a σου]]") == "α>root καὶ>3 β>1 σου>1"
  expect links_of("[S [Coord@a [N α] καὶ] [V ἦν] [@a [N β]]]") == "α>3 καὶ>4 ἦν>root β>1"
}

test "coordinated verbs can lead a clause, however they're nested" {
  expect links_of("[S σύ [Coord [Coord [V α] καὶ [V β]] ἢ [V γ]]]")
    == "σύ>2 α>root καὶ>4 β>2 ἢ>6 γ>2"
}

test "a gapped verb is supplied in its own conjunct" {
  expect links_of("[Coord [S ἐγὼ [V ἐφύτευσα]] καὶ [S σύ [V *]]]")
    == "ἐγὼ>2 ἐφύτευσα>root καὶ>s1 σύ>s1 (supplied)>2"
}

test "a coordination with no conjunct is reported" {
  expect links_of("[Coord Πέτρος καὶ Ἰωάννης]").contains("no member matches first conjunct")
}

test "a conjunct keeps its own role" {
  expect analyzed("[Coord [N α] [N:object β]]").functions[1].text() == "conjunct:object"
}

// A phrase around the leading word: the role that it's given, and those that it doesn't take.
table Layer   | opening: Str | own: Str | stops: Str {
  plain       | "[NP α"      | ""       | ""
  with_role   | "[NP:own α"  | "own"    | ""
  no_rule     | "[X"         | ""       | ""
  clause      | "[S"         | ""       | "inner own"
  named       | "[S:own α"   | "own"    | ""
  coordinated | "[Coord α"   | ""       | "inner own"
  names_inner | "[PP α"      | ""       | "inner"
  names_own   | "[AP α"      | ""       | "own"
}

test "a role rises through any depth until something stops it, and changes no link" (
  layers: List<Layer>,
) {
  leaders = "N, NP, X, S, Coord, PP, AP"
  rules_text = """
    clause S led by {leaders}
    coordination Coord joined by word led by conjunct
    phrase NP led by {leaders}
    phrase PP led by {leaders}, :inner
    phrase AP led by Adj:own, {leaders}
    """
  var text = "[N:inner β]", role: Text = "inner"
  for layer in layers {
    text = "{layer.opening} {text}]"
    if layer.own != "" or layer.stops.words().has(role) { role = layer.own }
  }

  found = analyzed(text, rules_text)
  expect found.words[found.tree.root].spelling == "β"
  expect found.functions[found.tree.root].text() == role
}

test "the rules don't match a role that a phrase only takes from its member" {
  expect links_of("[S [V α] [NP [N:subject β]]]", "clause S led by :subject, V") == "α>root β>1"
}

fn listed_links_of(text: Str) -> Text { links_of(text, "{sample_rules}\npostpositives δέ, γάρ") }

test "a listed word depends on its clause's leader, however deep it's typed" {
  expect listed_links_of(
    "[S [PP [P ἐν] [NP [NP τῇ {each("δὲ", "[X δὲ]", "[X [Y δὲ]]")} [N α]]]] [V β]]"
  ) == "ἐν>5 τῇ>4 δὲ>5 α>1 β>root"
  expect listed_links_of("[NP [N α] [S [NP δὲ γὰρ [N β]] [V *]]]")
    == "α>root δὲ>s1 γὰρ>s1 β>s1 (supplied)>1"
}

test "a listed word's clause is the one that the tags make" {
  expect listed_links_of("[S [S@a [V α]] [V β] [@a [NP δὲ [N γ]]]]") == "α>2 β>root δὲ>1 γ>1"
  expect listed_links_of("[S [NP@a [N α]] [S [V β] [@a δὲ]] [V γ]]") == "α>4 β>4 δὲ>4 γ>root"
}

test "a listed word that leads a phrase keeps its dependents" {
  expect listed_links_of("[S [PP [P ἐν] [NP ὁ δέ]] [V α]]") == "ἐν>4 ὁ>3 δέ>4 α>root"
}

test "a listed word keeps its link if it is or leads a conjunct or a conjunction" {
  expect listed_links_of("[S [V α] [Coord [N β] δὲ [N γ]]]") == "α>root β>1 δὲ>4 γ>2"
  expect listed_links_of("[S [V α] [Coord [N β] [NP ὁ δέ]]]") == "α>root β>1 ὁ>4 δέ>2"
  expect listed_links_of("[S [V α] [PP [P ἐν] [NP ὁ [Coord [N δέ] [N γ]]]]]")
    == "α>root ἐν>1 ὁ>4 δέ>2 γ>4"
}

test "a listed word keeps its link if it leads its smallest clause, or has none" {
  expect listed_links_of("[S α [VP [V δέ] β]]") == "α>2 δέ>root β>2"
  expect listed_links_of("[S [V α] [NP [N β] [S δέ]]]") == "α>root β>1 δέ>2"
  expect listed_links_of("[S [V α] [PP [P ἐν] [NP ὁ [S [V δέ]]]]]") == "α>root ἐν>1 ὁ>4 δέ>2"
  expect listed_links_of("[Coord [S [V α]] [NP δὲ [N β]]]") == "α>root δὲ>3 β>1"
}

test "a supplied word's link doesn't depend on whether its spelling is listed" {
  expect listed_links_of("[S [NP *δέ [N α]] [V β]]") == "(supplied: δέ)>1 α>2 β>root"
}
