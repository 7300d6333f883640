import ./choosing { Member, choose }

fn mistake_in(text: Str) -> Text {
  _ = parse(text) catch e { return "{e.line}: {e.message}" }
  "no mistake"
}

// Applies a rule's choices to members such as "Det N:head".
fn outcome(choices: Str, members: Str) -> choosing.Outcome {
  seen = members.words().map(label => {
    (kind, role) = label.cut(':')
    Member { kinds: [kind], roles: if role is some(name) { [name] } else { [] } }
  })

  choose(parse("phrase X led by {choices}").by_kind["X"].choices, seen)
}

test "rules are read, around comments and blank lines" {
  rules = parse(
    "# mine\r\n\r\nclause S led by V,last Ptc , :predicate  # verbs\nphrase NP led by first N:head"
  )
  expect rules.by_kind.map((kind, rule) => {
    choices = rule.choices.map(choice => choice.text()).join("|")
    "{rule.line} {rule.form.name} {kind} {choices}"
  }) == ["3 clause S V|last Ptc|:predicate", "4 phrase NP first N:head"]
}

test "a bad rule is reported with its line" {
  expect mistake_in("\nNP led by N").starts_with("2: a rule begins with phrase")
  expect mistake_in("phrase NP PP led by N") == "1: expected: phrase KIND led by CHOICE, …"
  expect mistake_in("phrase NP N") == "1: expected: phrase KIND led by CHOICE, …"
  expect mistake_in("phrase NP joined by C led by N") == "1: expected: phrase KIND led by CHOICE, …"
  expect mistake_in("coordination C led by N")
    .starts_with("1: expected: coordination KIND joined by")
  expect mistake_in("coordination C joined by A B led by N").starts_with("1: expected KIND")
  expect mistake_in("phrase NP:x led by N") == "1: NP:x can't be a kind of phrase"
  expect mistake_in("phrase NP led by {each("", "N,", "N Adj")}").starts_with("1: expected choices")
  expect mistake_in("phrase NP led by {each(":", "N:", "λόγος")}").starts_with("1: expected KIND")
  expect mistake_in("phrase S led by N\nclause S led by V") == "2: S already has a rule, on line 1"
}

test "the earliest choice that matches decides" {
  expect outcome("N, Adj", "Det Adj N") == :leader(2)
  expect outcome("N, Adj", "Det Adj") == :leader(1)
  expect outcome("N, Adj", "Det P") == :no_match
}

test "two matches are a tie, unless the choice says which" {
  expect outcome("V, N, Det", "Det N N") == :tie(1)
  expect outcome("first N", "Det N N") == :leader(1)
  expect outcome("last N", "N N Det") == :leader(1)
}

test "a pattern can ask for a kind, a role or both" {
  expect outcome("N", "Det N:x") == :leader(1)
  expect outcome(":head", "N Adj:head") == :leader(1)
  expect outcome("N:head", "N Adj:head N:head") == :leader(2)
}

// Says whether the rules list a word, as it's typed in a sentence.
fn is_listed(typed: Str, rules_text: Str) -> Bool {
  parse(rules_text).lists(notation.parse("[S {typed} ω]")[0].words[0])
}

test "postpositives lines may stand anywhere, and add up" {
  text = "postpositives δέ,γάρ  # οὖν\nclause S led by V\n\tpostpositives\u{a0}δ’ , δέ"
  expect is_listed(each("δέ", "γάρ", "δ’"), text)
  expect not is_listed(each("οὖν", "postpositives"), text)
  expect parse(text).by_kind.keys() == ["S"]
}

test "a word is listed whatever its punctuation, case and encoding, and with a grave or an acute" {
  spellings = ["δέ", "δὲ", "«Δέ,", "ΔῈ·", "δ\u{1f73}", "δε\u{301}", "δε\u{300}", `\[δὲ\]`, "δέ—"]
  expect is_listed(each(spellings), "postpositives {each(spellings).replace(",", "")}")
  expect is_listed(each("ἂν", "Ἂν", "\u{1fcd}Αν", "\u{1fce}Αν"), "postpositives ἄν")
  expect is_listed(each("δ'", "δ\u{2bc}", "δ\u{1fbd}"), "postpositives δ’")
}

test "a word with another accent or breathing isn't listed, and nor is an elided form" {
  expect not is_listed(each("δε", "δ’", "οὐδέ", "οὗν", "οὔν", "τέ"), "postpositives δέ, οὖν, τε")
}

test "a supplied word is never listed" {
  expect not is_listed(each("*δέ", "*"), "postpositives δέ")
}

test "a postpositives line with no entry, or one that isn't one written word, is refused" {
  missing = ["", "# δέ", ",", "δέ,", ", δέ", "δέ,, γάρ", "·", "δέ, ’"]
  several = ["μέν τε", "δέ, μέν\u{a0}τε", "μέν—τε", "μέν] [X τε", "δέ *"]
  marked_up = ["*δέ", "[δέ]", "[N δέ]", "δέ]", "δέ\\", "δ\u{1}έ"]
  expect mistake_in("postpositives δέ\npostpositives {each(missing[..] + several + marked_up)}")
    == "2: expected single words with commas between them, as in: postpositives δέ, γάρ"
}
