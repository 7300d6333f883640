// Reads the teacher's rules, one to a line, such as `phrase NP led by N, Pron, last Adj`.
import unicode
import ./choosing { Choice, Pattern, Pick }
import ./labels { is_name }
import ./notation
import ./words { Word }

pub table Form | pattern: Str {
  phrase       | "KIND led by CHOICE, …"
  clause       | "KIND led by CHOICE, …"
  coordination | "KIND joined by KIND, … led by CHOICE, …"
}

pub data Rule {
  form: Form,
  choices: List<Choice>,
  joiners: List<Pattern>,  // the members that are a coordination's conjunctions
  line: Int,
}

pub data Rules {
  by_kind: Map<Text, Rule>,
  postpositives: Set<Text>,  // the written key of each listed word
}

pub data BadRule { line: Int, message: Text }

pub fn Rules.is_clause(self, kind: Str) -> Bool {
  @by_kind.get(kind) is some(rule) and rule.form == :clause
}

// A supplied word is never listed, or its spelling would decide its link and so a student's score.
pub fn Rules.lists(self, word: Word) -> Bool {
  word.origin == :written
    and not @postpositives.is_empty()
    and @postpositives.has(word.written_key())
}

pub fn parse(text: Str) -> Rules {
  var by_kind = Map<Text, Rule>(), postpositives = Set<Text>()
  for at, whole_line in text.lines() {
    line = at + 1
    composed = unicode.nfc(whole_line.cut('#').0)
    parts = unicode.words(composed)
    if parts.is_empty() { continue }

    if parts[0] == "postpositives" {
      for entry in parts[1..].join(" ").split(',') { postpositives.add(parse_entry(entry, line)) }
      continue
    }

    (kind, rule) = parse_rule(parts, line)
    if by_kind.get(kind) is some(earlier) {
      fail BadRule { line, message: "{kind} already has a rule, on line {earlier.line}" }
    }

    by_kind[kind] = rule
  }

  Rules { by_kind, postpositives }
}

// Returns a postpositive's key. The entry is read as a sentence, so that a word is the same thing
// in both files.
fn parse_entry(entry: Str, line: Int) -> Text {
  malformed = BadRule {
    line,
    message: "expected single words with commas between them, as in: postpositives δέ, γάρ",
  }

  sentences = notation.parse("[entry {entry} ]") catch _ { fail malformed }
  [sentence] = sentences else fail malformed
  [word] = sentence.words else fail malformed
  if sentence.brackets.size > 1 { fail malformed }
  word.written_key()
}

fn parse_rule(parts: [Str], line: Int) -> (Text, Rule) {
  form = Form.from_name(parts[0]) else fail BadRule {
    line,
    message: "a rule begins with phrase, clause, coordination or postpositives",
  }

  malformed = BadRule { line, message: "expected: {form.name} {form.pattern}" }
  (opening, some(leaders)) = "{parts.join(" ")} ".cut_text(" led by ") else fail malformed
  (naming, joining) = opening.cut_text(" joined by ")
  [_, kind] = unicode.words(naming) else fail malformed
  if (joining is not none) != (form == :coordination) { fail malformed }
  if not is_name(kind) {
    fail BadRule { line, message: "{kind} can't be a kind of phrase" }
  }

  var choices = List<Choice>(), joiners = List<Pattern>()
  for item in leaders.split(',') { choices.push(parse_choice(item, line)) }
  if joining is some(items) {
    for item in items.split(',') { joiners.push(parse_pattern(item.trim(), line)) }
  }

  (kind, Rule { form, choices, joiners, line })
}

fn parse_choice(text: Str, line: Int) -> Choice {
  match unicode.words(text) {
    [pattern] => Choice { pick: :only, pattern: parse_pattern(pattern, line) }
    ["first", pattern] => Choice { pick: :first, pattern: parse_pattern(pattern, line) }
    ["last", pattern] => Choice { pick: :last, pattern: parse_pattern(pattern, line) }
    else => fail BadRule {
      line,
      message: "expected choices with commas between them, as in: N, first Adj",
    }
  }
}

fn parse_pattern(text: Str, line: Int) -> Pattern {
  match text.cut(':') {
    (kind, none) if is_name(kind) => Pattern { kind }
    ("", some(role)) if is_name(role) => Pattern { role }
    (kind, some(role)) if is_name(kind) and is_name(role) => Pattern { kind, role }
    else => fail BadRule {
      line,
      message: "expected KIND, :ROLE or KIND:ROLE, but found \"{text}\"",
    }
  }
}
