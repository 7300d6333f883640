// Reads the teacher's rules, one to a line, such as `phrase NP led by N, Pron, last Adj`.
import unicode
import ./choosing { Choice, Pattern, Pick }
import ./labels { is_name }

pub table Form | pattern: Str {
  phrase       | "KIND led by CHOICE, …"
  clause       | "KIND led by CHOICE, …"
  coordination | "KIND joined by KIND, … led by CHOICE, …"
}

pub data Rule {
  form: Form,
  choices: List<Choice>,
  joiners: List<Pattern>,  // the members that are a coordination's conjunctions
  line: Int,
}

pub data Rules { by_kind: Map<Text, Rule> }
pub data BadRule { line: Int, message: Text }

pub fn parse(text: Str) -> Rules {
  var by_kind = Map<Text, Rule>()
  for at, whole_line in text.lines() {
    line = at + 1
    parts = unicode.words(whole_line.cut('#').0)
    if parts.is_empty() { continue }

    (kind, rule) = parse_rule(parts, line)
    if by_kind.get(kind) is some(earlier) {
      fail BadRule { line, message: "{kind} already has a rule, on line {earlier.line}" }
    }

    by_kind[kind] = rule
  }

  Rules { by_kind }
}

fn parse_rule(parts: [Str], line: Int) -> (Text, Rule) {
  form = Form.from_name(parts[0])
    else fail BadRule { line, message: "a rule begins with phrase, clause or coordination" }
  malformed = BadRule { line, message: "expected: {form.name} {form.pattern}" }
  (opening, some(leaders)) = "{parts.join(" ")} ".cut_text(" led by ") else fail malformed
  (naming, joining) = opening.cut_text(" joined by ")
  [_, kind] = unicode.words(naming) else fail malformed
  if (joining is not none) != (form == :coordination) { fail malformed }
  if not is_name(kind) {
    fail BadRule { line, message: "{kind} can't be a kind of phrase" }
  }

  var choices = List<Choice>(), joiners = List<Pattern>()
  for item in leaders.split(',') { choices.push(parse_choice(item, line)) }
  if joining is some(items) {
    for item in items.split(',') { joiners.push(parse_pattern(item.trim(), line)) }
  }

  (kind, Rule { form, choices, joiners, line })
}

fn parse_choice(text: Str, line: Int) -> Choice {
  match unicode.words(text) {
    [pattern] => Choice { pick: :only, pattern: parse_pattern(pattern, line) }
    ["first", pattern] => Choice { pick: :first, pattern: parse_pattern(pattern, line) }
    ["last", pattern] => Choice { pick: :last, pattern: parse_pattern(pattern, line) }
    else => fail BadRule {
      line,
      message: "expected choices with commas between them, as in: N, first Adj",
    }
  }
}

fn parse_pattern(text: Str, line: Int) -> Pattern {
  match text.cut(':') {
    (kind, none) if is_name(kind) => Pattern { kind }
    ("", some(role)) if is_name(role) => Pattern { role }
    (kind, some(role)) if is_name(kind) and is_name(role) => Pattern { kind, role }
    else => fail BadRule {
      line,
      message: "expected KIND, :ROLE or KIND:ROLE, but found \"{text}\"",
    }
  }
}
