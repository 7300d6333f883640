// Reads the teacher's rules, one to a line, such as `phrase NP led by N, Pron, last Adj`.
import unicode
import ./choosing { Choice, Pattern, Pick }
import ./labels { is_name }

pub type Form = phrase | clause
pub data Rule { form: Form, choices: List<Choice>, line: Int }
pub data Rules { by_kind: Map<Text, Rule> }
pub data BadRule { line: Int, message: Text }

pub fn parse(text: Str) -> Rules {
  var by_kind = Map<Text, Rule>()
  for at, whole_line in text.lines() {
    line = at + 1
    parts = unicode.words(whole_line.cut('#').0)
    if parts.is_empty() { continue }

    (kind, rule) = parse_rule(parts, line)
    if by_kind.get(kind) is some(earlier) {
      fail BadRule { line, message: "{kind} already has a rule, on line {earlier.line}" }
    }

    by_kind[kind] = rule
  }

  Rules { by_kind }
}

fn parse_rule(parts: [Str], line: Int) -> (Text, Rule) {
  form = Form.from_name(parts[0])
    else fail BadRule { line, message: "a rule begins with phrase or clause" }
  [_, kind, "led", "by", ..] = parts
    else fail BadRule { line, message: "expected: {form.name} KIND led by CHOICE, …" }
  if not is_name(kind) {
    fail BadRule { line, message: "{kind} can't be a kind of phrase" }
  }

  var choices = List<Choice>()
  for item in parts[4..].join(" ").split(',') { choices.push(parse_choice(item, line)) }

  (kind, Rule { form, choices, line })
}

fn parse_choice(text: Str, line: Int) -> Choice {
  match unicode.words(text) {
    [pattern] => Choice { pick: :only, pattern: parse_pattern(pattern, line) }
    ["first", pattern] => Choice { pick: :first, pattern: parse_pattern(pattern, line) }
    ["last", pattern] => Choice { pick: :last, pattern: parse_pattern(pattern, line) }
    else => fail BadRule {
      line,
      message: "expected choices with commas between them, as in: N, first Adj",
    }
  }
}

fn parse_pattern(text: Str, line: Int) -> Pattern {
  match text.cut(':') {
    (kind, none) if is_name(kind) => Pattern { kind }
    ("", some(role)) if is_name(role) => Pattern { role }
    (kind, some(role)) if is_name(kind) and is_name(role) => Pattern { kind, role }
    else => fail BadRule {
      line,
      message: "expected KIND, :ROLE or KIND:ROLE, but found \"{text}\"",
    }
  }
}
