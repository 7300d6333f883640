// The names that brackets and rules share. Both are composed (NFC) as they're read, so that a name
// is the same however it's encoded.
import unicode
import ./words { is_combining }

// A word that has no bracket of its own counts as this kind.
pub const word_kind: Text = "word"

// `NP:subject` has the kind NP and the role subject.
pub data Label { kind: Text, role: Text? = none }

pub fn Label.text(self) -> Text {
  if @role is some(role) { "{@kind}:{role}" } else { @kind }
}

// Reads what follows a bracket's `[`, which is a label, a tag or both, as in `NP:subject@a`.
pub fn parse(typed: Str) -> (Label?, Text?)? {
  claim if result is some((label, tag)) { label is not none or tag is not none }

  composed = unicode.nfc(typed)
  (named, tag) = composed.cut('@')
  if tag is some(name) and not is_name(name) { return none }
  if named.is_empty() and tag is not none { return (none, tag) }

  (kind, role) = named.cut(':')
  if not is_name(kind) or (role is some(name) and not is_name(name)) { return none }

  (Label { kind, role }, tag)
}

// Says whether `text` can be a kind, a role or a tag. Greek letters are ruled out so that a
// forgotten label, as in `[ὁ λόγος]`, can't swallow the first word.
pub fn is_name(text: Str) -> Bool {
  var follows_letter = false
  for c in text.chars {
    if unicode.script(c) == :greek { return false }
    if follows_letter and is_combining(c) { continue }

    follows_letter = unicode.is_letter(c)
    if not follows_letter and c is not '0'..='9' | '-' | '_' | '\'' { return false }
  }

  not text.is_empty()
}

expect is_name("NP") and is_name("Präd-2") and is_name("V'")
expect not is_name("") and not is_name("ὁ") and not is_name("NPὁ") and not is_name("N:x")
