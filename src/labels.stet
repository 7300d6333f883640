// The names that brackets and rules share.
import unicode

// A word that has no bracket of its own counts as this kind.
pub const word_kind: Text = "word"

// `NP:subject` has the kind NP and the role subject.
pub data Label { kind: Text, role: Text? = none }

pub fn Label.text(self) -> Text {
  if @role is some(role) { "{@kind}:{role}" } else { @kind }
}

// Says whether `text` can be a kind, a role or a tag. Greek letters are ruled out so that a
// forgotten label, as in `[ὁ λόγος]`, can't swallow the first word.
pub fn is_name(text: Str) -> Bool {
  not text.is_empty() and text.char_list().all(c => is_name_char(c))
}

fn is_name_char(c: Char) -> Bool {
  c is '0'..='9' | '-' | '_' | '\'' or (unicode.is_letter(c) and unicode.script(c) != :greek)
}

expect is_name("NP") and is_name("Präd-2") and is_name("V'")
expect not is_name("") and not is_name("ὁ") and not is_name("NPὁ") and not is_name("N:x")
