// What the tests of several modules share.
import ./analysis { Analysis }
import ./notation
import ./rules

pub const sample_rules: Text = """
  clause S led by V, VP
  phrase VP led by V
  phrase NP led by N, NP, S, last word
  phrase PP led by P
  coordination Coord joined by Conj, word led by first conjunct
  """

pub fn analyzed(text: Str, rules_text: Str = sample_rules) -> Analysis {
  analysis.analyze(notation.parse(text)[0], rules.parse(rules_text))
}
