import ./notation { parse, words_of }

test "a dash between two words parts them" {
  expect words_of("[S ἀφιέναι ἁμαρτίας—τότε ὅ,τι]") == "1=ἀφιέναι 2=ἁμαρτίας— 3=τότε 4=ὅ,τι"
  expect words_of("[S α–—β,—«γ»]") == "1=α–— 2=β,— 3=«γ»"
}

test "a star supplies only the word before a dash" {
  expect words_of("[S *ἐστίν—τότε]") == "s1=(supplied: ἐστίν—) 1=τότε"
}

test "a hyphen parts nothing, and nor does a dash that lacks a letter on one side" {
  expect words_of("[S α-β —γ δ— 16–17 ε—ʼ]") == "1=α-β 2=—γ 3=δ— 4=16–17 5=ε—ʼ"
}

type Use = letter | dash | other

table Sign | typed: Str | use: Use {
  alpha    | "α"        | :letter
  accented | "ι\u{300}" | :letter
  em_dash  | "—"        | :dash
  en_dash  | "–"        | :dash
  hyphen   | "-"        | :other
  comma    | ","        | :other
  quote    | "«"        | :other
  elision  | "\u{2bc}"  | :other
  digit    | "7"        | :other
  escaped  | `\[`       | :other
}

test "a word parts just where a run of dashes has letters on both sides, as at a space" (
  signs: List<Sign>,
) {
  var typed = "", spaced = ""
  for at, sign in signs {
    typed += sign.typed
    spaced += sign.typed
    if sign.use == :dash
        and signs[..at].any(other => other.use == :letter)
        and signs[at..].any(other => other.use == :letter)
        and signs[at + 1].use != :dash {
      spaced += " "
    }
  }

  (opening, closing) = each(("ω ", " ω"), ("[N ω]", "[N ω]"), ("ω [N *", "]"))
  found = parse("[S {opening}{typed}{closing}]")[0]
  wanted = parse("[S {opening}{spaced}{closing}]")[0]
  expect found.words == wanted.words and found.holders == wanted.holders

  // Nothing but those spaces parts it.
  if not spaced.contains(" ") { expect parse("[S ω *{typed}]")[0].words.size == 2 }
}
