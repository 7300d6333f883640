// Writes the joined phrases as plain brackets, or else the problems.
fn joined(text: Str) -> Text {
  sentence = notation.parse(text)[0]
  nodes = join(sentence).nodes catch refusal {
    return refusal.problems.map(problem => problem.message).join("; ")
  }

  var texts = sentence.words.map(word => word.shown())
  for node in nodes[texts.size..] {
    inside = node.members.map(member => texts[member]).join(" ")
    texts.push("[{node.label.text()} {inside}]")
  }

  texts[texts.size - 1]
}

test "brackets without tags keep their shape" {
  text = "[S [V ἐδάκρυσεν] [NP:subject ὁ [N Ἰησοῦς]]]"
  expect joined(text) == text
}

test "pieces with one tag become one phrase" {
  expect joined("[S [NP@a ὁ] δὲ [NP:subject@a Ἰησοῦς] εἶπεν]")
    == "[S [NP:subject ὁ Ἰησοῦς] δὲ εἶπεν]"
  expect joined("[S [A@1 α] [B@2 β] [@1 γ] [@2 δ] [@1 ε]]") == "[S [A α γ ε] [B β δ]]"
}

test "a phrase belongs where its labeled piece stands" {
  expect joined("[S [@a πολλοὺς] σύ [VP ἔχεις [NP@a φίλους]]]")
    == "[S [VP [NP πολλοὺς φίλους] ἔχεις] σύ]"
  expect joined("[S [NP@a πολλοὺς] [VP ἔχεις [@a φίλους]]]") == "[S [NP πολλοὺς φίλους] [VP ἔχεις]]"
}

test "a phrase can interrupt its own member, and pieces can stand in pieces" {
  expect joined("[S@a [PP ἐν [@a δὲ] ἀρχῇ] ἦν]") == "[S [PP ἐν ἀρχῇ] δὲ ἦν]"
  expect joined("[S [A@a [B@b α]] β [A@a [B@b γ] δ]]") == "[S [A [B α γ] δ] β]"
}

test "tags that don't make a phrase are reported" {
  expect joined("[S [A@a α] [@b β]]")
    == "@a has no other piece in this sentence; @b has no other piece in this sentence"
  expect joined("[S [@a α] [@a β]]") == "no piece of @a has a label; no piece of @a has a label"
  expect joined("[S [A@a α] [B@a β]]") == "@a is labeled both A and B"
  expect joined("[S [A:x@a α] [A:y@a β]]") == "@a is labeled both A:x and A:y"
  expect joined("[S [A@a α] [B β [A@a γ]]]")
    .starts_with("the labeled pieces of @a stand in different")
}

test "a phrase inside itself is reported" {
  expect joined("[@a [S@a α]]") == "the tags put @a inside itself"
  expect joined("[S α [@a [B [A@a β]]]]") == "the tags put @a inside itself"
  expect joined("[S α [@a [B@b β]] [@b [A@a γ]]]")
    == "the tags put @b inside itself; the tags put @a inside itself"
}

test "a phrase with no words is reported" {
  expect joined("[S α [V]]") == "[V] has no words of its own"
  expect joined("[S [A@a α] [B [@a β]]]") == "[B] has no words of its own"
}

test "a tagged piece with nothing in it is reported" {
  expect joined("[S [NP@a πνεύματι] βαπτισθήσεσθε [@a] ἁγίῳ]") == "[@a] has no words of its own"
  expect joined("[S [NP@a] πνεύματι βαπτισθήσεσθε [@a ἁγίῳ]]") == "[NP@a] has no words of its own"
}
