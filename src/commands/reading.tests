// How every command reads a file: its line ends, its titles and the marks around its sentences.
import server/scenarios { CommandResult }
import /src/main { example_rules, refused, run_tool, verses }

test "a comment doesn't swallow the line after a word processor's line break" with scenarios {
  expect run_tool("outline -r rules -", input: "[S [V ἦν] # note\u{2028}ὁ λόγος\n]")
    == CommandResult { stdout: "Sentence 1\n  1-3  main  ἦν ὁ λόγος\n" }
}

test "whatever ends the lines of the files, they're read alike" with scenarios {
  line_end = each("\r\n", "\r", "\u{b}", "\u{c}", "\u{85}", "\u{2028}", "\u{2029}")
  rules_text = "# mine\n{example_rules}\n{each("", "\nphrase")}"
  text = "# week 1\n{verses}\n\n[S [V α] # note\nβ]\n{each("[X α β]", "]")}"
  expected = run_tool("links -r rules -", rules: rules_text, input: text)
  (other_rules, other_text) = (rules_text.replace("\n", line_end), text.replace("\n", line_end))
  expect run_tool("links -r rules -", rules: other_rules, input: other_text) == expected
}

test "a reference after a sentence doesn't title the next one" with scenarios {
  input = "[S [V ἐδάκρυσεν] [NP:subject ὁ [N Ἰησοῦς]].] = John 11:35\n[S πάντοτε [V χαίρετε].]\n"
  expect run_tool("links -r rules -", input: input)
    == refused("-:1:46: a title needs a line of its own")
}

test "joined files are read, though each begins with a byte order mark" with scenarios {
  input = "\u{feff}= Dashes\n[S [V ἀφιέναι] ἁμαρτίας—τότε ὅ,τι]\n"
    + "\u{feff}= Marks\n[S [V λέγει]·«[S:object [V ἔρχου]]»]\n"
  stdout = """
    Dashes
      1  ἀφιέναι    root
      2  ἁμαρτίας—  → 1 ἀφιέναι
      3  τότε       → 1 ἀφιέναι
      4  ὅ,τι       → 1 ἀφιέναι

    Marks
      1  λέγει·   root
      2  «ἔρχου»  → 1 λέγει·  object

    """
  expect run_tool("links -r rules -", input: input) == CommandResult { stdout }
}

test "punctuation that touches a sentence joins its nearest written word" with scenarios {
  hers = """
    [S πάντοτε [V χαίρετε]].
    [S [V λέγει]]·«[S [V ἔρχου]]»
    [S [Adj:predicate μακάριοι] [V *εἰσίν]];
    """
  stdout = """
    Sentence 1
      1  πάντοτε   → 2 χαίρετε.
      2  χαίρετε.  root

    Sentence 2
      1  λέγει·  root

    Sentence 3
      1  «ἔρχου»  root

    Sentence 4
      1   μακάριοι;          → s1 (supplied: εἰσίν)  predicate
      s1  (supplied: εἰσίν)  root

    """
  expect run_tool("links -r rules teacher", hers) == CommandResult { stdout }
}

test "punctuation that touches a sentence doesn't refuse a student's file" with scenarios {
  files: [(Str, [u8])] = [
    ("anna.txt", "[S πάντοτε [V χαίρετε]].\n"),
    ("ben.txt", "[S πάντοτε [V χαίρετε]].ἀμήν\n"),
    ("cleo.txt", "«[S πάντοτε [V χαίρετε]].»  # done\n"),
    ("dora.txt", "[S πάντοτε [V χαίρετε]]\n---\n"),
  ]
  stdout = """
    anna: 100%, 2 of 2 links agree
    ben: not read
    cleo: 100%, 2 of 2 links agree
    dora: not read

    1 Thess 5:16: 2 of 2 right

    """
  stderr = """
    ben.txt:1:24: this stands outside any sentence's brackets
    dora.txt:2:1: this stands outside any sentence's brackets

    """
  hers = "= 1 Thess 5:16\n[S πάντοτε [V χαίρετε].]\n"
  expect run_tool("class -r rules teacher anna.txt ben.txt cleo.txt dora.txt", hers, files)
    == CommandResult { exit_code: 2, stdout, stderr }
}

test "a comment that touches a sentence's last mark refuses the file" with scenarios {
  expect run_tool("links -r rules teacher", "[S [V σιώπα]]\n[S πάντοτε [V χαίρετε]].# note\n")
    == refused(
      `teacher:2:25: a # needs a space before it to begin a comment. For a written one, type \#`
    )
}
