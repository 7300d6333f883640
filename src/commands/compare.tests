// What `compare` prints: which sentences it pairs, and how it grades their roles.
import server/scenarios { CommandResult }
import /src/main { run_tool }

test "a skipped sentence doesn't cost the later ones" with scenarios {
  hers = """
    [S [V ἐδάκρυσεν] [NP:subject ὁ [N Ἰησοῦς]].]
    [S [V μνημονεύετε] [NP:object τῆς [N γυναικὸς] Λώτ].]
    [S πάντοτε [V χαίρετε].]
    """
  theirs = """
    [S [V μνημονεύετε] [NP:object τῆς [N γυναικὸς] Λώτ].]
    [S πάντοτε [V χαίρετε].]
    """
  stdout = """
    Sentence 1: 0 of 3 links agree
      The student doesn't have this sentence.

    Sentence 2: 4 of 4 links agree

    Sentence 3: 2 of 2 links agree

    Total: 6 of 9 links agree

    """
  compared = run_tool("compare -r rules teacher -", hers, input: theirs)
  expect compared.stdout == stdout and compared.exit_code == 1
}

test "sentences pair by title and text, then by text, then by title" with scenarios {
  hers = """
    = John 11:35
    [S [V ἐδάκρυσεν] [NP:subject ὁ [N Ἰησοῦς]].]
    = 1 Thess 5
    [S πάντοτε [V χαίρετε].]
    = 1 Thess 5
    [S ἀδιαλείπτως [V προσεύχεσθε].]
    = Luke 17:32
    [S [V μνημονεύετε] [NP:object τῆς [N γυναικὸς] Λώτ].]
    = Rom 1:17a
    [S [NP:subject ὁ [Adj δίκαιος]] [PP [P ἐκ] πίστεως] [V ζήσεται]]
    = Rom 1:17b
    [S [NP:subject ὁ [Adj δίκαιος] [PP [P ἐκ] πίστεως]] [V ζήσεται]]
    """
  theirs = """
    = Rom 1:17b
    [S [NP:subject ὁ [Adj δίκαιος] [PP [P ἐκ] πίστεως]] [V ζήσεται]]
    = 1 Thess 5
    [S ἀδιαλείπτως [V προσεύχεσθε].]
    = Jn 11.35
    [S [V ἐδάκρυσεν] [NP:subject ὁ [N Ἰησοῦς]].]
    = Mark 4:39
    [S [V σιώπα]]
    = Luke 17:32
    [S [V μνημονεύετε] [NP:object τῆς [N γυναικὸς]].]
    """
  stdout = """
    John 11:35: 3 of 3 links agree

    1 Thess 5: 0 of 2 links agree
      The student doesn't have this sentence.

    1 Thess 5: 2 of 2 links agree

    Luke 17:32: 0 of 4 links agree
      The texts differ at word 4: the teacher has Λώτ., and the student has no more.

    Rom 1:17a: 0 of 5 links agree
      The student doesn't have this sentence.

    Rom 1:17b: 5 of 5 links agree

    Mark 4:39: left out, as only the student has it

    Total: 10 of 21 links agree (1 sentence left out)

    """
  compared = run_tool("compare -r rules teacher -", hers, input: theirs)
  expect compared.stdout == stdout and compared.exit_code == 1
}

test "a reported sentence pairs by its text, and a repeated text pairs in order" with scenarios {
  hers = """
    [S [V ἐδάκρυσεν] [NP:subject ὁ [N Ἰησοῦς]].]
    [S [NP:subject ὁ [Adj δίκαιος]] [PP [P ἐκ] πίστεως] [V ζήσεται]]
    [S πάντοτε [V χαίρετε].]
    [S [NP:subject ὁ [Adj δίκαιος] [PP [P ἐκ] πίστεως]] [V ζήσεται]]
    """
  theirs = """
    [S πάντοτε χαίρετε]
    [S [NP:subject ὁ [Adj δίκαιος]] [PP [P ἐκ] πίστεως] [V ζήσεται]]
    [S [NP:subject ὁ [Adj δίκαιος] [PP [P ἐκ] πίστεως]] [V ζήσεται]]
    """
  stdout = """
    Sentence 1: 0 of 3 links agree
      The student doesn't have this sentence.

    Sentence 2: 5 of 5 links agree

    Sentence 3: 0 of 2 links agree
      The student's sentence wasn't analyzed.

    Sentence 4: 5 of 5 links agree

    Total: 10 of 15 links agree

    """
  compared = run_tool("compare -r rules teacher -", hers, input: theirs)
  expect compared.stdout == stdout and compared.exit_code == 1
}

test "a role on a phrase's leading member is graded as the phrase's" with scenarios {
  hers = """
    = A
    [S [V ἐδάκρυσεν] [NP ὁ [N:subject Ἰησοῦς]]]
    = B
    [S [V μνημονεύετε] [NP:object τῆς [N γυναικὸς] Λώτ].]
    """
  theirs = """
    = A
    [S [V ἐδάκρυσεν] [NP:object ὁ [N Ἰησοῦς]]]
    = B
    [S [V μνημονεύετε] [NP τῆς [N:object γυναικὸς] Λώτ]]
    """
  stdout = """
    A: 3 of 3 links agree, 1 of them with another role
         word    teacher                   student
      3  Ἰησοῦς  → 1 ἐδάκρυσεν as subject  → 1 ἐδάκρυσεν as object

    B: 4 of 4 links agree

    Total: 7 of 7 links agree, 1 of them with another role

    """
  compared = run_tool("compare -r rules teacher -", hers, input: theirs)
  expect compared.stdout == stdout and compared.exit_code == 1
}

test "a role on the leading conjunct isn't graded, and a role's case counts" with scenarios {
  hers = """
    = on the leading conjunct
    [S [Coord [N:subject Πέτρος] [Conj καὶ] [N Ἰωάννης]] [V εἶπον]]
    = a role's case
    [S [V ἐδάκρυσεν] [N:subject Ἰησοῦς]]
    """
  theirs = """
    = on the leading conjunct
    [S [Coord [N:object Πέτρος] [Conj καὶ] [N Ἰωάννης]] [V εἶπον]]
    = a role's case
    [S [V ἐδάκρυσεν] [N:Subject Ἰησοῦς]]
    """
  stdout = """
    on the leading conjunct: 4 of 4 links agree

    a role's case: 2 of 2 links agree, 1 of them with another role
         word    teacher                   student
      2  Ἰησοῦς  → 1 ἐδάκρυσεν as subject  → 1 ἐδάκρυσεν as Subject

    Total: 6 of 6 links agree, 1 of them with another role

    """
  expect run_tool("compare -r rules teacher student", hers, [("student", theirs)])
    == CommandResult { exit_code: 1, stdout }
}
