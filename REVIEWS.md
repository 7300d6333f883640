# Reviews

## 2027-01-09, at 14b769f

Three bugs, each on uncommon input. I found no wrong link, lost word or panic.

I tried postpositives in phrases, tags, coordinations and participles' clauses, and odd lists of them;
other encodings of accents, elisions and spaces; and files that are cut short at each byte, joined,
linked, piped or named in Latin-1. 2,500 damaged copies of the example went through `outline` and
`class`. 2,000 random scores matched the best of all pairings of up to five supplied words, and 4,500
right answers with up to 16 got every link (six hit bug 3). Twenty students of 8,000 sentences took
9 s. The slowest run, at 13 s, was a class whose 400 answers each supplied eight verbs.

Every case below uses examples/rules.txt.

### Bugs

**1. A right copy of a word with ῤῥ is called miscopied, and loses its whole sentence.** Older
editions spell Acts 15:29 this way. The student types the capital's breathing and accent before it,
as U+1FCE. Run `compare`:

    teacher: [S [V Ἔῤῥωσθε]]
    student: [S [V ῎Εῤῥωσθε]]

- Right: `1 of 1 link agrees`, since by NOTES.md how accents are encoded doesn't count. `Ἔρρωσθε` and
  `῎Ερρωσθε` do agree.
- Got: `0 of 1 link agrees` and `The texts differ at word 1`. `class` gives 0% and `Miscopied:`.

**2. A label with a combining mark refuses the whole file, as if it were Greek.** The student's file
is the teacher's in decomposed form (NFD), so that ä is `a` and U+0308. Run `compare`:

    [S [N:Prädikat λόγος] [V ἦν]]

- Right: `2 of 2 links agree`. README.md allows names "in any letters but Greek", and the same two
  files agree if the role is `Subjekt`, though the student's Greek is still decomposed.
- Got: exit code 2, and `1:4: expected a label with no Greek letters`. `class` says `not read`. The
  Hindi `[N:कर्ता ὁ]` and the Thai `[V:ผู้กระทำ ἐστιν]` are refused too, and have no other way to be typed.

**3. With more than eight supplied words, a right answer can get a wrong role, with no warning.** The
student has the teacher's words, brackets and role, and adds two roles where she gave none. Run
`compare`:

    teacher: [S [V α] * * * * * [NP [N *β] [Det:article *γ]] [NP [N *δ] *ε]]
    student: [S [V α] * * * * * [NP:subject [N *β] [Det:article *γ]] [NP [N *δ] [Det:attribute *ε]]]

- Right: `10 of 10 links agree` and exit code 0, as with one `*` fewer in each. README.md checks a
  role only where she gave one, and allows a poor pairing only for a wrong answer. By rule 7 of
  NOTES.md, a score past the limit that isn't full says that it may be too low.
- Got: `10 of 10 links agree, 1 of them with another role`, a row that says the student made γ an
  attribute of δ, no warning, and exit code 1.

### For the owner to decide

These follow README.md, NOTES.md or a ticket, or could fairly be wanted, but each could hurt. The
first, fourth and fifth add `postpositives δέ, γάρ, δ’` to the rules.

1. **A bare δέ directly inside a coordination is a conjunct, though it's listed.** In
   `[S [Coord [N Πέτρος] δὲ [Conj καὶ] [N Ἰωάννης]] [V εἶπον]]`, δὲ is a conjunct of Πέτρος, so the
   student who types it where it stands still loses a link. In `[Conj καὶ] γὰρ [N Ἰωάννης]`, καὶ
   depends on γὰρ too, with or without the list. Should a bare listed word go to its clause here?
2. **A role on the leading conjunct is neither printed nor graded.** If you write
   `[S [Coord [N:subject Πέτρος] [Conj καὶ] [N Ἰωάννης]] [V εἶπον]]`, a student with `[N:object Πέτρος]`
   is marked perfect. The same role on Ἰωάννης is kept. Should a role that's dropped be reported?
3. **`outline --phrases` parts only the leading one of coordinated verb phrases.** In
   `[S [Coord [VP [V ἔλαβεν] [N:object ἄρτον]] [Conj καὶ] [VP [V ἔδωκεν] [Pron:object αὐτὸν]]]]`, ἄρτον
   has a line as the object and αὐτὸν has none. John 3:16 in examples/teacher.txt shows it too.
4. **A small difference of spelling costs a whole sentence.** A student's `δέ` for your `δὲ` is
   miscopied, though the list counts them as one word. So is `δ̓` for `δ’`, where the elision is the
   combining U+0313, and the entry `δ’` doesn't cover that form.
5. **A list that's parted by another mark, with no space, lists nothing.** `postpositives δέ;γάρ` is
   accepted as one word, and so are `δέ·γάρ` and `δέ/γάρ`. No link moves, and nothing says why.
6. **A written word can vanish into a supplied one.** `[S [V ἦν] *—τότε]` prints `(supplied: —τότε)`,
   since the dash has no letter before it, and τότε has no position. `*ἦν,τότε` does the same.
