# Reviews

## 2027-01-09, at 14b769f

Three bugs, each on uncommon input. I found no wrong link, lost word or panic.

I tried postpositives in phrases, tags, coordinations and participles' clauses, and odd lists of them;
other encodings of accents, elisions and spaces; and files that are cut short at each byte, joined,
linked, piped or named in Latin-1. 2,500 damaged copies of the example went through `outline` and
`class`. 2,000 random scores matched the best of all pairings of up to five supplied words, and 4,500
right answers with up to 16 got every link (six hit bug 3). Twenty students of 8,000 sentences took
9 s. The slowest run, at 13 s, was a class whose 400 answers each supplied eight verbs.

Every case below uses examples/rules.txt.

### Bugs

**1. A right copy of a word with ῤῥ is called miscopied, and loses its whole sentence.** Older
editions spell Acts 15:29 this way. The student types the capital's breathing and accent before it,
as U+1FCE. Run `compare`:

    teacher: [S [V Ἔῤῥωσθε]]
    student: [S [V ῎Εῤῥωσθε]]

- Right: `1 of 1 link agrees`, since by NOTES.md how accents are encoded doesn't count. `Ἔρρωσθε` and
  `῎Ερρωσθε` do agree.
- Got: `0 of 1 link agrees` and `The texts differ at word 1`. `class` gives 0% and `Miscopied:`.

**2. A label with a combining mark refuses the whole file, as if it were Greek.** The student's file
is the teacher's in decomposed form (NFD), so that ä is `a` and U+0308. Run `compare`:

    [S [N:Prädikat λόγος] [V ἦν]]

- Right: `2 of 2 links agree`. README.md allows names "in any letters but Greek", and the same two
  files agree if the role is `Subjekt`, though the student's Greek is still decomposed.
- Got: exit code 2, and `1:4: expected a label with no Greek letters`. `class` says `not read`. The
  Hindi `[N:कर्ता ὁ]` and the Thai `[V:ผู้กระทำ ἐστιν]` are refused too, and have no other way to be typed.

**3. With more than eight supplied words, a right answer can get a wrong role, with no warning.** The
student has the teacher's words, brackets and role, and adds two roles where she gave none. Run
`compare`:

    teacher: [S [V α] * * * * * [NP [N *β] [Det:article *γ]] [NP [N *δ] *ε]]
    student: [S [V α] * * * * * [NP:subject [N *β] [Det:article *γ]] [NP [N *δ] [Det:attribute *ε]]]

- Right: `10 of 10 links agree` and exit code 0, as with one `*` fewer in each. README.md checks a
  role only where she gave one, and allows a poor pairing only for a wrong answer. By rule 7 of
  NOTES.md, a score past the limit that isn't full says that it may be too low.
- Got: `10 of 10 links agree, 1 of them with another role`, a row that says the student made γ an
  attribute of δ, no warning, and exit code 1.

### For the owner to decide

These follow README.md, NOTES.md or a ticket, or could fairly be wanted, but each could hurt. The
first, fourth and fifth add `postpositives δέ, γάρ, δ’` to the rules.

1. **A bare δέ directly inside a coordination is a conjunct, though it's listed.** In
   `[S [Coord [N Πέτρος] δὲ [Conj καὶ] [N Ἰωάννης]] [V εἶπον]]`, δὲ is a conjunct of Πέτρος, so the
   student who types it where it stands still loses a link. In `[Conj καὶ] γὰρ [N Ἰωάννης]`, καὶ
   depends on γὰρ too, with or without the list. Should a bare listed word go to its clause here?
2. **A role on the leading conjunct is neither printed nor graded.** If you write
   `[S [Coord [N:subject Πέτρος] [Conj καὶ] [N Ἰωάννης]] [V εἶπον]]`, a student with `[N:object Πέτρος]`
   is marked perfect. The same role on Ἰωάννης is kept. Should a role that's dropped be reported?
3. **`outline --phrases` parts only the leading one of coordinated verb phrases.** In
   `[S [Coord [VP [V ἔλαβεν] [N:object ἄρτον]] [Conj καὶ] [VP [V ἔδωκεν] [Pron:object αὐτὸν]]]]`, ἄρτον
   has a line as the object and αὐτὸν has none. John 3:16 in examples/teacher.txt shows it too.
4. **A small difference of spelling costs a whole sentence.** A student's `δέ` for your `δὲ` is
   miscopied, though the list counts them as one word. So is `δ̓` for `δ’`, where the elision is the
   combining U+0313, and the entry `δ’` doesn't cover that form.
5. **A list that's parted by another mark, with no space, lists nothing.** `postpositives δέ;γάρ` is
   accepted as one word, and so are `δέ·γάρ` and `δέ/γάρ`. No link moves, and nothing says why.
6. **A written word can vanish into a supplied one.** `[S [V ἦν] *—τότε]` prints `(supplied: —τότε)`,
   since the dash has no letter before it, and τότε has no position. `*ἦν,τότε` does the same.

## 2027-01-09, at 1739ddf

A second review of the same code, so the findings above still stand. Two more bugs, both small. I found
no link that goes against the rules, and no panic.

I tried outlines of mixed coordinations, slips in typing the markup, skipped and repeated answers, and
closed input and output. Three checks against answers worked out apart found nothing: 6,480 respellings
of the polytonic letters all matched; 6,000 random scores broke their ties by roles and then by total,
as NOTES.md says; and each of 9,011 unanalyzed sentences had its own report at the right line and
column, with LF, CR LF or CR. The slowest run, at 4 s, was 8,000 reported sentences on one line. One
coordination of 8,000 clauses took about a second or less, flat or nested.

Every case below uses examples/rules.txt.

### Bugs

**1. An outline says that a finished clause is interrupted, and gives it another conjunct's words.**
The last command of John 5:8 is one word, so it's typed with no `[S` of its own. Run `outline`:

    [Coord [S [V Ἔγειρε]] [S [V ἆρον] [NP τὸν [N κράβαττόν] σου]] [Conj καὶ] [V περιπάτει]]

- Right: no `…`, and καὶ περιπάτει isn't shown as part of the first clause. By README.md, `…` shows
  where a clause is interrupted, and this one closes after Ἔγειρε. `links` makes ἆρον and περιπάτει
  conjuncts alike, and `[S [V περιπάτει]]` gives `6-7  conjunct → 1  καὶ περιπάτει`.
- Got, with exit code 0, and likewise where the last conjunct is a `[VP …]`:

      1    main          Ἔγειρε …
      2-5  conjunct → 1  ἆρον τὸν κράβαττόν σου
      6-7  continues 1   … καὶ περιπάτει

**2. In a decomposed file, a breathing and accent before a bracket become a word.** This is rare. The
student types `[S ῎[V Εστιν] θεός]`, and the file is saved in decomposed form (NFD), so that ῎ is U+1FBF
and U+0301. Run `compare` against the teacher's `[S [V Ἔστιν] θεός]`.

- Right: `2 of 2 links agree`, as with the same file undecomposed, where ῎ is U+1FCE. By NOTES.md, how
  accents are encoded doesn't count, and a mark that's typed against a bracket joins its word.
- Got: `0 of 2 links agree` and `The texts differ at word 1`. `links` numbers the sign as word 1, and
  so moves every other word's position, with exit code 0.

### For the owner to decide

These follow README.md, NOTES.md or a ticket, or could fairly be wanted, but each could hurt. The
likeliest come first. The second and fifth add `postpositives δέ` to the rules.

1. **A period after a sentence's last bracket refuses the whole file.** One
   `[S πάντοτε [V χαίρετε]].` makes a student `not read`, with `this stands outside any sentence's
   brackets`. NOTES.md doesn't list this refusal, and says that a mark at either end of a sentence
   joins the nearest word. Should it join here too?
2. **A listed δέ in a word's own bracket costs the whole sentence.** Against your
   `[S [Pron:subject ὁ] δὲ [V εἶπεν]]`, a student's `[S [Pron:subject ὁ δὲ] [V εἶπεν]]` gets 0 of 3,
   since `there's no rule for Pron`. If NP's rule ends in `word`, `[NP:subject ὁ δὲ]` is a tie, and with
   `last word`, δὲ is the subject. Should a listed word be passed over when a leader is chosen?
3. **Some slips in the markup change the links with no report, even in your own file.**
   - A space in a label, as in `[NP :subject ὁ [N Ἰησοῦς]]`, makes `:subject` a written word. So does
     `[NP @a …]` with `@a`, and the pieces aren't joined.
   - A kind that no rule names is passed over, so καλός leads `[NP ὁ [Noun ποιμὴν] ὁ [Adj καλός]]`.
   - One tag on two phrases of a clause merges them, so αὐτοῖς depends on λόγον in
     `[S [NP@a [N λόγον]] [V ἔδωκεν] [@a καλὸν] [NP@a [Pron αὐτοῖς]] δὲ [@a πᾶσιν]]`.
4. **Without titles, `class` can name a student for the wrong mistake.** One who skips the first of
   three sentences and misspells a word of the third is `Miscopied:` under the first and `Missing:`
   under the third. `compare` never shows the misspelled word. That's the third round of pairing, but
   it goes against rule 11 of NOTES.md.
5. **Listing δέ takes it from the second of two coordinated verbs.** In
   `[S [Coord [VP [V ζητεῖτε]] [VP [V εὑρίσκετε] δὲ οὐδέν]]]`, δὲ depends on εὑρίσκετε without the list,
   and on ζητεῖτε with it.
6. **A role's case counts.** A student's `:Subject` for your `:subject` is `another role`, though case
   doesn't count in words or titles. Neither README.md nor NOTES.md says so.
7. **Joining files can lose a sentence, with exit code 0.** If the first ends in a comment with no line
   end, the second's first line becomes part of that comment, even after a byte order mark. Joined
   rules are refused at such a mark, with `a rule begins with phrase, clause or coordination`.
8. **A noun that's coordinated with a participle's phrase is outlined by their order.** As the subject
   of a clause, `οἱ οὐρανοὶ καὶ οἱ ἐν αὐτοῖς σκηνοῦντες` gives οἱ οὐρανοὶ an indented line, as if it were a
   clause. The other way round, οἱ οὐρανοὶ is on the participle's line.
9. **Two more edges of what counts as the same text.** `ἡμέρᾳ` passes as a copy of `ἡμέραι`, since an iota
   subscript counts as an iota. But `’Ιησοῦς` is a miscopy of `Ἰησοῦς` if its breathing is typed as U+2019,
   U+02BC or U+0313.
