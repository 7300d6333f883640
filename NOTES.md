# Notes

"I" is the teacher. README.md gives the markup, the rules and the commands, and this page adds to it.

## Rules that must always hold
1. Every word that I wrote appears exactly once, spelled as I wrote it and at its original position.
   So does every mark of my text, and punctuation moves no word's position, in a sentence or outside it.
2. An implied word is always marked as supplied, and never takes a written word's position.
3. Whether Greek text and labels are saved composed or decomposed changes no position, link or score,
   and gets no file refused.
4. A sentence's links form one tree: one word depends on nothing, and all the others lead up to it.
5. My rules choose each leading word. Where they can't, the phrase is reported and nothing is guessed.
6. The pieces that a tag joins count as one phrase, whatever stands between them.
7. Listing a word as a postpositive changes no unlisted word's link, and no word's role.
8. A student is judged by the links alone: other brackets that give my links are right, and a word
   that depends on something else is always shown.
9. How a supplied word is spelled never changes how many links agree. Nor does where it's typed,
   so long as its links stay the same and neither of us supplies more than eight words in the
   sentence. Past that limit, no link or role is marked wrong without a warning that the score may
   be too low.
10. Each sentence in my file or the student's is paired once, or else named. If both files have a text
    once, those two sentences are paired, whatever else is skipped, added, moved or retitled.
11. In a class, each student's score is the one that `compare` gives, whoever else is in the class and
    in whatever order. A student's file that can't be read changes nobody else's.
12. The class's report names each student for every mistake that `compare` shows for them, and for no
    other. A word's `missed` is the number of students named for it, each once.

## Other rules that a user would notice

### Reading a file
- A line ends at LF, CR, CR LF, a form feed or a word processor's line break, in every file.
- Unbalanced brackets, a bad label, a control character, a `*` or `#` inside a word, or a sentence
  with no written word refuse the whole file.
- An empty bracket or a bad tag is reported like a phrase, for its sentence alone. So is a tag that's
  used only once, since it's likely a typing mistake.
- A combining mark in a kind, role or tag has to stand on a letter. Such names are printed composed (NFC).
- Outside a sentence, a bare `*` is never punctuation and a bare `=` always begins a title. A comment
  needs a space after a mark there too, so `].# note` is refused. A byte order mark is ignored, even in
  a run of marks.

### Words and marks
- Punctuation that stands alone isn't a word, and nor is a combining accent with no letter. Typed
  against just one neighbor's bracket, such a run of marks joins the written word on that side.
  Otherwise it parts before its first opening mark, such as `«` or `(`: the marks before that join the
  written word before, and the rest join the next. At either end of a sentence it all joins the
  nearest written word.
- A decomposed `≠` is punctuation, and doesn't begin a title.
- The letters on each side of a dash needn't touch it, so `λέγει·—«ἔρχου»` is two words. A digit isn't
  a letter, so `16–17` is one. In `*ἐστίν—τότε` only the first is supplied, as with a space.

### Links, roles and outlines
- The program never supplies a word by itself. I write an implied verb by hand, and a clause without
  one is reported if my rule asks for a verb.
- `first` and `last` go by where each member begins.
- A word's role is that of the largest phrase that it leads, whether it's typed there or taken from a
  member. A rule names a role if any of its choices has it, used or not. A report quotes roles as typed.
- A word outside a coordination that modifies all of it depends on the coordination's leading word,
  so its link doesn't say whether it's shared.
- In an outline, a coordination with a clause among its conjuncts counts as a clause itself, whichever
  member leads it. So in `[Coord [Coord [V …] [S …]] [V …]]` all three have their own lines.

### Postpositives
- An entry of `postpositives` is read as a word in a sentence is, and has to be one written word. So
  `δέ—γάρ`, `*δέ`, `[δέ]`, a mark alone and the empty entry after a last comma are refused. A comma
  always ends an entry, and an entry may be repeated.
- A listed word that leads a phrase takes the phrase's other words with it, since their links stay.
- Only a phrase with a `clause` rule is a clause to a listed word, so a coordination of clauses isn't
  one. A listed word that leads the smallest clause around it doesn't go on to the next clause out.

### The same spelling
- Titles and supplied words match whatever their case and however their accents are encoded. A title's
  punctuation counts, and a supplied word's doesn't. In neither does a grave match an acute, or a last
  breathing an apostrophe, so a misplaced `*ἐστὶν` for my `*ἐστίν` is two mistakes.
- A breathing that's typed before a word is its first letter's, unless the word begins with a consonant
  other than ρ, or already has a breathing on that letter or its diphthong.
- In an elision, a breathing ends a word even if punctuation follows it, or its letter has an iota
  subscript, but not if an accent follows it. Only a Greek letter counts as a consonant.

### Pairing and scoring sentences
- Two sentences with no title don't have the same title, so they can't pair in the first round.
- A sentence that's miscopied, missing or reported earns none of its links. It has no warning about
  eight supplied words, since nothing in it is estimated.
- A sentence that only the student has, or that's reported in my file, is named and left out of the
  score. If every sentence has a title, the student's extras that share one are together.

### Scoring supplied words
- Where several pairings of the supplied words make the most links agree, roles decide, then the
  smaller total, then spelling, then the order in which they were typed.
- If either of us has more than eight supplied words in a sentence, those with the same written
  dependents are paired first. If more than eight are still left, the pairing is an estimate.
- A supplied word that only the student has counts as one more link, which doesn't agree. Besides the
  total, spelling can change which words and roles are shown.
- A misplaced phrase of several supplied words is one mistake however it's spelled, and the links
  inside it still count. So do those in a phrase of other supplied words that has the same links.

### A class
- Paths and names are the same only if they're typed the same. So `anna.txt` and `./anna.txt` are two
  students, and `Anna` isn't `anna`. A file that isn't read still has a name, which can clash with
  another.
- A dot that begins a file's name doesn't begin an extension, so `.anna` is named `.anna`. A name is
  printed as it is, even if it has a comma or a control character.
- Any one student's file may be `-`, for standard input. That student is named `-`.
- Answers that read alike share a row, even if one `as conjunct` is a role that's typed `:conjunct`.
- A student who supplies an extra word isn't right in that sentence, even with no word missed.
- The message for a student's file that isn't read comes where that student's reports would. If no
  student's file is read, my sentences are still listed, each as `0 of 0 right`.
