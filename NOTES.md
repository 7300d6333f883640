# Notes

## Open questions
SPEC.md is a brief, so these were decided without the teacher. README.md has the details.
- **What does her markup look like?** No sample came with the brief, so the brackets, the tags and
  the rules file are this program's own. Files that she already has may need converting.
- **Should a sentence with a reported phrase still get links?** It gets none, since they would rest
  on a guess. The file's other sentences are still printed.
- **Should the program supply a missing verb by itself?** It doesn't. She writes the implied word,
  and a clause without one is reported if her rule asks for a verb.

## Rules that must always hold
1. Every word that I wrote appears exactly once, spelled as I wrote it and at its original position.
2. A sentence's links form one tree: one word depends on nothing, and all the others lead up to it.
3. An implied word is always marked as supplied, and never takes a written word's position.
4. My rules choose each leading word. Where they can't, the phrase is reported and nothing is guessed.
5. The pieces that a tag joins count as one phrase, whatever stands between them.
6. A student is judged by the links alone: other brackets that give my links are right, and a word
   that depends on something else is always shown.
