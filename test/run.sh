#!/bin/sh
# Runs the built program, $PROGRAM, on the examples and on very large inputs.
set -eu
examples=$(dirname "$0")/../examples
rules=$examples/rules.txt

# Runs a command with those rules, keeps its output in out and err, and checks its exit code.
expect_exit() {
  expected=$1
  shift
  code=0
  "$PROGRAM" "$@" --rules "$rules" > out 2> err || code=$?
  [ "$code" = "$expected" ] || { echo "$*: expected exit $expected, got $code: $(head err)"; exit 1; }
}

expect_line() {
  grep -qxF -- "$1" out || { echo "expected the line '$1' in: $(tail out)"; exit 1; }
}

repeat() {
  awk -v count="$1" -v text="$2" 'BEGIN { for (i = 0; i < count; i++) print text }'
}

expect_exit 0 links "$examples/teacher.txt"
expect_line '  6  ἁγίῳ           → 4 πνεύματι'
expect_exit 0 outline - < "$examples/teacher.txt"
expect_line '  6-10    cause → s1      ὅτι αὐτοὶ τὸν θεὸν ὄψονται.'
expect_exit 1 compare "$examples/teacher.txt" "$examples/student.txt"
expect_line 'Total: 49 of 50 links agree, 1 of them with another role'
expect_exit 2 links missing

# A folder or a broken link among the students doesn't stop the marking.
mkdir folder
ln -s nowhere broken
expect_exit 2 class "$examples/teacher.txt" folder/ broken "$examples/student.txt"
expect_line 'folder: not read'
expect_line 'broken: not read'
expect_line 'student: 98%, 49 of 50 links agree, 1 of them with another role'

# Output that's lost isn't a success.
if [ -w /dev/full ]; then
  code=0
  "$PROGRAM" links "$examples/teacher.txt" --rules "$examples/rules.txt" > /dev/full 2> err || code=$?
  [ "$code" = 3 ] || { echo "a full disk: expected exit 3, got $code"; exit 1; }
  code=0
  "$PROGRAM" class "$examples/teacher.txt" missing --rules "$examples/rules.txt" > /dev/full 2> err || code=$?
  [ "$code" = 3 ] || { echo "a full disk and a missing student: expected exit 3, got $code"; exit 1; }
fi

# More words than the New Testament has.
repeat 40000 '[S [NP:subject@a ὁ] δὲ [@a [N Ἰησοῦς]] [V *ἦν] ἐκεῖ.]' > long
expect_exit 0 compare long long
expect_line 'Total: 200,000 of 200,000 links agree'

# As many sentences with no titles, answered backwards and with the first one skipped.
awk 'BEGIN { for (i = 1; i <= 40000; i++) print "[S [V α" i "] β—γ]" }' > hers
awk 'BEGIN { for (i = 40000; i > 1; i--) print "[S [V α" i "] β γ]" }' > theirs
expect_exit 1 compare hers theirs
expect_line 'Total: 119,997 of 120,000 links agree'
expect_exit 1 class hers theirs hers
expect_line 'theirs: 99%, 119,997 of 120,000 links agree'
expect_line 'Sentence 40000: 2 of 2 right'

# A very large class.
mkdir class
awk 'BEGIN { for (i = 1; i <= 2000; i++) { file = "class/" i; print "[S α [V β]]" > file; close(file) } }'
echo '[S [V α] β]' > short
expect_exit 1 class short class/*
expect_line 'Sentence 1: 0 of 2,000 right'
[ "$(grep -c ' 2,000  ' out)" -eq 2 ]

# Many words that only dashes part.
{ echo '[S [V α]'; repeat 100000 'β—,—' | tr -d '\n'; echo 'γ]'; } > dashes
expect_exit 0 links dashes
[ "$(wc -l < out)" -eq 100003 ]

# One sentence, nested far deeper than a stack could follow.
{ repeat 100000 '[NP α [N'; echo 'β'; repeat 100000 ']]'; } > deep
expect_exit 0 links deep
[ "$(wc -l < out)" -eq 100002 ]
expect_exit 0 outline deep

# A misplaced phrase of supplied words, just as deep, and spelled another way.
supplied() { repeat 50000 "[NP [N *$1] *$1"; echo '*'; repeat 50000 ']'; }
{ echo '[S [V α] [NP [N β]'; supplied γ; echo '] δ]'; } > hers
{ echo '[S [V α] β [NP [N δ]'; supplied ε; echo ']]'; } > theirs
expect_exit 1 compare hers theirs
expect_line 'Total: 100,003 of 100,004 links agree'

# A long sentence in which nearly every word is missed.
{ echo '[S [V α]'; repeat 100000 'β'; echo 'γ]'; } > hers
{ echo '[S α'; repeat 100000 'β'; echo '[V γ]]'; } > theirs
expect_exit 1 class hers theirs hers
[ "$(grep -c ' theirs$' out)" -eq 100002 ]

# Many sentences on one line, with marks between them, and very long runs of marks at both ends.
{ repeat 100000 '«'; repeat 40000 '[S [V ἦν] χαρὰ]·«'; echo '[S α]'; repeat 100000 '»'; } | tr -d '\n' > theirs
{ repeat 40000 '[S [V ἦν] χαρά]'; echo '[S α]'; } > hers
expect_exit 0 compare hers theirs
expect_line 'Total: 80,001 of 80,001 links agree'

# One clause, at the bottom of very deep coordinations, makes a clause of every conjunct.
{ repeat 100000 '[Coord'; echo '[S α]'; repeat 100000 '[Conj καὶ] [V β]]'; } > deep
expect_exit 0 outline deep
[ "$(grep -c ' conjunct → 1  καὶ β$' out)" -eq 100000 ]

# The rest have very many words listed.
rules=listing
{ cat "$examples/rules.txt"; awk 'BEGIN { for (i = 1; i <= 20000; i++) print "postpositives δέ, ω" i }'; } > listing

# The long file again, answered without its tags.
repeat 40000 '[S [NP:subject ὁ δὲ [N Ἰησοῦς]] [V *ἦν] ἐκεῖ.]' > untagged
expect_exit 0 compare long untagged
expect_line 'Total: 200,000 of 200,000 links agree'

# A listed word at every depth of one sentence.
{ echo '[S [V α]'; repeat 100000 '[NP δὲ [N'; echo 'β'; repeat 100000 ']]'; echo ']'; } > deep
expect_exit 0 links deep
[ "$(grep -c ' δὲ  *→ 1 α$' out)" -eq 100000 ]
expect_exit 0 outline --phrases deep
