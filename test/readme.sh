#!/bin/sh
# Runs each command that README.md shows after a $, and expects just the output that's shown under it.
set -eu
project=$(cd "$(dirname "$0")/.." && pwd)
mkdir tmp
ln -s "$PROGRAM" tmp/phrases
ln -s "$project/examples" examples

# An example's output goes on to the next command or the end of its block, less any last blank line.
awk '
  /^    \$ / { name = "example" ++count; blanks = ""; print substr($0, 7) > (name ".sh"); next }
  name == "" { next }
  /^$/ { blanks = blanks "\n"; next }
  /^    / { print blanks substr($0, 5) > (name ".expected"); blanks = ""; next }
  { name = "" }
' "$project/README.md"

for example in example*.sh; do
  # A report or a student's mistake makes the exit code 1.
  sh "$example" > printed 2>&1 || [ $? = 1 ] || { cat "$example" printed; exit 1; }
  diff "${example%.sh}.expected" printed || { cat "$example"; exit 1; }
done
