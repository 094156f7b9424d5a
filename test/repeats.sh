#!/bin/sh
set -e
# However a file or a pipe is given on standard input, and however else it's reached, the built
# program, $PROGRAM, has to count each of its lines once. It runs in an empty folder.
. "$(dirname "$0")/helpers.sh"

describe_quill
printf 'a = "/*"\n// b\n\n' > a.ql
mkdir tree
cp a.ql tree/a.ql
cp a.ql "tree/$(printf 'not\377utf8').ql"
ln tree/a.ql tree/hard.ql
ln -s ../a.ql tree/soft.ql
ln -s . tree/loop
mkfifo tree/pipe.ql

# A file that standard input is redirected from is still counted only once.
expect_total 0 '3 1 1 1' --as Quill a.ql - < a.ql
expect_total 0 '3 1 1 1' --as Quill - /dev/stdin - < a.ql
expect_total 0 '6 2 2 2' --as Quill tree - < tree/a.ql
expect_total 0 '3 1 1 1' --as Quill a.ql - <> a.ql

# So is a pipe that has another name. Two readers would cut some line in two.
yes 'code here' | head -n 3000000 |
  expect_total 0 '3000000 3000000 0 0' --as Quill - /dev/stdin
{ echo '/*'; yes a | head -n 3000000; } |
  expect_total 0 '3000001 0 3000001 0' --as Quill /dev/stdin -
grep -q '^/dev/stdin:1: warning' err

# The rest of a file that's been partly read doesn't stand for the whole of it, or add to it.
{ read -r _; expect_total 0 '2 0 1 1' --as Quill -; } < a.ql
{ read -r _; expect_total 0 '3 1 1 1' --as Quill - a.ql; } < a.ql

# Then each way of giving a file, beside each other name for it.
mkdir folder linked
ln -s folder/file soft

# Puts $file on standard input, once the caller has read some lines of it. Takes the numbers of code
# and comment lines to expect, and the paths to count.
check() {
  totals="$(($1 + $2)) $1 $2 0"
  shift 2
  context="$redirect $file, after $skipped of $lines lines"
  if [ "$redirect" = '<' ]; then exec 3< "$file"; else exec 3<> "$file"; fi
  head -n "$skipped" <&3 > /dev/null
  expect_total 0 "$totals" --as Quill "$@" <&3
}

# Small and large files are read in different ways, as are those with hard links.
for lines in 3 1000000; do
  { echo '// first'; yes 'some code' | head -n $((lines - 1)); } > folder/file
  cp folder/file linked/file
  ln -f linked/file hard

  for redirect in '<' '<>'; do
    for skipped in 0 1 "$lines"; do
      for file in folder/file linked/file; do
        # By itself, standard input is just what's left of the file.
        comments=$((skipped == 0))
        check $((lines - skipped - comments)) "$comments" -
        check $((lines - skipped - comments)) "$comments" - -

        if [ "$file" = folder/file ]; then link=soft; else link=hard; fi
        for name in "$file" "${file%/*}" "$link" /dev/stdin; do
          check $((lines - 1)) 1 - "$name"
          check $((lines - 1)) 1 "$name" -
        done

        # Another file with the same text is no repeat.
        if [ "$file" = folder/file ]; then other=linked; else other=folder; fi
        check $((2 * lines - 1 - skipped - comments)) $((1 + comments)) - "$other"
      done
    done
  done
done
