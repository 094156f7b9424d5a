#!/bin/sh
set -e
# However a file is given on standard input, and however else it's reached, the built program,
# $PROGRAM, has to count each of its lines once. It runs in an empty folder.
. "$(dirname "$0")/helpers.sh"

describe_quill
mkdir folder linked
ln -s folder/file soft

# Puts $file on standard input, once the caller has read some lines of it. Takes the numbers of code
# and comment lines to expect, and the paths to count.
check() {
  totals="$(($1 + $2)) $1 $2 0"
  shift 2
  context="$redirect $file, after $skipped of $lines lines"
  if [ "$redirect" = '<' ]; then exec 3< "$file"; else exec 3<> "$file"; fi
  head -n "$skipped" <&3 > /dev/null
  expect_total 0 "$totals" --as Quill "$@" <&3
}

# Small and large files are read in different ways, as are those with hard links.
for lines in 3 1000000; do
  { echo '// first'; yes 'some code' | head -n $((lines - 1)); } > folder/file
  cp folder/file linked/file
  ln -f linked/file hard

  for redirect in '<' '<>'; do
    for skipped in 0 1 "$lines"; do
      for file in folder/file linked/file; do
        # By itself, standard input is just what's left of the file.
        comments=$((skipped == 0))
        check $((lines - skipped - comments)) "$comments" -
        check $((lines - skipped - comments)) "$comments" - -

        if [ "$file" = folder/file ]; then link=soft; else link=hard; fi
        for name in "$file" "${file%/*}" "$link" /dev/stdin; do
          check $((lines - 1)) 1 - "$name"
          check $((lines - 1)) 1 "$name" -
        done

        # Another file with the same text is no repeat.
        if [ "$file" = folder/file ]; then other=linked; else other=folder; fi
        check $((2 * lines - 1 - skipped - comments)) $((1 + comments)) - "$other"
      done
    done
  done
done
