#!/bin/sh
set -e
# However a file is given on standard input, and however else it's reached, the built program,
# $PROGRAM, has to count each of its lines once. It runs in an empty folder.

cat > languages <<'EOF'
language Quill
  line_comment //
EOF

mkdir folder linked
ln -s folder/file soft

# Takes the numbers of code and comment lines to expect, and the paths to count.
expect_lines() {
  expected="0: Total $(($1 + $2)) $1 $2 0"
  shift 2
  code=0
  "$PROGRAM" -l languages --as Quill "$@" > out || code=$?
  found="$code: $(tail -n 1 out | tr -s ' ')"
  if [ "$found" != "$expected" ]; then
    echo "$* $redirect $file, after $skipped of $lines lines: expected $expected, got $found"
    exit 1
  fi
}

# Runs a command with the file on standard input, once the caller has read some lines of it.
with_input() {
  if [ "$redirect" = '<' ]; then exec 3< "$file"; else exec 3<> "$file"; fi
  head -n "$skipped" <&3 > /dev/null
  "$@" <&3
}

# Small and large files are read in different ways, as are those with hard links.
for lines in 3 1000000; do
  { echo '// first'; yes 'some code' | head -n $((lines - 1)); } > folder/file
  cp folder/file linked/file
  ln -f linked/file hard

  for redirect in '<' '<>'; do
    for skipped in 0 1 "$lines"; do
      for file in folder/file linked/file; do
        # By itself, standard input is just what's left of the file.
        comments=$((skipped == 0))
        with_input expect_lines $((lines - skipped - comments)) "$comments" -
        with_input expect_lines $((lines - skipped - comments)) "$comments" - -

        if [ "$file" = folder/file ]; then link=soft; else link=hard; fi
        for name in "$file" "${file%/*}" "$link" /dev/stdin; do
          with_input expect_lines $((lines - 1)) 1 - "$name"
          with_input expect_lines $((lines - 1)) 1 "$name" -
        done

        # Another file with the same text is no repeat.
        if [ "$file" = folder/file ]; then other=linked; else other=folder; fi
        with_input expect_lines $((2 * lines - 1 - skipped - comments)) $((1 + comments)) - "$other"
      done
    done
  done
done
