#!/bin/sh
set -e
# However a file that's marked as UTF-16 is given, the built program, $PROGRAM, has to report it
# once and count none of it. It has to count any other file. It runs in an empty folder.
. "$(dirname "$0")/helpers.sh"
time_limit=20

cat > languages <<'EOF'
language Quill
  files .ql
  block_comment /* */
EOF

echo code > other.ql
mkdir folder linked
ln -s folder/file.ql soft.ql
mkfifo pipe.ql

# Takes the name that a message would give the file, and more arguments. A file that's counted has
# $lines lines, and the last is a comment that's left open if there are several.
check() {
  name=$1
  shift
  found=$(run other.ql "$@")
  found="$found: $(sed 's/.*: warning: .*/warning/' err)"
  if [ "$lines" = refused ]; then
    expected="1: Total 1 1 0 0: codecount: $name: it's UTF-16, so convert it to UTF-8"
  elif [ "$lines" = 1 ]; then
    expected='0: Total 2 2 0 0: '
  else
    expected="0: Total $((lines + 1)) $lines 1 0: warning"
  fi

  expect_same "$* with $start and $more more lines" "$expected" "$found"
}

# Takes a way to write the file, which has to reach its end whether or not the file is refused.
check_pipes() {
  rm -f written
  { "$1" && : > written; } | check 'standard input' --as Quill -
  [ -e written ] || { echo "the writer of standard input was cut off"; exit 1; }

  "$1" > pipe.ql &
  check pipe.ql pipe.ql
  wait $! || { echo "the writer of a named pipe was cut off"; exit 1; }

  # Standard input is read another way if there's a second pipe.
  rm written
  { "$1" && : > written; } | check 'standard input' --as Quill - /dev/null
  [ -e written ] || { echo "the writer of one of two pipes was cut off"; exit 1; }
}

at_once() { cat folder/file.ql; }
split_mark() { head -c 1 folder/file.ql && sleep 0.1 && tail -c +2 folder/file.ql; }

check_each_way() {
  check folder/file.ql folder/file.ql
  check folder/file.ql --as Quill folder/file.ql
  check folder/file.ql folder
  check folder/file.ql --as Quill folder
  check linked/file.ql linked
  check 'standard input' --as Quill - < folder/file.ql
  check 'standard input' --as Quill - <> folder/file.ql
  check /dev/stdin --as Quill /dev/stdin < folder/file.ql
  check_pipes at_once
  check_pipes split_mark

  # These reach it twice.
  check folder/file.ql folder ./folder
  check soft.ql soft.ql folder
  check linked/file.ql linked hard.ql
  check 'standard input' --as Quill - folder < folder/file.ql
  check folder/file.ql --as Quill - folder <> folder/file.ql
  at_once | check 'standard input' --as Quill - /dev/stdin
}

# The sizes are those of a mark alone, one chunk, several, one that a search leaves for later, and
# one that's read in pieces. Every line has both marks, so that some chunks begin with one.
for more in 0 1 20000 300000 1500000; do
  for start in '\377\376' '\376\377' '\377' '\376\376' '\377\377\376' '\357\273\277\377\376'; do
    {
      printf "$start"
      if [ "$more" != 0 ]; then
        echo
        yes "$(printf '\377\376\377\376\377x')" | head -n $((more - 1))
        echo '/*'
      fi
    } > folder/file.ql
    cp folder/file.ql linked/file.ql
    ln -f linked/file.ql hard.ql

    case $start in
      '\377\376' | '\376\377') lines=refused ;;
      *) lines=$((more + 1)) ;;
    esac

    check_each_way

    # A file is still marked if the caller has read past the mark.
    if [ "$lines" = refused ]; then
      { head -c 2 > /dev/null; check 'standard input' --as Quill -; } < folder/file.ql
      { head -c 2 > /dev/null; check 'standard input' --as Quill - /dev/null; } < folder/file.ql
      { head -c 2 > /dev/null; check folder/file.ql --as Quill - folder; } < folder/file.ql
    fi
  done
done

# The rest of a file is an input too, with its own first bytes.
printf 'header\n\377\376a\0' > rest
start='a mark after a header' more=0 lines=refused
{ read -r _; check 'standard input' --as Quill -; } < rest

# A file that a search passes over isn't reported.
mkdir folder/.hidden
echo code > folder/file.ql
printf '\377\376a\0' | tee folder/notes.txt > folder/.hidden/file.ql
ln -s notes.txt folder/link.ql
start='files to pass over' lines=1
check none folder
