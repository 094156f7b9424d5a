#!/bin/sh
set -e
# The built program, $PROGRAM, has to finish with the right counts however a pipe's text arrives,
# however many pipes and cores it has, and in whatever order one program writes to those pipes. It
# runs in an empty folder.
. "$(dirname "$0")/helpers.sh"
time_limit=20

describe_quill

# A pipe can deliver a byte-order mark or a marker in pieces.
{ printf '\357'; sleep 0.2; printf '\273\277/'; sleep 0.2; printf '* a\n'; } |
  expect_total 0 '1 0 1 0' --as Quill -
grep -q ':1: warning: comment is still open' err

# A pipe can end just where a block does, and a marker can lie across two blocks.
printf '%131071s\n' '' | expect_total 0 '1 0 0 1' --as Quill -
printf '%131071s/* a\n*/\n' '' | expect_total 0 '2 0 2 0' --as Quill -

# One program can write to two pipes at once.
mkfifo both
yes code | head -n 500000 | tee both |
  STET_CORES=2 expect_total 0 '1000000 1000000 0 0' --as Quill - both

# Even on one core.
yes code | head -n 500000 | timeout 20 tee both |
  STET_CORES=1 expect_total 0 '1000000 1000000 0 0' --as Quill - both

# The rest of the cases use this text, which is more than a pipe holds. It leaves a comment open, so
# each input shows up in the warnings.
{ yes 'some code, on a line of fifty bytes or thereabouts' | head -n 40000; echo '/*'; } > text
mkfifo 1 2 3 4 5 6 7

# Takes the order of writing, and the pipes. Standard input is the pipe named 1, if it's read at all.
write_pipes() {
  order=$1
  shift
  case $order in
    together) timeout 20 tee "$@" < text > /dev/null ;;
    forward) for pipe in "$@"; do timeout 20 cp text "$pipe"; done ;;
    backward) for pipe in $(printf '%s\n' "$@" | sort -r); do timeout 20 cp text "$pipe"; done ;;
  esac
}

for cores in 1 2 3; do
  for count in 1 2 3 4 7; do
    for first in 1 -; do
      for order in together forward backward; do
        rest=$(seq 2 "$count")
        if [ "$first" = - ]; then
          # Opening a pipe waits for its other end, so `cat` does that while the program runs.
          feed='timeout 20 cat 1'
        else
          feed=true
        fi

        write_pipes "$order" 1 $rest &
        found=$($feed | STET_CORES=$cores run --as Quill "$first" text $rest)
        wait

        inputs=$((count + 1))
        expected="0: Total $((40001 * inputs)) $((40000 * inputs)) $inputs 0"
        expected="$expected: $(printf '%s:40001 ' "$first" text $rest)"
        found="$found: $(cut -d : -f 1,2 err | tr '\n' ' ')"
        expect_same "$count pipes written $order, on $cores cores" "$expected" "$found"
      done
    done
  done
done
