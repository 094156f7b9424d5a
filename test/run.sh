#!/bin/sh
set -e
# Tries the built program, $PROGRAM, on real files and pipes. It runs in an empty folder.
. "$(dirname "$0")/helpers.sh"

describe_quill
printf 'a = "/*"\n// b\n\n' > a.ql
expect_total 0 '3 1 1 1' a.ql
expect_total 1 '3 1 1 1' a.ql missing.ql
grep -q 'missing.ql: no such file or folder' err

# A pipe can deliver a byte-order mark or a marker in pieces.
{ printf '\357'; sleep 0.2; printf '\273\277/'; sleep 0.2; printf '* a\n'; } |
  expect_total 0 '1 0 1 0' --as Quill -
grep -q ':1: warning: comment is still open' err

# A warning that can't be written doesn't change the exit code.
echo '/*' > open.ql
"$PROGRAM" -l languages open.ql > out 2>&-
"$PROGRAM" -l languages open.ql > out 2> /dev/full

# The first chunk ends in the middle of the marker.
printf '%65535s/* a\n*/\n' '' > edge.ql
expect_total 0 '2 0 2 0' edge.ql

# In a folder, links aren't followed and pipes aren't read. A link that's named is followed.
mkdir tree tree/empty
cp a.ql tree/a.ql
cp a.ql "tree/$(printf 'not\377utf8').ql"
ln tree/a.ql tree/hard.ql
ln -s ../edge.ql tree/soft.ql
ln -s . tree/loop
mkfifo tree/pipe.ql
expect_total 0 '6 2 2 2' tree
expect_total 0 '2 0 2 0' tree/soft.ql

# A file that standard input is redirected from is still counted only once.
expect_total 0 '3 1 1 1' --as Quill a.ql - < a.ql
expect_total 0 '3 1 1 1' --as Quill - /dev/stdin - < a.ql
expect_total 0 '6 2 2 2' --as Quill tree - < tree/a.ql
expect_total 0 '3 1 1 1' --as Quill a.ql - <> a.ql

# So is a pipe that has another name. Two readers would cut some line in two.
yes 'code here' | head -n 3000000 | expect_total 0 '3000000 3000000 0 0' --as Quill - /dev/stdin
{ echo '/*'; yes a | head -n 3000000; } | expect_total 0 '3000001 0 3000001 0' --as Quill /dev/stdin -
grep -q '^/dev/stdin:1: warning' err

# The rest of a file that's been partly read doesn't stand for the whole of it, or add to it.
{ read -r _; expect_total 0 '2 0 1 1' --as Quill -; } < a.ql
{ read -r _; expect_total 0 '3 1 1 1' --as Quill - a.ql; } < a.ql

# Files in a folder can have a byte-order mark, be empty, or have a marker at the edge of a chunk.
mkdir direct
printf '\357\273\277// a\n' > direct/mark.ql
: > direct/empty.ql
cp edge.ql direct
expect_total 0 '3 0 3 0' direct
expect_total 0 '9 2 5 2' direct tree direct/ ./tree

# A pipe can end just where a block does, and a marker can lie across two blocks.
printf '%131071s\n' '' | expect_total 0 '1 0 0 1' --as Quill -
printf '%131071s/* a\n*/\n' '' | expect_total 0 '2 0 2 0' --as Quill -
expect_total 0 '0 0 0 0' --as Quill - < /dev/null
expect_total 1 '0 0 0 0' --as Quill - < direct
grep -q "standard input: it's a folder" err

# One program can write to two pipes at once.
mkfifo both
yes code | head -n 500000 | tee both | STET_CORES=2 expect_total 0 '1000000 1000000 0 0' --as Quill - both

# Even on one core.
yes code | head -n 500000 | timeout 20 tee both |
  STET_CORES=1 time_limit=20 expect_total 0 '1000000 1000000 0 0' --as Quill - both

# Pipes that can't all be open at once are refused, and don't leave it waiting for their writer.
mkdir pipes
(cd pipes; mkfifo $(seq 100))
timeout 20 sh -c 'for pipe in pipes/*; do echo code > "$pipe"; done' &
found=$(ulimit -n 64; time_limit=10 run --as Quill pipes/*)
kill $! 2> /dev/null || true
expect_same '100 pipes under a limit of 64' '2: ' "$found"
[ ! -s out ]
grep -q 'raise the limit on open files' err
