#!/bin/sh
set -e
# Tries the built program, $PROGRAM, on real files, folders and links. It runs in an empty folder.
. "$(dirname "$0")/helpers.sh"

describe_quill
printf 'a = "/*"\n// b\n\n' > a.ql
expect_total 0 '3 1 1 1' a.ql
expect_total 1 '3 1 1 1' a.ql missing.ql
grep -q 'missing.ql: no such file or folder' err

# A warning that can't be written doesn't change the exit code.
echo '/*' > open.ql
"$PROGRAM" -l languages open.ql > out 2>&-
"$PROGRAM" -l languages open.ql > out 2> /dev/full

# The first chunk ends in the middle of the marker.
printf '%65535s/* a\n*/\n' '' > edge.ql
expect_total 0 '2 0 2 0' edge.ql

# In a folder, links aren't followed and pipes aren't read. A link that's named is followed.
mkdir tree tree/empty
cp a.ql tree/a.ql
cp a.ql "tree/$(printf 'not\377utf8').ql"
ln tree/a.ql tree/hard.ql
ln -s ../edge.ql tree/soft.ql
ln -s . tree/loop
mkfifo tree/pipe.ql
expect_total 0 '6 2 2 2' tree
expect_total 0 '2 0 2 0' tree/soft.ql

# Files in a folder can have a byte-order mark, be empty, or have a marker at the edge of a chunk.
mkdir direct
printf '\357\273\277// a\n' > direct/mark.ql
: > direct/empty.ql
cp edge.ql direct
expect_total 0 '3 0 3 0' direct
expect_total 0 '9 2 5 2' direct tree direct/ ./tree

# Standard input can be a device, but not a folder.
expect_total 0 '0 0 0 0' --as Quill - < /dev/null
expect_total 1 '0 0 0 0' --as Quill - < direct
grep -q "standard input: it's a folder" err
