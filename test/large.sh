#!/bin/sh
set -e
# Runs large inputs through the built program, $PROGRAM. It runs in an empty folder.
. "$(dirname "$0")/helpers.sh"

describe_quill
echo '  embed Quill <% %>' >> languages

repeat() { yes "$2" | head -n "$1"; }

# Over a gigabyte of ordinary lines, and then one line of 300 MB.
repeat 60000000 'total = price("/* per item") + tax;
  // A comment, with "a quote.
' | expect_total 0 '60000000 20000000 20000000 20000000' --as Quill -
head -c 300000000 /dev/zero | expect_total 0 '1 1 0 0' --as Quill -

# Comments and embedded languages that are a million deep.
{ repeat 1000000 '/*'; repeat 1000000 '*/'; echo code; } |
  expect_total 0 '2000001 1 2000000 0' --as Quill -
[ ! -s err ]
{ repeat 1000000 '<%'; echo '%>'; } | expect_total 0 '1000001 1000001 0 0' --as Quill -
[ "$(wc -l < err)" -eq 1 ]
grep -q '999999 times' err

# A large file is read in pieces, and some of these begin inside a string, a comment or deep nesting.
{
  echo '<%'
  repeat 1000000 'code'
  echo '"'; repeat 1000000 '// a string'; echo '"'
  repeat 1000000 '/* a'; repeat 1000000 'a */'
  echo '<% /*'; repeat 1000000 'comment'
} > pieces
expect_total 0 '5000004 2000004 3000000 0' --as Quill pieces
[ "$(cut -d : -f 2 err | paste -s -d ,)" = 1,4000004 ]
expect_total 0 '5000004 2000004 3000000 0' --as Quill - < pieces
[ "$(cut -d : -f 2 err | paste -s -d ,)" = 1,4000004 ]

# Files that are read at the same time don't affect one another, and their warnings stay in order.
mkdir many
for number in $(seq 10000 14999); do
  printf 'code\n/* open\n' > "many/$number.ql"
  echo "many/$number.ql:2"
done > expected
expect_total 0 '10000 5000 5000 0' --as Quill many
cut -d : -f 1,2 err | cmp - expected

# A marker of 5,001 bytes, which the text almost matches at every position.
long=$(printf '%5000s' '' | tr ' ' =)
echo "line_comment ${long}x" >> languages
{ repeat 1000 "$long$long"; echo "${long}x"; } | expect_total 0 '1001 1000 1 0' --as Quill -
