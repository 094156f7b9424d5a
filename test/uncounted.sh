#!/bin/sh
set -e
# If the built program, $PROGRAM, has a pipe to count and is given one that it won't count, it has to
# refuse at once, since one program may be writing to both. It runs in an empty folder.

printf 'language Quill\n  files .ql\n' > languages
mkfifo a.gen.ql k.ql u.zz

# Takes the pipe that has to be named in the refusal, and the program's arguments.
expect_refusal() {
  pipe=$1
  shift
  code=0
  timeout 10 "$PROGRAM" -l languages "$@" > out 2> err || code=$?
  found="$code: $(cat out): $(cut -d : -f 1,2 err)"
  [ "$found" = "2: : codecount: $pipe" ] || { echo "$*: expected a refusal, got $found"; exit 1; }
}

# Nothing writes to the pipes that are counted, just as if their writer were waiting for the others.
expect_refusal a.gen.ql --exclude .gen.ql a.gen.ql k.ql
expect_refusal u.zz u.zz k.ql
{ echo x | timeout 20 tee a.gen.ql; } | {
  expect_refusal a.gen.ql --as Quill --exclude .gen.ql a.gen.ql -
  cat a.gen.ql - > /dev/null
}
