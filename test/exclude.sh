#!/bin/sh
set -e
# Tries --exclude in the built program, $PROGRAM, on real names, links and pipes, and with many
# patterns on a large tree. It runs in an empty folder.
. "$(dirname "$0")/helpers.sh"
time_limit=60

printf 'language Quill\n  files .ql\n' > languages

# Names that aren't UTF-8 match by their own bytes, though they look alike when they're printed.
mkdir odd
one=$(printf '\376') other=$(printf '\377')
echo a > "odd/$one.ql"
printf 'a\nb\n' > "odd/$other.ql"
printf 'a\nb\nc\nd\n' > "odd/a.$one.ql"
expect_code_lines 6 --exclude "$one.ql" odd
expect_code_lines 6 --exclude "$one.ql" odd/*
expect_code_lines 3 --exclude ".$one.ql" odd
expect_code_lines 3 --exclude ".$one.ql" odd/*

# A link goes by its own name, even if it leads nowhere.
mkdir vendor
echo a > vendor/a.ql
ln -s vendor ours
ln -s loop loop
expect_code_lines 1 --exclude vendor --exclude loop vendor// loop ours
expect_code_lines 0 --exclude ours ours/
expect_code_lines 1 --exclude vendor vendor/.

# Standard input is counted even if it comes from a file that's left out.
expect_code_lines 1 --as Quill --exclude a.ql vendor/a.ql vendor - < vendor/a.ql

# With no pipe to count, those that are left out aren't waited for, and take no room under the limit
# on open files.
mkdir pipes
(cd pipes; mkfifo $(seq -f %g.old.ql 100))
echo a > pipes/live.ql
(ulimit -n 64; expect_code_lines 1 --exclude .old.ql pipes/*)

# 50,000 files, of which 10,000 have a pattern each, and 10,000 are in a folder that's left out.
for folder in 0 1 2 3 vendor; do mkdir -p "tree/$folder"; done
awk 'BEGIN {
  for (n = 0; n < 50000; n++) {
    name = "tree/" (n % 5 < 4 ? n % 5 : "vendor") "/" n ".ql"
    print "a" > name
    close(name)
  }
}'
patterns=$(seq -f --exclude=%g.ql 0 5 49999)
expect_code_lines 30000 --exclude vendor $patterns tree
expect_code_lines 30000 --exclude vendor $patterns tree/* tree/0/*
