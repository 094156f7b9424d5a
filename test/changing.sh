#!/bin/sh
set -e
# While real files are saved, made and removed, the built program, $PROGRAM, has to count each file
# that stays exactly once, and say nothing. It runs in an empty folder.
. "$(dirname "$0")/helpers.sh"

printf 'language Quill\n  files .ql\n' > languages
for folder in $(seq 20); do
  mkdir -p "tree/$folder"
  for file in $(seq 50); do echo x > "tree/$folder/$file.ql"; done
done

# Small, middling and large files are read in different ways. Each of these has one line.
mkdir sizes
echo x > sizes/small.ql
truncate -s 2M sizes/middling.ql
truncate -s 9M sizes/large.ql

# Repeats a command until the file named `busy` is removed.
keep_doing() { timeout 100 sh -c "while [ -e busy ]; do $1; done" & }
: > busy
trap 'rm busy; wait' EXIT
keep_doing 'sed -i s/x/x/ tree/[0-9]*/*.ql'
keep_doing 'for file in sizes/*.ql; do cp $file new; mv new $file; done'
keep_doing 'mkdir tree/out; touch tree/build.tmp tree/out/a.ql; rm -r tree/build.tmp tree/out'

# Takes the number of lines to expect in every run, and the paths to count.
check() {
  for cores in 1 4; do
    for attempt in $(seq 30); do STET_CORES=$cores expect_code_lines "$@"; done
  done
}

check 1000 tree
check 1000 tree/[0-9]*/*.ql
check 1003 tree sizes
check 1000 tree tree/1
check 1000 tree ./tree tree/[0-9]*/*.ql
ln -s sizes linked
ln -s sizes/small.ql small.ql
check 3 sizes/* small.ql linked sizes

# The file on standard input is saved once the program is seen to be reading a slow folder. That's
# named last, so it's searched first.
mkdir given slow
truncate -s 1M $(seq -f slow/%g.ql 1000)
for paths in '- given' 'given -' '- given/a.ql' '/dev/stdin given' 'given /dev/stdin'; do
  echo x > given/a.ql
  : > out
  STET_CORES=1 "$PROGRAM" -l languages --as Quill --csv $paths slow < given/a.ql > out 2>&1 &
  until [ -s out ] || [ ! -e /proc/$! ] || ls -l /proc/$!/fd 2>&1 | grep -q /slow/; do :; done
  sed -i s/x/x/ given/a.ql
  wait $!
  printf 'language,lines,code,comment,blank\nQuill,1001,1001,0,0\n' | diff - out
done
