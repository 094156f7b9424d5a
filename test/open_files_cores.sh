#!/usr/bin/env bash
set -e
# Under a limit on open files, the built program, $PROGRAM, has to give on any number of cores what
# it gives on one. It runs in an empty folder.

printf 'language Quill\n  files .ql\n' > languages
for folder in $(seq 200); do
  mkdir -p "tree/$folder"
  for file in 1 2 3 4 5; do echo x > "tree/$folder/$file.ql"; done
done

for limit in 16 12; do
  found=$(ulimit -n $limit; STET_CORES=4 "$PROGRAM" -l languages --csv tree 2>&1 | tail -n 1)
  [ "$found" = Quill,1000,1000,0,0 ] || { echo "under a limit of $limit, got $found"; exit 1; }
done

# Then each way of reading, under each limit, with and without files that the caller left open.
ln -s "$PWD/tree" linked
mkdir hard sizes
for file in $(seq 100); do echo x > "hard/$file.ql"; ln "hard/$file.ql" "hard/$file.again.ql"; done
for file in $(seq 8); do yes x | head -c 1100000 > "sizes/$file.ql"; done
yes x | head -c 9000000 > sizes/large.ql

answer() {
  code=0
  cat sizes/1.ql | (
    for number in $(seq 3 $((2 + inherited))); do eval "exec $number< languages"; done
    ulimit -n $((limit + inherited))
    STET_CORES=$1 exec timeout 20 "$PROGRAM" -l languages --as Quill --by folder --csv $paths
  ) 2> /dev/null || code=$?
  echo "exit $code"
}

for paths in tree 'linked tree/1' 'linked/1*/*' hard sizes -; do
  for inherited in 0 20; do
    for limit in $(seq 6 26) 32 64 256; do
      answer 1 > expected
      if ((limit >= 16)); then grep -q 'exit 0' expected; fi
      for cores in 2 4 128; do
        answer $cores > found
        cmp -s expected found || {
          echo "$paths differs on $cores cores, with a limit of $limit beside $inherited inherited"
          exit 1
        }
      done
    done
  done
done
