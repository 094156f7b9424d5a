#!/usr/bin/env bash
set -e
# Under a limit on open files, the built program, $PROGRAM, has to give on any number of cores what
# it gives on one. It runs in an empty folder.

printf 'language Quill\n  files .ql\n' > languages
for folder in $(seq 200); do
  mkdir -p "tree/$folder"
  for file in 1 2 3 4 5; do echo x > "tree/$folder/$file.ql"; done
done

for limit in 16 12; do
  found=$(ulimit -n $limit; STET_CORES=4 "$PROGRAM" -l languages --csv tree 2>&1 | tail -n 1)
  [ "$found" = Quill,1000,1000,0,0 ] || { echo "under a limit of $limit, got $found"; exit 1; }
done
