#!/bin/sh
set -e
# If the built program, $PROGRAM, has a pipe to count and is given one that it won't count, it has to
# refuse at once, since one program may be writing to both. It runs in an empty folder.
. "$(dirname "$0")/helpers.sh"
time_limit=10

printf 'language Quill\n  files .ql\n' > languages
mkfifo a.gen.ql k.ql u.zz

# Takes the pipe that has to be named in the refusal, and the program's arguments.
expect_refusal() {
  pipe=$1
  shift
  expect_same "$*" '2: ' "$(run "$@")"
  expect_same "$*" ": codecount: $pipe" "$(cat out): $(cut -d : -f 1,2 err)"
}

# Nothing writes to the pipes that are counted, just as if their writer were waiting for the others.
expect_refusal a.gen.ql --exclude .gen.ql a.gen.ql k.ql
expect_refusal u.zz u.zz k.ql
{ echo x | timeout 20 tee a.gen.ql; } | {
  expect_refusal a.gen.ql --as Quill --exclude .gen.ql a.gen.ql -
  cat a.gen.ql - > /dev/null
}

# Then every mix of names. Those that begin with the same digit are one pipe, and 0 is standard
# input. A name is counted if it ends in .ql but not .gen.ql, unless it's 3.ql, which can't be read.
mkfifo 1.ql 2.ql
mkfifo -m 200 3.ql
ln -s 1.ql 1.gen.ql
ln 1.ql 1.zz
ln 2.ql 2.gen.ql
ln -s /dev/stdin 0.ql
ln -s /dev/null device.ql
ln -s /dev/zero device.gen.ql
echo x > file.ql
echo x > file.gen.ql
names='- 0.ql 1.ql 1.gen.ql 1.zz 2.ql 2.gen.ql device.ql device.gen.ql file.ql file.gen.ql gone.gen.ql'

# Root may read anything, unless it gives that up.
modest=
if [ -r 3.ql ]; then modest='setpriv --bounding-set=-dac_override,-dac_read_search'; fi
if $modest test ! -r 3.ql; then names="$names 3.ql"; else modest=; fi

check_mix() {
  counted= lines=0 failed=0 refused=
  for name; do
    case $name in
      [012].ql) case $counted in *$name*) ;; *) counted="$counted $name" lines=$((lines + 1)) ;; esac ;;
      - | *.zz | 3.ql) failed=1 ;;
    esac
  done

  case " $* " in *' file.ql '*) lines=$((lines + 1)) ;; esac
  for name; do
    case $name in -) pipe=0 ;; [0-9]*) pipe=${name%%.*} ;; *) continue ;; esac
    case $counted in '' | *$pipe.ql*) ;; *) refused="${refused}codecount: $name;" ;; esac
  done

  expected="$failed: Total $lines $lines 0 0"
  if [ -n "$refused" ]; then
    expected="2: $refused"
  else
    timeout 10 sh -c 'for pipe; do [ $pipe = 0.ql ] || echo x > $pipe; done' - $counted &
  fi

  found=$(echo x | launcher=$modest run --exclude .gen.ql "$@")
  wait
  case $found in 2:*) found="$found$(cut -d : -f 1,2 err | tr '\n' ';')" ;; esac
  expect_same "$*" "$expected" "$found"
}

for first in $names; do
  for second in $names; do
    for third in '' 0.ql 1.ql 2.gen.ql; do check_mix $first $second $third; done
  done
done

# A pipe that's left out is still counted if it's also standard input.
timeout 20 sh -c 'echo x > a.gen.ql' &
timeout 10 "$PROGRAM" -l languages --as Quill --csv --exclude .gen.ql a.gen.ql - < a.gen.ql > out
wait
printf 'language,lines,code,comment,blank\nQuill,1,1,0,0\n' | diff - out
