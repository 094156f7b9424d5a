#!/usr/bin/env bash
set -e
# However many pipes are named, and whatever else takes up the limit on open files, the built
# program, $PROGRAM, has to count them all or refuse before opening any. It runs in an empty folder.
. "$(dirname "$0")/helpers.sh"
time_limit=20

printf 'language Quill\n  files .ql\n' > languages
mkdir pipes folder
(cd pipes; mkfifo $(seq 1500))
for number in $(seq 200); do echo code > "folder/$number.ql"; done
ln -s "$PWD/pipes" linked

# Names $count pipes under $limit, with $cores cores and $inherited more files open. One program
# writes a line to each in turn. Takes the outcome to expect, which may be `either`, the number of
# lines in the other arguments, and those arguments.
check() {
  expected=$1 lines=$((count + $2))
  shift 2
  pipes=$(seq -f "$folder/%g" "$count")
  order=$(seq -f pipes/%g "$count" | "$arrange")
  timeout 30 sh -c 'for pipe; do echo code > "$pipe"; done' - $order &
  found=$(echo code | (
    for number in $(seq 20 $((19 + inherited))); do eval "exec $number< languages"; done
    ulimit -n "$limit"
    STET_CORES=$cores run --as Quill $pipes "$@"
  ))

  found="$found: $(head -n 3 err)"
  case $found in
    "0: Total $lines $lines 0 0: ") found=counted ;;
    "2: : codecount: "*"raise the limit on open files"*)
      # The writer is still waiting at its first pipe, so that has its line.
      [ "$(timeout 20 head -n 1 "${order%%$'\n'*}")" != code ] || found=refused ;;
  esac
  kill $! 2> /dev/null || true
  wait

  case $expected/$found in
    counted/counted | refused/refused | either/counted | either/refused) ;;
    *)
      echo "$count pipes in $folder, a limit of $limit, $cores cores and $inherited inherited:"
      echo "expected $expected, got $found"
      exit 1 ;;
  esac
}

# Each number of pipes around the limit. A margin of 20 is allowed, and 3 are standard streams.
limit=64
for cores in 1 4 64; do
  for inherited in 0 25; do
    room=$((limit - inherited))
    for count in $(seq $((room - 22)) "$room"); do
      outcome=either
      if ((count <= room - 20)); then outcome=counted; fi
      if ((count > room - 3)); then outcome=refused; fi

      folder=pipes arrange=cat check "$outcome" 0
      folder=linked arrange=tac check "$outcome" 201 - folder folder/*
    done
  done
done

# Pipes that can't all be open at once are refused, and don't leave it waiting for their writer.
folder=pipes arrange=cat inherited=0
cores=$(nproc) limit=64 count=100 time_limit=10 check refused 0
[ ! -s out ]

arrange=tac
for cores in 1 4 256; do
  limit=1024 count=900 check counted 200 folder
  limit=1024 count=1500 check refused 0
done

# A pipe that's named again needs no more room, and there can be any number of ordinary files.
cores=4 limit=64
count=30 check counted 0 $(seq -f linked/%g 30) $(seq -f pipes/%g 30)
count=0 check counted 200 folder/*

# A pipe from the shell is already open, and is opened again by its name.
for count in 20 40; do
  (
    for number in $(seq 20 $((19 + count))); do eval "exec $number< <(echo code)"; done
    ulimit -n 64
    run --as Quill $(seq -f /dev/fd/%g 20 $((19 + count)))
  )
done > found
printf '0: Total 20 20 0 0\n2: \n' | diff - found
