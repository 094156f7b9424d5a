#!/bin/sh
set -e
# Tries --by and --csv in the built program, $PROGRAM, on real names, pipes and a large tree. It runs
# in an empty folder.

cat > languages <<'END'
language Quill
  files .ql
  line_comment //
language Page
  files .page
  embed Quill <% %>
END

count() { "$PROGRAM" -l languages "$@"; }

# Takes a format for the rows that should follow the header, and the program's arguments.
expect_rows() {
  printf "path,language,lines,code,comment,blank\n$1" > expected
  shift
  count --csv "$@" > out
  cmp -s expected out || { echo "$*: got"; head out; exit 1; }
}

# Names that aren't UTF-8 keep separate rows, in the order of their own bytes.
bad='\357\277\275'
for name in '\200' '\303\251' '\342\202' '\364\217\273\277' '\377'; do
  mkdir -p "odd/$(printf "$name")"
  echo code > "odd/$(printf "$name")/a.ql"
done
echo > "odd/$(printf '\377')/b.ql"
one=',Quill,1,1,0,0\n'
expect_rows "odd/$bad/${one}odd/\303\251/${one}odd/$bad$bad/${one}odd/\364\217\273\277/${one}\
odd/$bad/,Quill,2,1,0,1\n" --by folder odd

# A pipe has rows of its own, and a file that's read in pieces goes to its folder like any other.
mkdir -p big/deep
yes 'some code' | head -n 1000000 > big/deep/file.ql
mkfifo pipe.ql
timeout 20 sh -c 'echo code > pipe.ql' &
expect_rows "big/deep/,Quill,1000000,1000000,0,0\npipe.ql$one" --by folder pipe.ql big
echo code | expect_rows "-$one" --by folder --as Quill -

# Standard input is a file's first name only if it gives all of the file.
all=',Quill,1000000,1000000,0,0\n'
expect_rows "-$all" --by folder --as Quill - big < big/deep/file.ql
{ read -r _; expect_rows "big/deep/$all" --by folder --as Quill - big; } < big/deep/file.ql

# 200,000 files, where most paths tie and every page has two languages.
mkdir tree
for top in $(seq 20); do
  for inner in $(seq 10); do mkdir -p "tree/$top/$inner"; done
done
awk 'BEGIN {
  for (n = 0; n < 200000; n++) {
    name = "tree/" (n % 20 + 1) "/" (int(n / 20) % 10 + 1) "/" n (n % 7 ? ".ql" : ".page")
    printf "%s", (n % 7 ? "a\n// b\n\n" : "<%\na\nb\n%>\n") > name
    close(name)
  }
}'

count --csv tree | tail -n +2 | sort > totals
for by in file folder 'folder --depth 0' 'folder --depth 2'; do
  timeout 60 "$PROGRAM" -l languages --csv --by $by tree > rows
  awk -F , 'NR > 1 { lines[$2] += $3; code[$2] += $4; comment[$2] += $5; blank[$2] += $6 }
    END { for (name in lines) print name "," lines[name] "," code[name] "," comment[name] "," blank[name] }
  ' rows | sort | cmp - totals
  for cores in 1 7; do STET_CORES=$cores count --csv --by $by tree | cmp - rows; done
done

# The table has a header, a row for each file, a second for each page, and the total.
[ "$(timeout 60 "$PROGRAM" -l languages --by file tree | wc -l)" = 228574 ]
