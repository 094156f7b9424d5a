# What the scripts here share. Each runs in an empty folder, with the built program in $PROGRAM, and
# describes its languages in a file named `languages`. A script may also set these variables:
#   time_limit  how many seconds a run may take, if it might hang
#   launcher    a command to run the program under
#   context     what a failure should say about the case, beside its arguments

describe_quill() {
  cat > languages <<'END'
language Quill
  files .ql
  line_comment //
  block_comment /* */ nested
  string " " escape \
END
}

# Takes the program's arguments, and prints its exit code and its total, as in `0: Total 3 1 1 1`.
# All that it wrote is left in the files `out` and `err`.
run() {
  code=0
  timeout "${time_limit:-0}" $launcher "$PROGRAM" -l languages "$@" > out 2> err || code=$?
  echo "$code: $(tail -n 1 out | tr -s ' ')"
}

# Takes what was tried, what was expected and what was found, and ends the script if those differ.
expect_same() {
  [ "$2" != "$3" ] || return 0
  printf '%.200s%s: expected %s, got %s\n' "$1" "${context:+, $context}" "$2" "$3"
  head -n 3 err
  exit 1
}

# Takes an exit code, the numbers that the total should have, and the program's arguments.
expect_total() {
  expected="$1: Total $2"
  shift 2
  expect_same "$*" "$expected" "$(run "$@")"
}

# Takes a number of lines, which should all be code and bring no message, and the arguments.
expect_code_lines() {
  totals="$1 $1 0 0"
  shift
  expect_total 0 "$totals" "$@"
  expect_same "the messages of $*" '' "$(cat err)"
}
