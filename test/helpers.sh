# What the scripts share. It has no #! line, so it isn't run as a test.

# Usage: expect_result EXIT_CODE MESSAGE ARGUMENTS...
# Runs $PROGRAM, and leaves its plan in the file `plan`. MESSAGE is all of its standard error.
expect_result() {
  expected="$1 $2"
  shift 2
  code=0
  timeout 60 "$PROGRAM" "$@" > plan 2> err || code=$?
  [ "$code $(cat err)" = "$expected" ] || { echo "$*: expected '$expected', but got '$code $(cat err)'"; exit 1; }
}

# Usage: expect_summary SUMMARY ARGUMENTS...
expect_summary() {
  expect_result 0 "$@"
}
