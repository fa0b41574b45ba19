#!/bin/sh
# Runs the built program, PROGRAM, with no terminal, and checks what it says of its options.
set -eux

# Takes the message to expect on standard error, and then the arguments.
expect_refusal() {
  message=$1
  shift
  code=0
  "$PROGRAM" "$@" </dev/null >out 2>err || code=$?
  test "$code" = 2
  test "$(cat err)" = "$message"
  test ! -s out
}

expect_refusal "beach: --seed has to be an integer (see --help)" --seed x
expect_refusal "beach: unknown option --wet (see --help)" --wet

"$PROGRAM" --help </dev/null >out
grep -q -e "--seed N" out
grep -q -e "--dry" out
