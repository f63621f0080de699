#!/bin/sh
# Tests the output and exit codes of the built program, $PROGRAM. It runs in an empty folder.
set -eu

# Runs a command, saves what it prints in the files out and err, and checks its exit code.
expect_exit() {
  expected_code=$1
  shift
  code=0
  "$@" > out 2> err || code=$?
  if [ "$code" != "$expected_code" ]; then
    echo "$*: expected exit code $expected_code, but got $code: $(cat err)"
    exit 1
  fi
}

expect_text() {
  grep -qF -- "$2" "$1" || { echo "expected '$2' in $1, but got: $(cat "$1")"; exit 1; }
}

mkdir run
printf 'max-gap 10\nband blue 400 420\npeak <= 1\n' > order.txt
printf 'uncertainty 0.02\nrow A1\n' > run/run.txt
expect_exit 3 "$PROGRAM" order.txt run
expect_text out 'A1 RETEST'

printf '400,0.2\n410,0.1\n420,0.3\n' > run/A1.csv
expect_exit 0 "$PROGRAM" order.txt run
expect_text out 'A1 pass'

rm run/A1.csv
mkfifo run/A1.csv
expect_exit 2 "$PROGRAM" order.txt run
expect_text err "it's a pipe"

expect_exit 2 "$PROGRAM" missing run
expect_text err 'no such file or folder'

expect_exit 0 "$PROGRAM" --help
expect_text out usage
