#!/bin/sh
# Tests the output and exit codes of the built program, $PROGRAM. It runs in an empty folder.
set -e
set -u

# Runs a command, saves what it prints in the files out and err, and checks its exit code.
expect_exit() {
  expected_code=$1
  shift
  code=0
  "$@" > out 2> err || code=$?
  if [ "$code" != "$expected_code" ]; then
    echo "$*: expected exit code $expected_code, but got $code: $(cat err)"
    exit 1
  fi
}

expect_text() {
  grep -qF -- "$2" "$1" || { echo "expected '$2' in $1, but got: $(cat "$1")"; exit 1; }
}

cp "$(dirname "$0")/../examples/mittelland.json" plan.json

expect_exit 0 "$PROGRAM" transfers plan.json Olten
expect_text out 'no path'

echo '{' > damaged.json
expect_exit 1 "$PROGRAM" transfers damaged.json Olten

expect_exit 2 "$PROGRAM" transfers missing.json Olten
expect_text err 'no such file or folder'

# A table that didn't reach its reader mustn't look like an answer.
if [ -c /dev/full ]; then
  expect_exit 3 sh -c '"$PROGRAM" grade plan.json > /dev/full'
  expect_text err 'the output is incomplete'
fi

expect_exit 0 "$PROGRAM" --help
expect_text out usage
