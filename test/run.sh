#!/bin/sh
# Tests the output and exit codes of the built program, $PROGRAM. It runs in an empty folder.
set -eu
examples=$(dirname "$0")/../examples

# Runs a command, saves what it prints in the files out and err, and checks its exit code.
expect_exit() {
  expected_code=$1
  shift
  code=0
  "$@" > out 2> err || code=$?
  if [ "$code" != "$expected_code" ]; then
    echo "$*: expected exit code $expected_code, but got $code: $(cat err)"
    exit 1
  fi
}

expect_text() {
  grep -qF -- "$2" "$1" || { echo "expected '$2' in $1, but got: $(cat "$1")"; exit 1; }
}

expect_exit 1 "$PROGRAM" verify "$examples/tangram.txt"
expect_text out 'window: impossible'
expect_text out 'Built 5 of 6 pictures.'

# The published counts are 2 and 65, which leave out each solution's turns and mirror images.
expect_exit 0 "$PROGRAM" count "$examples/pentominoes.txt" 20x3
expect_text out '20x3: 8 solutions'
expect_exit 0 "$PROGRAM" count "$examples/pentominoes.txt" courtyard
expect_text out 'courtyard: 520 solutions'

expect_exit 2 "$PROGRAM" verify missing
expect_text err 'no such file or folder'
