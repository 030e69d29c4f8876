#!/bin/sh
# Tests the output and exit codes of the built program, $PROGRAM. It runs in an empty folder.
set -eu

# Runs a command, saves what it prints in the files out and err, and checks its exit code.
expect_exit() {
  expected_code=$1
  shift
  code=0
  "$@" > out 2> err || code=$?
  if [ "$code" != "$expected_code" ]; then
    echo "$*: expected exit code $expected_code, but got $code: $(cat err)"
    exit 1
  fi
}

expect_text() {
  grep -qF -- "$2" "$1" || { echo "expected '$2' in $1, but got: $(cat "$1")"; exit 1; }
}

printf 'out 7\nhalt\n' > seven.s
expect_exit 0 "$PROGRAM" asm seven.s -o seven.slp
expect_exit 0 "$PROGRAM" run seven.slp
expect_text out 'answer      7'

expect_exit 2 "$PROGRAM" asm missing -o missing.slp
expect_text err 'no such file or folder'

expect_exit 0 "$PROGRAM" --help
expect_text out usage

printf 'my only copy' > data
expect_exit 2 "$PROGRAM" run seven.slp - --dump data < data
expect_text err 'data is an input'
