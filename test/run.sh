#!/bin/sh
# Tests the output and exit codes of the built program, $PROGRAM. It runs in an empty folder.
set -eu

# Runs a command, saves what it prints in the files out and err, and checks its exit code.
expect_exit() {
  expected_code=$1
  shift
  code=0
  "$@" > out 2> err || code=$?
  if [ "$code" != "$expected_code" ]; then
    echo "$*: expected exit code $expected_code, but got $code: $(cat err)"
    exit 1
  fi
}

expect_text() {
  grep -qF -- "$2" "$1" || { echo "expected '$2' in $1, but got: $(cat "$1")"; exit 1; }
}

cat > in <<'END'
budget 99
cost load 1, store 1, add 1, multiply 1, divide 1, compare 1, logic 1, branch 1
cost wake 1, save 1, restore 1, commit 1
var x = 1
END
expect_exit 0 "$PROGRAM" compile in
expect_text out 'step 1 {'

expect_exit 2 "$PROGRAM" compile missing
expect_text err 'no such file or folder'

expect_exit 0 "$PROGRAM" --help
expect_text out usage
