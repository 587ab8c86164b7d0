#!/bin/sh
# Tests the output and exit codes of the built program, $PROGRAM. It runs in an empty folder.
set -eu

# Runs a command, saves what it prints in the files out and err, and checks its exit code.
expect_exit() {
  expected_code=$1
  shift
  code=0
  "$@" > out 2> err || code=$?
  if [ "$code" != "$expected_code" ]; then
    echo "$*: expected exit code $expected_code, but got $code: $(cat err)"
    exit 1
  fi
}

expect_text() {
  grep -qF -- "$2" "$1" || { echo "expected '$2' in $1, but got: $(cat "$1")"; exit 1; }
}

cat > loop <<'END'
relatives ann bo
network loss=50 repeat=50 delay=5
ann: add ada Ada
ann: add tom Tom
settle
ann: link ada tom
bo: link ann/tom ann/ada
bo: crash
bo: restart
settle
ann: show
END
expect_exit 0 "$PROGRAM" run loop --seed 7
expect_text out 'Set aside: bo#1 link ann/tom ann/ada'

# The same seed gives the same run, from a file or from standard input.
mv out first
expect_exit 0 "$PROGRAM" run --seed 7 < loop
diff first out

echo dance > wrong
expect_exit 1 "$PROGRAM" run wrong
expect_text err 'line 1: expected'

expect_exit 2 "$PROGRAM" run missing
expect_text err 'no such file or folder'

expect_exit 0 "$PROGRAM" --help
expect_text out usage
