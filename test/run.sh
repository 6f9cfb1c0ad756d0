#!/bin/sh
# Tests the output and exit codes of the built program, $PROGRAM. It runs in an empty folder.
set -eu

# Runs a command, saves what it prints in the files out and err, and checks its exit code.
expect_exit() {
  expected_code=$1
  shift
  code=0
  "$@" > out 2> err || code=$?
  if [ "$code" != "$expected_code" ]; then
    echo "$*: expected exit code $expected_code, but got $code: $(cat err)"
    exit 1
  fi
}

expect_text() {
  grep -qF -- "$2" "$1" || { echo "expected '$2' in $1, but got: $(cat "$1")"; exit 1; }
}

here=$(dirname "$0")
cp "$here/../examples/pho.txt" .
expect_exit 0 "$PROGRAM" pho.txt --batch 3l
diff "$here/pho-3l.out" out

expect_exit 1 "$PROGRAM" pho.txt --batch 7l
expect_text err 'the pot would overflow'

expect_exit 2 "$PROGRAM" missing
expect_text err 'no such file or folder'

printf '\377' > latin.txt
expect_exit 2 "$PROGRAM" latin.txt
expect_text err "the notes aren't UTF-8 text"

expect_exit 3 sh -c '"$0" pho.txt > /dev/full' "$PROGRAM"
expect_text err 'the output is incomplete'

expect_exit 0 "$PROGRAM" --help
expect_text out usage
expect_text out '--scale STEP'
