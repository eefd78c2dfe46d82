#!/bin/sh
# Tests the output and exit codes of the built program, $PROGRAM. It runs in an empty folder.
set -eu

# Runs a command, saves what it prints in the files out and err, and checks its exit code.
expect_exit() {
  expected_code=$1
  shift
  code=0
  "$@" > out 2> err || code=$?
  if [ "$code" != "$expected_code" ]; then
    echo "$*: expected exit code $expected_code, but got $code: $(cat err)"
    exit 1
  fi
}

expect_text() {
  grep -qF -- "$2" "$1" || { echo "expected '$2' in $1, but got: $(cat "$1")"; exit 1; }
}

printf 'teh -> the 120\nform -> from 20\n' > typos
printf 'form\n' > good
expect_exit 0 "$PROGRAM" compile typos --good good --out image
expect_text out "line 2: form -> from: it's on the good list"
expect_text out "Kept 1 of 2 typos, in $(($(wc -c < image))) of 2,048 bytes."

echo 'Teh form' | expect_exit 0 "$PROGRAM" replay image
expect_text out '1:3: "Teh" sends 1 backspace and "he"'
expect_text out 'The form'

expect_exit 2 "$PROGRAM" compile missing --good good --out image
expect_text err 'no such file or folder'

expect_exit 0 "$PROGRAM" --help
expect_text out usage
