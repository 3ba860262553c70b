#!/bin/sh
# Tests the exit codes of the built program, $PROGRAM. It runs in an empty folder.
set -eu

# Runs a command, saves what it prints in the files out and err, and checks its exit code.
expect_exit() {
  expected_code=$1
  shift
  code=0
  "$@" > out 2> err || code=$?
  if [ "$code" != "$expected_code" ]; then
    echo "$*: expected exit code $expected_code, but got $code: $(cat err)"
    exit 1
  fi
}

expect_text() {
  grep -qF -- "$2" "$1" || { echo "expected '$2' in $1, but got: $(cat "$1")"; exit 1; }
}

mkdir library
head -c 16000 /dev/zero > library/silence.raw
expect_exit 0 "$PROGRAM" index library --out index --rate 8000
expect_text err 'indexed 1 recording'

# A link doesn't hide a recording from the check on what may be replaced.
ln -s library/silence.raw link
expect_exit 1 "$PROGRAM" index library --out link --rate 8000
expect_text err "won't be replaced"

expect_exit 2 "$PROGRAM" index library --out index
expect_text err '--rate'

expect_exit 0 "$PROGRAM" --help
expect_text out usage
