#!/bin/sh
# Tests the output and exit codes of the built program, $PROGRAM. It runs in an empty folder.
set -eu

# Runs a command, saves what it prints in the files out and err, and checks its exit code.
expect_exit() {
  expected_code=$1
  shift
  code=0
  "$@" > out 2> err || code=$?
  if [ "$code" != "$expected_code" ]; then
    echo "$*: expected exit code $expected_code, but got $code: $(cat err)"
    exit 1
  fi
}

expect_text() {
  grep -qF -- "$2" "$1" || { echo "expected '$2' in $1, but got: $(cat "$1")"; exit 1; }
}

expect_exit 2 "$PROGRAM" status
expect_text err "there's no shop in parcels.json"

expect_exit 0 "$PROGRAM" shelf A --room 4
expect_exit 0 "$PROGRAM" courier swift --days 3
expect_exit 0 "$PROGRAM" status
expect_text out '0 of 4'

mkdir elsewhere
expect_exit 0 "$PROGRAM" --file "$PWD/elsewhere/shop.json" shelf B --room 9
expect_exit 0 env PARCELS_FILE=elsewhere/shop.json "$PROGRAM" shelf C --room 9
expect_text elsewhere/shop.json '"B"'

expect_exit 0 "$PROGRAM" --help
expect_text out usage
