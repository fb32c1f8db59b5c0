#!/bin/sh
# Tests the output and exit codes of the built program, $PROGRAM. It runs in an empty folder.
set -eu

# Runs a command, saves what it prints in the files out and err, and checks its exit code.
expect_exit() {
  expected_code=$1
  shift
  code=0
  "$@" > out 2> err || code=$?
  if [ "$code" != "$expected_code" ]; then
    echo "$*: expected exit code $expected_code, but got $code: $(cat err)"
    exit 1
  fi
}

expect_text() {
  grep -qF -- "$2" "$1" || { echo "expected '$2' in $1, but got: $(cat "$1")"; exit 1; }
}

printf 'layer main\n[a][b]\n' > keys
expect_exit 0 "$PROGRAM" keys --size 100x20
expect_text out '1  50  0     50      20  [b]'

printf 'baa\ncab\n' > words
expect_exit 1 "$PROGRAM" keys words --size 100x20 --json
expect_text out '{"word":"baa","line":1,"taps":[1,0,0]},{"word":"cab","line":2,"missing":["c"]}'

printf 'layer capitals\n[A][B]\n' >> keys
expect_exit 2 "$PROGRAM" keys --size 100x20
expect_text err 'keys:3: layer capitals has no way back to layer main'

expect_exit 2 "$PROGRAM" missing --size 100x20
expect_text err 'no such file or folder'

expect_exit 0 "$PROGRAM" --help
expect_text out usage
expect_text out '--min-width PIXELS'
