#!/bin/sh
# Tests the output and exit codes of the built program, $PROGRAM. It runs in an empty folder.
set -eu

# Runs a command, saves what it prints in the files out and err, and checks its exit code.
expect_exit() {
  expected_code=$1
  shift
  code=0
  "$@" > out 2> err || code=$?
  if [ "$code" != "$expected_code" ]; then
    echo "$*: expected exit code $expected_code, but got $code: $(cat err)"
    exit 1
  fi
}

expect_text() {
  grep -qF -- "$2" "$1" || { echo "expected '$2' in $1, but got: $(cat "$1")"; exit 1; }
}

seq -f 'Player %g' 16 > players.txt
expect_exit 0 "$PROGRAM" plan league.json --players players.txt --rounds 5
expect_text out 'Repeated pairings: 0 (the old module had 19).'

expect_exit 1 "$PROGRAM" plan league.json --players players.txt --rounds 5
expect_text err 'exists'

expect_exit 0 "$PROGRAM" compare league.json
grep -Eq '^Total +19 +0$' out

expect_exit 0 "$PROGRAM" cards league.json 2
mv out round2
expect_exit 0 "$PROGRAM" played league.json 2
expect_exit 1 "$PROGRAM" leave league.json 'Player 7' --after 1
expect_exit 0 "$PROGRAM" leave league.json 'Player 7' --after 2
expect_exit 0 "$PROGRAM" cards league.json 2
diff round2 out
expect_exit 0 "$PROGRAM" cards league.json
[ "$(grep -c 'Player 7' out)" = 2 ]

expect_exit 0 "$PROGRAM" --help
expect_text out usage
