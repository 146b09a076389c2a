#!/bin/sh
# Tests the output and exit codes of the built program, $PROGRAM. It runs in an empty folder.
set -eu

# Runs a command, saves what it prints in the files out and err, and checks its exit code.
expect_exit() {
  expected_code=$1
  shift
  code=0
  "$@" > out 2> err || code=$?
  if [ "$code" != "$expected_code" ]; then
    echo "$*: expected exit code $expected_code, but got $code: $(cat err)"
    exit 1
  fi
}

expect_text() {
  grep -qF -- "$2" "$1" || { echo "expected '$2' in $1, but got: $(cat "$1")"; exit 1; }
}

commuter="$(dirname "$0")/../examples/commuter.json"

expect_exit 0 "$PROGRAM" "$commuter" results
expect_text out '61 speeds by 45 torques'

# At 600 rpm, 5 Nm charges at 7 A, 10 Nm takes -29 A of d to stay within 10 A, and 15 Nm gets 12.
expect_exit 0 "$PROGRAM" "$(dirname "$0")/../examples/commuter_braking.json" results
expect_text results/table.csv '600,-5,-185,-1130,0,-5.000,-6.965,'
expect_text results/table.csv '600,-10,-2934,-2008,0,-10.003,-9.999,'
expect_text results/table.csv '600,-15,-3854,-2322,1,-12.000,-9.998,'

# With a cap of 275 W, 11 Nm is still met, with 271.3 W, and 15 Nm gets 11.06 Nm, with 274.9 W.
expect_exit 0 "$PROGRAM" "$(dirname "$0")/../examples/commuter_capped.json" results
expect_text results/table.csv '600,-11,-3429,-2165,0,-11.002,-9.999,271.347,'
expect_text results/table.csv '600,-15,-3455,-2174,1,-11.059,-9.999,274.944,'

expect_exit 2 "$PROGRAM" missing results
expect_text err 'no such file or folder'

expect_exit 3 "$PROGRAM" "$commuter" missing/../refused
expect_text err 'access is denied'

# With standard output closed, the summary is lost, but the files are saved all the same.
expect_exit 0 "$PROGRAM" "$commuter" printed
expect_exit 101 sh -c '"$@" >&-' sh "$PROGRAM" "$commuter" unprinted
diff -r printed unprinted

expect_exit 0 "$PROGRAM" --help
expect_text out usage
