#!/bin/sh
# Tests the output and exit codes of the built program, $PROGRAM. It runs in an empty folder.
set -eu

# Runs a command, saves what it prints in the files out and err, and checks its exit code.
expect_exit() {
  expected_code=$1
  shift
  code=0
  "$@" > out 2> err || code=$?
  if [ "$code" != "$expected_code" ]; then
    echo "$*: expected exit code $expected_code, but got $code: $(cat err)"
    exit 1
  fi
}

expect_text() {
  grep -qF -- "$2" "$1" || { echo "expected '$2' in $1, but got: $(cat "$1")"; exit 1; }
}

mkdir temp
export TMPDIR="$PWD/temp"

workshop="$(dirname "$0")/../examples/workshop.txt"

expect_exit 0 "$PROGRAM" "$workshop"
expect_text out 'too old: dash (1.1)'
expect_text out 'engine   on  2.1  variant=EU6-20T calibration=C115 start_stop=on'
expect_text err 'info: rebuilt module="engine"'

expect_exit 2 "$PROGRAM" missing
expect_text err 'no such file or folder'

expect_exit 0 "$PROGRAM" --help
expect_text out usage

expect_exit 3 env TMPDIR="$PWD/missing" "$PROGRAM" "$workshop"

expect_exit 3 sh -c '"$PROGRAM" "$1" > /dev/full' sh "$workshop"
expect_text err 'the report was lost'

# 124 is timeout's own code. The run would take far longer than this.
expect_exit 124 timeout 2 "$PROGRAM" "$workshop" --random 200000
expect_text err 'the run was interrupted'

[ -z "$(ls temp)" ] || { echo "a run left its temporary folder behind"; exit 1; }
