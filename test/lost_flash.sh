#!/bin/sh
# Tampers with a's real flash log while a is off, and expects the run to stop when that's read back.
set -eu

mkdir temp
export TMPDIR="$PWD/temp"

# Takes a command to run in the folder of the modules' flash memories, and the last events.
expect_loss() {
  {
    printf 'module a x=0\nmodule b y=0\nmodule c y=0\nlink a b c\n'
    printf 'at 100 set a x=1\nat 200 set a x=2\nat 1000 off a\n'
    # The warnings for these overfill a pipe, so the run waits here until the log is read.
    seq -f 'at %g set a as 9.9 x=9' 2000 31999
    printf '%b' "$2"
  } > vehicle

  {
    code=0
    timeout 30 "$PROGRAM" vehicle 2>&1 > out || code=$?
    echo "$code" > code
  } | {
    read -r _
    (cd temp/* && $1)
    cat > err
  }

  outcome="$(cat code) $(wc -c < out) $(tail -n 1 err)"
  if [ "$outcome" != '3 0 peer-backup: the flash memory of a has lost what it stored' ]; then
    echo "$1, $2: the exit code, the report's size and the last message were $outcome"
    exit 1
  fi
}

cut='truncate -s 200 0/records.0'
expect_loss "$cut" 'at 100000 on a\nat 100100 set a x=3\nat 100200 set a x=4\n'
expect_loss "$cut" 'at 100000 on a\n'
expect_loss "$cut" 'at 100000 replace a\n'
expect_loss "$cut" ''
expect_loss 'truncate -s 0 0/records.0' 'at 100000 on a\n'
expect_loss 'rm -r 0' 'at 100000 on a\n'

[ -z "$(ls temp)" ] || { echo "a run left its temporary folder behind"; exit 1; }
