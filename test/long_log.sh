#!/bin/sh
# Makes 3,000 changes on real files, which takes each log past several checkpoints. Both modules
# lose power after each change, so every length of log is read back.
set -eu

{
  printf 'module a x=0\nmodule b y=1\nlink a b\n'
  for i in $(seq 1 3000); do
    echo "at ${i}0 set a x=$i"
    for action in 'off a' 'off b' 'on a' 'on b'; do echo "at ${i}5 $action"; done
  done
  printf 'at 40000 off a\nat 40001 off b\nat 40002 replace a\nat 40003 on b\n'
} > vehicle

# A module that has gone back never gets its version acknowledged, and so sends it forever.
timeout 120 "$PROGRAM" vehicle --loss 0 --duplicates 0 --delay 0 > out 2> err

# No version was issued twice, and b still had the last one.
sed -n 's/.* a changed to version 1\.//p' out > revisions
seq 2 3001 | cmp - revisions
grep -qF 'drew on: b (1.3001)' out
grep -qx 'a  on  2.1  x=3000' out
