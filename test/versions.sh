#!/bin/sh
# Makes 3,000 changes with ten-digit versions on real files, up to the largest that a line can give.
# The module is off when it's replaced, so its last version has to be read from its flash.
set -eu

{
  printf 'module a x=0\nmodule b y=1\nlink a b\n'
  for i in $(seq 1 3000); do echo "at ${i}0 set a as $((4294964295 + i)).4294967295 x=$i"; done
  printf 'at 40000 off a\nat 40001 replace a\n'
} > vehicle

timeout 120 "$PROGRAM" vehicle > out 2> err

sed -n 's/.* a changed to version //p' out > versions
sed -n 's/.* as \([0-9.]*\) .*/\1/p' vehicle | cmp - versions
grep -qF 'drew on: b (4294967295.4294967295)' out
grep -qx 'a  on  4294967296.1  x=3000' out
