#!/bin/sh
# Checks that the first run in README.md goes as it's shown.
set -eu

project="$(dirname "$0")/.."

# Prints the README's block that has this label.
block() { sed -n '/^```'"$1"'$/,/^```$/p' "$project/README.md" | sed '1d;$d'; }

block scenario | diff - "$project/examples/first.txt"
"$PROGRAM" "$project/examples/first.txt" > out 2> err
block report | diff - out
grep -qF "\`$(cat err)\`" "$project/README.md"
