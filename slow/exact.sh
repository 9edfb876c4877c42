#!/bin/sh
# Runs the built program to the end of a search that takes about two minutes, which is too long for
# the gate. Run it as `PROGRAM=tmp/main slow/exact.sh`.
set -e
examples=$(dirname "$0")/../examples
report=$("$PROGRAM" --exact "$examples/weighed.txt")
printf '%s\n' "$report" | diff "$examples/weighed.exact.out" -
