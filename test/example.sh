#!/bin/sh
# Runs the built program, $PROGRAM, on the examples that README.md shows.
set -e
examples=$(dirname "$0")/../examples
cp "$examples/garage.txt" .

# The budget leaves two weights out, so the exit code is 1.
code=0
"$PROGRAM" garage.txt > out || code=$?
[ "$code" = 1 ]
diff "$examples/garage.out" out

# With no budget, everything can be loaded.
grep -v '^budget' garage.txt | "$PROGRAM" - > out
grep -q 'With these you can load every planned weight' out

"$PROGRAM" "$examples/superset.txt" > out
diff "$examples/superset.out" out

# Lost output is reported.
if [ -c /dev/full ]; then
  code=0
  "$PROGRAM" garage.txt > /dev/full 2> err || code=$?
  [ "$code" = 3 ]
fi
