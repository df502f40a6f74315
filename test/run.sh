#!/bin/sh
# Runs the built program, $PROGRAM, on the example.
set -eu
examples=$(dirname "$0")/../examples

"$PROGRAM" --sales "$examples/probes.json" > out
diff "$examples/probes.txt" out

"$PROGRAM" --json "$examples/probes.json" > out
grep -qF '"credit": 32000.00' out

code=0
echo '{}' | "$PROGRAM" > out 2> err || code=$?
test "$code" = 1
test ! -s out
grep -qF license err
