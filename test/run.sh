#!/bin/sh
# Runs the built program, $PROGRAM, on the examples.
set -eu
examples=$PWD/examples
readme=$PWD/README.md
scratch=$(mktemp -d)
trap 'rm -rf "$scratch"' EXIT
cd "$scratch"

for example in probes quarterly; do
  "$PROGRAM" --sales "$examples/$example.json" > out
  diff "$examples/$example.txt" out
done

# README.md shows one example's records and its report.
readme_block() { sed -n "/^\`\`\`$1\$/,/^\`\`\`\$/p" "$readme" | grep -v '^```'; }
readme_block json | diff - "$examples/lapse.json"
"$PROGRAM" "$examples/lapse.json" > out
readme_block text | diff - out

"$PROGRAM" --json "$examples/probes.json" > out
grep -qF '"credit": 32000.00' out

code=0
echo '{}' | "$PROGRAM" > out 2> err || code=$?
test "$code" = 1
test ! -s out
grep -qF license err

# A statement that couldn't be written mustn't look like a success.
if [ -w /dev/full ]; then
  code=0
  "$PROGRAM" "$examples/probes.json" > /dev/full 2> err || code=$?
  test "$code" = 3
  grep -qF 'the output is incomplete' err
fi
