#!/bin/sh
# Adds the library to a new project, as a user would, and runs README.md's program there.
set -eu
library=$PWD
scratch=$(mktemp -d)
trap 'rm -rf "$scratch"' EXIT
cd "$scratch"

stet new . tool empty
stet add "$library" office/royalties
sed -n '/^```stet$/,/^```$/p' "$library/README.md" | grep -v '^```' > src/main.stet
mkdir examples
cp "$library/examples/probes.json" examples
stet needs src/main.stet --fix
stet run > out

diff - out <<END
2027: use 15000.00, and pay 65000.00
2028: use 0.00, and pay 60000.00
2029: use 0.00, and pay 100000.00
END
