#!/bin/sh
# Runs the case and the program that README.md shows, and expects the output that it shows.
set -eu

library=$(cd "$(dirname "$0")/.." && pwd)

# Prints the README's fenced block of this number.
block() {
  awk -v wanted="$1" '/^```/ { fences++; next } fences == 2 * wanted - 1' "$library/README.md"
}

block 1 > case.json
"$PROGRAM" case.json > out
block 2 | diff - out

stet new caller tool empty > /dev/null
cd caller
stet add "$library" firm/redivide
cp ../case.json src/case.json
block 3 > src/main.stet
stet run src/main.stet > out
block 4 | diff - out
