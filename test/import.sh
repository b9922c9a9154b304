#!/bin/sh
# Adds the library to a new project, and runs README.md's sample there on the example lodge.
set -eu
library=$(cd "$(dirname "$0")/.." && pwd)
work=$(mktemp -d)
trap 'rm -rf "$work"' EXIT
cd "$work"

stet new . tool empty > /dev/null
stet add "$library" lodge/tonight

cp -R "$library/example" example
sed -n '/^```stet$/,/^```$/p' "$library/README.md" | sed '1d;$d' > src/sample.stet
cat > src/main.stet <<'END'
import lodge/tonight { Session }
import time
import ./sample

const site: Str = embed "../example/lodge.json"
const ridges: Str = embed "../example/horizon.csv"
const sun: Str = embed "../example/sun.csv"
const moon: Str = embed "../example/moon.csv"
const objects: Str = embed "../example/catalog.csv"

fn main() {
  start = time.parse("2027-01-09T01:30:00Z") else panic("that's a time")
  sample.show(
    tonight.parse_lodge(site),
    tonight.parse_horizon(ridges),
    tonight.parse_sun(sun),
    tonight.parse_moon(moon),
    Session { start, end: start + 3h, guests: 12 },
    objects,
  )
}
END

stet run src/main.stet > list
grep -qx 'Orion Nebula: showpiece from 2027-01-09T02:22:00.000Z to 2027-01-09T04:30:00.000Z' list
test "$(grep -c ' from ' list)" = 8
grep -qx 'Show Sirius at 2027-01-09T02:51:00.000Z' list
test "$(grep -c '^Show ' list)" = 3

# The sample checks the longitude before it shows anything.
sed 's/-109.2/109.2/' "$library/example/lodge.json" > example/lodge.json
if stet run src/main.stet > list 2> err; then exit 1; fi
test ! -s list
grep -q 'west is negative' err
