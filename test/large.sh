#!/bin/sh
# Rates and plans a catalog the size of the NGC through a whole night, against a fine outline.
set -eu
here=$(cd "$(dirname "$0")" && pwd)
work=$(mktemp -d)
trap 'rm -rf "$work"' EXIT
cd "$work"

mkdir lodge
cp "$here"/../example/* lodge
awk 'BEGIN {
  print "azimuth,altitude"
  for (i = 0; i < 3600; i++) printf "%.1f,%.2f\n", i / 10, 15 + 10 * sin(i / 200) + i % 3
}' > lodge/horizon.csv
awk 'BEGIN {
  print "name,kind,ra,dec,magnitude,size_arcmin,width_arcmin"
  for (i = 1; i <= 8000; i++)
    printf "N%d,galaxy,%.1fd,%d,%d,%d,\n", i, i * 137 % 3600 / 10, i % 181 - 90, 4 + i % 11, 1 + i % 29
}' > lodge/catalog.csv

"$PROGRAM" lodge --date 2027-01-15 --from 18:00 --to 06:00 --guests 20 > out
test "$(grep -c '^N[0-9]' out)" = 8000
test "$(grep -cE '^(SHOWPIECE|WORTHWHILE|SKIP) \([1-9]' out)" = 3

# The twelve showpieces that are lost soonest compete for dusk, so some are lowered to fit.
must_sees=$(awk '/^N[0-9]/ && ++count <= 12 { print "--must", $1 }' out)
"$PROGRAM" lodge --date 2027-01-15 --from 18:00 --to 06:00 --guests 20 --plan 12 $must_sees > out
grep -qx 'RUNNING ORDER (12)' out
grep -q ' worthwhile ' out

"$PROGRAM" lodge --date 2027-01-15 --from 18:00 --to 06:00 --guests 20 --plan 12 > out
grep -qx 'RUNNING ORDER (12)' out

# With an hour for each, only 11 fit after dusk, so every other object has to be ruled out.
"$PROGRAM" lodge --date 2027-01-15 --from 18:00 --to 06:00 --guests 37 --plan 12 > out
grep -qx 'RUNNING ORDER (11)' out

# They leave too little time for all to be rounded, and none is dropped or swapped for it.
"$PROGRAM" lodge --date 2027-01-15 --from 18:00 --to 06:00 --guests 37 --plan 12 --round 15 > rounded
test "$(grep -o ' N[0-9].*' rounded)" = "$(grep -o ' N[0-9].*' out)"
grep -qE '^..:(00|15|30|45)-' rounded
