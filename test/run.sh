#!/bin/sh
# Runs the built program, $PROGRAM, on the example lodge.
set -eu
here=$(cd "$(dirname "$0")" && pwd)
work=$(mktemp -d)
trap 'rm -rf "$work"' EXIT
cd "$work"

evening() {
  "$PROGRAM" "$here/../example" --from 18:30 --to 21:30 --guests 12 --date "$@"
}

evening 2027-01-08 > out
diff "$here/new_moon.out" out

evening 2027-01-08 --plan 12 --must Pleiades --must Sirius --omit "Orion Nebula" \
  --break 20:00-20:20 > out
diff "$here/plan.out" out

evening 2027-01-08 --plan 4 --must Pleiades --break 19:50-20:07 --round 5 > out
diff "$here/rounded.out" out

evening 2027-01-22 > out
grep -q '^M33  *washed out by the moon' out

code=0
evening 2027-03-01 > out 2> err || code=$?
test "$code" = 2
test ! -s out
grep -q "table doesn't cover" err

# A list that couldn't be written mustn't pass for a whole one.
if [ -w /dev/full ]; then
  code=0
  evening 2027-01-08 > /dev/full 2> err || code=$?
  test "$code" = 3
  grep -q "the list is incomplete" err
fi
