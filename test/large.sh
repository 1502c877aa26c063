#!/bin/sh
# Runs the built program, $PROGRAM, on a large batch, a long trip and some that are far too long.
set -eu
examples=$(dirname "$0")/../examples

# 20,000 copies of the example's trip, each with its own id.
sed '1d;$d' "$examples/trips.json" | tr -d ' \n' | awk '{
  split($0, part, "PAC-11")
  for (i = 1; i <= 20000; i++) print (i == 1 ? "[" : ",") part[1] i part[2]
  print "]"
}' > batch.json
"$PROGRAM" --json "$examples/policy.json" batch.json > out
test "$(grep -c '"total":"341.50"' out)" = 20000

# The return is 56 days late, and one more would be too long. Each has a lunch, a dinner and an
# overnight that come to 134.25, on top of the 60.00 that the example adds. The flight home adds a
# breakfast at 22.50, since the hotel now provides the planned one, and a dinner at 46.25, since the
# offset table ends on summer time.
sed 's/2027-03-04T03/2027-04-29T03/; s/2027-03-05T13/2027-04-30T13/' "$examples/trips.json" > long.json
"$PROGRAM" --json "$examples/policy.json" long.json > out
grep -q '"added":"7646.75"' out

for year in 2127 9998; do
  sed "s/2027-03-04T03/$year-03-04T03/; s/2027-03-05T13/$year-03-05T13/" "$examples/trips.json" > long.json
  code=0
  "$PROGRAM" --json "$examples/policy.json" long.json > out 2> err || code=$?
  test "$code" = 1
  test ! -s out
  grep -q 'trip PAC-11: it lasts more than 60 days' err
done
