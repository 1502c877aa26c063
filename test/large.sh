#!/bin/sh
# Runs the built program, $PROGRAM, on a large batch and on a very long trip.
set -eu
examples=$(dirname "$0")/../examples

# 20,000 copies of the example's trip, each with its own id.
sed '1d;$d' "$examples/trips.json" | tr -d ' \n' | awk '{
  split($0, part, "PAC-11")
  for (i = 1; i <= 20000; i++) print (i == 1 ? "[" : ",") part[1] i part[2]
  print "]"
}' > batch.json
"$PROGRAM" --json "$examples/policy.json" batch.json > out
test "$(grep -c '"total":"341.50"' out)" = 20000

# The return is a century late. That's 36,524 more days, each with a lunch, a dinner and an
# overnight that come to 134.25, on top of the 60.00 that the example adds. The flight home adds a
# breakfast at 22.50, since the hotel now provides the planned one, and a dinner at 46.25, since the
# offset table ends on summer time.
sed 's/2027-03-04T03/2127-03-04T03/; s/2027-03-05T13/2127-03-05T13/' "$examples/trips.json" > long.json
"$PROGRAM" --json "$examples/policy.json" long.json > out
grep -q '"added":"4903475.75"' out
