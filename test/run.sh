#!/bin/sh
# Runs the built program, $PROGRAM, on the example.
set -eu
examples=$(dirname "$0")/../examples

"$PROGRAM" "$examples/policy.json" "$examples/trips.json" > out
diff "$examples/statement.txt" out

"$PROGRAM" --payroll "$examples/payroll.json" "$examples/policy.json" "$examples/trips.json" > out
diff "$examples/payslip.txt" out

code=0
sed s/LAX/LAS/ "$examples/trips.json" | "$PROGRAM" "$examples/policy.json" - > out 2> err || code=$?
test "$code" = 1
test ! -s out
grep -q 'the policy has no city LAS' err

# A statement that couldn't be written mustn't pass for one that was.
if test -c /dev/full; then
  code=0
  "$PROGRAM" "$examples/policy.json" "$examples/trips.json" > /dev/full 2> err || code=$?
  test "$code" = 3
  grep -q 'the output is incomplete' err
fi
