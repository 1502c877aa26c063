#!/bin/sh
# Runs the built program, $PROGRAM, on payrolls for 20,000 trips.
set -eu
policy=$(dirname "$0")/policy.json

# Prints 20,000 trips that each earn 113.00 EUR. With "canceled" they're all planned for the same
# night, and with "flown" they're flown on ten nights in each of 2,000 years.
trips() {
  awk -v kind="$1" 'BEGIN {
    leg = "{\"from\":\"%s\",\"to\":\"%s\",\"departs\":\"%s%s\",\"arrives\":\"%s%s\"}"
    for (i = 0; i < 20000; i++) {
      n = kind == "flown" ? i : 0
      leaves = (2000 + int(n / 10)) "-03-" (10 + n % 10 * 2)
      returns = (2000 + int(n / 10)) "-03-" (11 + n % 10 * 2)
      legs = sprintf(leg, "LHR", "FRA", leaves, "T16:00Z", leaves, "T17:30Z") ","
      legs = legs sprintf(leg, "FRA", "LHR", returns, "T08:00Z", returns, "T09:30Z")
      printf "%s{\"id\":\"T%d\",\"base\":\"LHR\",", (i ? "," : "["), i
      printf "\"planned\":[%s],\"actual\":[%s]}\n", legs, (kind == "flown" ? legs : "")
    }
    print "]"
  }'
}

# Prints a payroll that deals those trips out to this many members. With a second number n, the
# period begins after all the trips, and every nth one is late.
payroll() {
  awk -v members="$1" -v nth="$2" 'BEGIN {
    year = nth ? "9998" : "0001"
    print "{\"period\":{\"from\":\"" year "-01-01T00:00Z\",\"to\":\"9998-12-31T23:59Z\"},"
    print "\"exchange\":{\"GBP\":{\"EUR\":0.86}},\"crew\":["
    for (m = 0; m < members; m++) {
      printf "%s{\"id\":\"C%d\",\"currency\":\"GBP\",\"trips\":[", (m ? "," : ""), m
      for (i = m; i < 20000; i += members) printf "%s\"T%d\"", (i > m ? "," : ""), i
      if (nth) {
        printf "],\"late\":["
        for (i = m; i < 20000; i += members * nth) printf "%s\"T%d\"", (i > m ? "," : ""), i
      }
      print "]}"
    }
    print "]}"
  }'
}

# Takes the kind of trips, the number of members, what each of them should be paid, and any n.
check() {
  payroll "$2" "${4:-0}" > payroll.json
  trips "$1" | "$PROGRAM" --json --payroll payroll.json "$policy" - > out
  test "$(grep -c "\"paid\":\"$3\"" out)" = "$2"
}

check flown 20000 97.18
check flown 1 1943600.00
check canceled 1 97.18
check flown 20000 97.18 1
check flown 1 971800.00 2
check canceled 1 0.00 2
