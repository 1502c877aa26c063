# Crew layover meal allowances

A library, with a small command, that works out the meal and overnight allowances that a flight crew earns in each city's local time, even where a date repeats or vanishes. It cuts a trip into duty and layover spans, and gives a statement by city and currency that shows what delays added and which planned allowances were protected. From those it makes each crew member's payslip for a period, in their home currency. [NOTES.md](NOTES.md) has the rules.

    stet build
    tmp/main examples/policy.json examples/trips.json
    tmp/main --json examples/policy.json - < examples/trips.json
    tmp/main --payroll examples/payroll.json examples/policy.json examples/trips.json

The first run prints [examples/statement.txt](examples/statement.txt), and the second a line of JSON for each trip. The third prints [a payslip](examples/payslip.txt) for each member, or a line of JSON with `--json`. [A diverted trip](examples/diversion.json) gets [this statement](examples/diversion.txt). The exit code is 1 for a mistake in the data, 2 for a wrong argument or a file that can't be read, and 3 if the output couldn't be written.

| A line that says | Was |
|-|-|
| as planned | earned in the city where the plan earned it |
| moved from X | earned, but in another city than planned |
| added | earned, though the plan didn't earn it |
| protected | earned only by the plan, whose date, span and minutes it shows |
| protected rate | moved to a cheaper city with the same currency, or to one whose rate is 0. This line is the difference |

## Input
**The policy** ([example](examples/policy.json)) has:
- `duty`: a duty runs from `report_minutes` before a departure to `release_minutes` after an arrival, each at most a day. A break of at least `min_layover_minutes` between duties is a layover.
- `windows`: each meal's local hours, and the `min_minutes` of them that earn it. Meals can have any names, and `overnight` is the night's window.
- `cities`: each one's `clock` (a first offset from UTC, and any `changes`), its `currency`, its `rates` for every window, and any `windows` of its own.

**Check the windows by hand.** Only a window that's named exactly `overnight` may both run past midnight and last more than 6 hours. A policy with any other is refused, whether it's common or a city's own, used or not. One that ends at 00:00 doesn't run past midnight, so 21:00 to 03:00 and 17:00 to 00:00 are allowed, and 21:00 to 03:01 isn't. Other slips in a window aren't noticed.

**Keep the offset tables up to date.** A table's last change lasts forever, so a trip after a change that the table lacks is worked out on the wrong clock, with no warning.

**The trips** ([example](examples/trips.json)) each have an `id`, a `base`, and their `planned` and `actual` flights. A flight may list the `meals` served aboard, and the `hotel_meals` of the break after it, so the last flight can't have any. Times are whole minutes in the years 1 to 9998, with `Z` or any offset. A trip may last at most 60 days, taking its planned and actual flights together.

**The payroll** ([example](examples/payroll.json)) has:
- `period`: it includes `from` and not `to`, which are written like flight times. A line counts in the period in which its window opened in real time, whatever its local date. If that was before its trip's first report, planned or actual, it counts at that report.
- `exchange`, if any is needed: `{"GBP": {"USD": 0.7875}}` gives members who are paid in GBP 0.7875 for each dollar. A rate is above 0, has at most 8 decimals, and is never inverted or chained.
- `crew`: each member's `id`, home `currency` and the ids of their `trips`. They may have `advances`, each with `at`, `currency` and `amount`, `owed`, which is what their last payslip carried, and `late`, the ids of those of their trips that were in none of their earlier payrolls.

**List a trip in every period that it's near.** A meal is withheld only against the trips that its member lists in that run, so include any whose meal or night opens 12 hours or less from one that counts in the period, and any that those could repeat.

**A late trip's** lines from before the period are paid in it, at its rates, and its rows in Trips end with `late`. If it shares a meal with a trip that's already been paid, whatever should have been withheld from that trip is withheld now, as in [these payslips](test/payroll/late_replacement.txt). Rarely, less should have been, and then the row in Withheld is negative. The program keeps no record of earlier runs, so:
- **Mark a trip late in one payroll only,** or its old lines are paid again.
- **List the trips that it's near too,** in the same order as before, even though they've been paid.

## The library
`Policy(tables)` checks a policy, and `Statement(policy, trip)` works out a trip. Neither reads a file or a clock. [examples/demo.stet](examples/demo.stet) shows both. `payroll.payslips(policy, trips)` gives a `Payroll`'s payslips, or fails with a `PayrollError`. A bad period, a rate that isn't above 0 or a negative amount can't be put in a `Payroll`, and `json.decode_strict<Payroll>` refuses those and unknown fields. A trip passes through these modules in src/:

| Module | Its job |
|-|-|
| itinerary | checks the flights, and cuts them into spans |
| coverage | finds the covered minutes of each window, and groups windows that are one meal |
| earning | decides whether each meal or night is earned, provided or too short |
| pairing, settlement | compare that with the plan, and make the lines |
| totals, statement | group the lines, and add them up |
| ledger, withholding | give each line its moment and the time that it counts at, and pay a meal once across a member's trips |
| payslip, payroll | add up and convert a member's period, and check the payroll |
| text_report, json_report | lay a statement or a payslip out |

The lemmas that only the prover needs are in src/proofs/.

## What's proved
These hold for statements, from the tables and trips once they've been read to the `Statement` before it's laid out.
- **The policy.** Its tables are accepted just when each city has a payable rate for each of its windows and no other, and no window but `overnight` both runs past midnight and lasts more than 6 hours. It then has each city's clock, currency, windows and rates as they were supplied.
- **Routes.** A trip is refused if its base is unknown, or if its flights don't lead from base back to base in order, name an unknown city or meal, serve a meal outside their flight, or list a hotel meal on the last one. One that lasts over 60 days is refused before any of it is worked out. The only other refusal is for a total that's too large, and never unless the lines come to over 922 trillion.
- **Spans.** Every minute from the first report to the last release is in exactly one span, which has the right city and kind.
- **Windows.** A minute counts toward a meal or a night exactly when its span can earn one and its city's clock is inside that window, through any changes of the clock. It counts once.
- **One meal or two.** Windows that count as one lunch, say, all open less than 12 hours apart. Two lunches are closer than that only where a run of lunch windows lasts 12 hours or more. That run is cut at the widest gap that begins in its first 12.
- **Earning.** A meal is earned exactly when its minutes reach the minimum of one of its windows, and it isn't provided.
- **The city that pays.** A meal or a night that has enough minutes in one layover is a *layover meal*, and goes to that layover. Of two such layovers, it goes to the one with more minutes, or the later in a tie. Any other meal goes to the city with the most minutes, of those whose minimum is met.
- **Provided meals.** A meal is provided exactly when it's served, aboard or by a hotel, in one of its windows or less than 6 hours from that window's middle. For a layover meal, only that layover's window counts.
- **Hotels.** A hotel serves a listed meal in each window that's open for the city's minimum between release and the next report, and in no other, through any changes of the clock.
- **Paying.** Whatever the actual flights earn is paid once, at its full rate. A meal is never paid, even as protected, if the actual trip provided it by the rule above. Each line names a span of the right list of flights, in which some of its minutes were spent.
- **Pairing.** Each planned allowance is paired with at most one actual meal, and the reverse, and only if they have windows less than 12 hours apart, or exactly 12 with the actual one first. Those pairs fix every line's label and exact amount, and the meals that are shown as not earned. No meal is protected while an earned one that it could be paired with is left over. The same goes for a provided one, unless the planned meal is a layover meal.
- **Protection.** A planned allowance is paid at least its planned rate, or something in another currency, unless the actual trip provided it. One that isn't a layover meal can also be lost to a provided meal that it could be paired with.
- **The date line.** Move any of the cities' offsets by 24 hours, and a trip has the same spans, lines and totals.
- **Totals.** Each line is listed once, under its own currency and city. Every column of a city's or a currency's totals is exactly the sum of its lines.

These hold for every payslip that's returned. They start at the lines that were collected from the member's trips.
- **Moments.** A window's moment is the first real minute at which its city's clock was inside it, through any changes of the clock.
- **Whole trips.** If a trip's planned and actual spans all lie in one period, each of its lines counts at a time in that period.
- **Withholding.** Each line is taken once, earned before protected and then by moment, and exactly what the rule calls for is withheld. If two lines from different trips both still pay for one meal (one kind, with moments less than 12 hours apart, or exactly 12 if the later is protected), they're in one currency, and together they pay no more than the dearer of them. A protected rate counts as a line of its own.
- **Periods.** With no late trip, each currency's allowances, withheld and advances are exactly those that count at a time in the period, and Withheld lists just that period's. Cut a period in two, with any late trips marked in its first part only, and those three columns of its parts' payslips add up to its own.
- **Late trips.** The allowances are exactly the period's lines, and every older line of a late trip. The payslip brings the member's allowances, withheld and advances so far to just what they would be had every trip been on time.
- **Converting.** Each balance is converted at the rate given for those two currencies, to the nearest smallest unit, with halves away from zero.
- **Pay.** Paid less carried is exactly the converted balances less owed. Neither is negative, and one is 0.
- **Refusals.** There are no payslips if a trip or a member is repeated or any trip is refused, or if a member has an unknown or repeated trip, a late trip that's repeated or isn't theirs, an advance or a debt that can't be paid, or two trips whose times away share a minute.

The sums in Periods and Late trips assume that earlier payrolls had the same trips in the same order, apart from the late ones. The program can't check that. They hold in each currency before it's converted, so pay in the home currency can still differ with each period's rates and rounding.

## What's only tested
- Which of two equal gaps a run of windows is cut at, which meals are paired when there's a choice, which city pays in a tie and which of its spans is named if no layover is enough by itself, the city of a meal that's too short, and whether a provided meal is put down to the flight or the hotel.
- The dates that are shown, the order of the lines, and both layouts.
- That no payment changes if a city's table gains a change that jumps the date line in mid-trip.
- Collecting a statement's lines and its time away for a payslip, just when in its trip a line counts, the order of lines with one moment, a payslip's Trips with their `late` marks, the order of its currencies, each currency's smallest unit, and that a payroll is refused for nothing else.
- Reading input, which rates are payable in a currency, which names count as meals, and the command's messages and exit codes.
- That a call ends and doesn't panic. Overflow, indexes and lookups of a city are checked at run time where they aren't proved, as is the shape of a span or a sitting. test/large.sh runs 20,000 trips, one of nearly 60 days, and years mistyped up to 9998, and test/large_payroll.sh pays 20,000 trips to as many members, and to one, on time and late.

The JSON for over 1,000 random trips is compared, field by field, with [a model](src/model.tests) that lives through each trip minute by minute. So is that of 600 random members, half of whom may have late trips, with [a model of payslips](src/payslip_model.tests).
