# Crew layover meal allowances

Airline crews are paid an allowance for the meals and nights that fall while they're away from base. This program works those out in each city's local time, even where a date repeats or vanishes. It gives a **statement** for each trip, and from those a **payslip** for each crew member, in their home currency. It's a library written in Stet, with a small command.

## Getting a statement
The command reads two JSON files. The **policy** has each city's clock, rates and **windows**, which are the local hours of each meal and of the night. The **trips** have the flights that were planned and those that were actually flown. From the top of this project, run:

    stet build
    tmp/main examples/policy.json examples/trips.json

The example is a trip from Sydney to Los Angeles and back, on which both flights left late. It prints:

    Trip PAC-11

    Spans
      SYD  duty     2027-03-02T13:20+11:00 to 2027-03-03T04:20+11:00
      LAX  duty     2027-03-02T09:20-08:00 to 2027-03-02T09:50-08:00
      LAX  layover  2027-03-02T09:50-08:00 to 2027-03-04T02:30-08:00
      LAX  duty     2027-03-04T02:30-08:00 to 2027-03-04T18:30-08:00
      SYD  duty     2027-03-05T13:30+11:00 to 2027-03-05T14:00+11:00

    Paid in AUD
      SYD  2027-03-02  lunch  duty  120 min  35.10  protected

    Paid in USD
      LAX  2027-03-02  breakfast  layover  180 min  22.50  protected
      LAX  2027-03-02  lunch      layover  120 min  28.00  as planned
      LAX  2027-03-02  dinner     layover  180 min  46.25  as planned
      LAX  2027-03-02  overnight  layover  480 min  60.00  as planned
      LAX  2027-03-03  lunch      layover  120 min  28.00  as planned
      LAX  2027-03-03  dinner     layover  180 min  46.25  as planned
      LAX  2027-03-03  overnight  layover  270 min  60.00  added
      LAX  2027-03-04  breakfast  duty     180 min  22.50  as planned
      LAX  2027-03-04  lunch      duty     150 min  28.00  as planned

    Not earned
      SYD  2027-03-02  lunch      40 of the 60 min needed
      SYD  2027-03-02  dinner     provided aboard
      LAX  2027-03-03  breakfast  provided by the hotel
      LAX  2027-03-04  dinner     30 of the 60 min needed

    Totals
                  as planned  moved  added  protected   total
      AUD  SYD          0.00   0.00   0.00      35.10   35.10
      AUD  total        0.00   0.00   0.00      35.10   35.10
      USD  LAX        259.00   0.00  60.00      22.50  341.50
      USD  total      259.00   0.00  60.00      22.50  341.50

A **span** is a stretch of the trip on one city's clock. A *duty* runs from when the crew reports for a flight until they're released after one. A long enough break between duties is a *layover*, or time at *home* if it's at base.

A meal is **earned** when the crew spends enough minutes of its window on duty or on a layover, unless it was **provided** aboard or by a hotel. A night is earned only on a layover, and time at home earns nothing.

Each row under "Paid in" is a **line**, which pays for one meal or night. A change of plan doesn't take away what the plan would have earned: that allowance is **protected**, and is paid unless the meal was provided. Above, the delay left only 40 minutes of Sydney's lunch, so it wasn't earned, but it's paid as protected. Each line ends with one of these labels:

| Label | The meal or night was |
|-|-|
| as planned | earned in the city where the plan earned it |
| moved from X | earned, but in another city than planned |
| added | earned, though the plan didn't earn it |
| protected | earned only by the plan, whose date, span and minutes the line shows |
| protected rate | moved to a cheaper city with the same currency, or to one whose rate is 0. This line pays the difference |

[A diverted trip](examples/diversion.json) and [its statement](examples/diversion.txt) show meals that moved.

## Getting payslips
A third file, the **payroll**, gives a pay period, exchange rates, and each crew member's trips.

    tmp/main --payroll examples/payroll.json examples/policy.json examples/trips.json

That prints:

    Payslip C1

    Trips
      PAC-11  AUD   35.10
      PAC-11  USD  341.50

    Currencies
           allowances  withheld  advances  balance  rate  in AUD
      AUD       35.10      0.00      0.00    35.10     1   35.10
      USD      341.50      0.00    100.00   241.50  1.52  367.08

    Pay in AUD
      total    402.18
      owed      20.00
      paid     382.18
      carried    0.00

The advance and the debt in this example come from the payroll. If the total is less than what the member owes, nothing is paid, and the shortfall is **carried** to the next payroll.

A line's **moment** is the real time at which its window opened. The line counts in the period that holds its moment, whatever its local date. If the window opened before the trip's first report, planned or actual, the line counts at that report instead.

Two of a member's trips can pay for the same meal, as a canceled trip and its replacement do. The repeat is then **withheld**.

A trip is **late** if it was in none of the member's earlier payrolls. Its lines from before the period are paid in this one, at this one's exchange rates. If it shares a meal with a trip that's already been paid, a **correction** withholds now what should have been withheld then, as in [these payslips](test/payroll/late_replacement.txt). Rarely, less should have been withheld, and the correction is negative.

## Options and exit codes
Add `--json` to get one line of JSON for each statement or payslip. Write `-` in place of the trips' file to read them from standard input.

The exit code is 1 for a mistake in the data, 2 for a wrong argument or a file that can't be read, and 3 if the output couldn't be written. If anything in the data is refused, the command names the first mistake, and prints no statement or payslip.

## Writing the input
**The policy** ([example](examples/policy.json)) has three parts.
- `duty` says that a duty runs from `report_minutes` before a departure to `release_minutes` after an arrival, each at most a day. A break of at least `min_layover_minutes` between duties is a layover.
- `windows` gives each meal's local hours, and the `min_minutes` of them that earn it. Meals can have any names, and `overnight` is the night's window.
- `cities` gives each city's `clock` (a first offset from UTC, and any `changes`), its `currency`, its `rates` for every window, and any `windows` of its own.

**The trips** ([example](examples/trips.json)) each have an `id`, a `base`, and their `planned` and `actual` flights.
- Each list of flights has to lead from base back to base, in order, so enter a ground transfer as a flight. A canceled trip has `"actual": []`, and one from standby has `"planned": []`.
- A flight may list the `meals` served aboard, and the `hotel_meals` of the break after it. A hotel meal on the last flight is refused.
- Times are whole minutes in the years 1 to 9998, with `Z` or any offset. A trip may last at most 60 days, taking its planned and actual flights together.

**The payroll** ([example](examples/payroll.json)) has up to three parts.
- `period` includes `from` and not `to`, which are written like flight times.
- `exchange` has any rates that are needed. `{"GBP": {"USD": 0.7875}}` gives members who are paid in GBP 0.7875 for each dollar. A rate is above 0, has at most 8 decimals, and is never inverted or chained.
- `crew` gives each member's `id`, home `currency` and the ids of their `trips`. A member may also have `late`, the ids of their late trips, `owed`, which is what their last payslip carried, and `advances`. An advance has a `currency` and an `amount`, and is deducted in the period that holds its `at`.

[NOTES.md](NOTES.md) has the finer rules, such as which city pays for a meal that's shared between two.

## Warnings
The program keeps no record of earlier runs, and it can't notice every slip. Each of these can lead to wrong pay with no message.

In the policy and the trips:
- **Check the windows by hand.** Only a window that's named exactly `overnight` may both run past midnight and last more than 6 hours. A policy with any other is refused, whether it's common or a city's own, used or not. So 21:00 to 03:00 and 17:00 to 00:00 are allowed, and 21:00 to 03:01 isn't. Other slips in a window aren't noticed.
- **Keep the cities' clocks up to date.** A clock's last change lasts forever, so a trip after a change that the policy lacks is worked out on the wrong clock.
- **Check the months.** A mistyped month can leave a trip within the 60 days, and all those days are then paid.
- **Check when each meal was served.** A meal that's served far from every window of its name (outside it, and 6 hours or more from its middle) cancels nothing, and isn't shown.

In a payroll:
- **List a trip in every period that it's near.** A meal is withheld only against the trips that its member lists in that run. So include any trip whose meal or night opens 12 hours or less from one that counts in the period, and any that those could repeat.
- **Mark a trip late in one payroll only,** or its old lines are paid again.
- **Beside a late trip, list the trips that it's near,** in the same order as before, even though they've been paid.
- **Correcting a trip after its payroll can pay a meal again, or lose it,** because the meal can move to another period. Marking it late doesn't help, since that's only for a trip that was in no earlier payroll.
- **An advance that's dated before the period isn't deducted,** even beside a late trip.

## What's proved
Stet's prover checks these promises for every input. `stet prove --list-claims` gives their exact wording, along with finer ones.

**A crew can rely on these,** from when the files have been read until the statement is laid out.
- Every minute from the first report to the last release is in exactly one span. It counts toward a meal or night just when that span can earn one and its city's clock is inside the window, through any changes of the clock.
- A meal or night is earned exactly when it has enough minutes and wasn't provided. It's then paid once, at the policy's full rate.
- A meal that was provided, by rule 2 of NOTES.md, is never paid, even as protected.
- An allowance that the plan earned is paid at least its planned rate, or something in another currency, unless the actual trip provided that meal or one that took its place.
- The date line neither duplicates nor loses a meal. Move any city's clock by 24 hours, and the same meals are paid the same amounts.
- Each line is listed once, and each city's and currency's totals are exactly the sums of its lines.

**A payroll clerk can rely on these,** from when the lines have been collected from a member's statements until the payslip is laid out.
- No two lines from different trips pay twice for one meal. If both still pay something, they're in one currency, and together they pay no more than the dearer of them. A protected rate counts as a line of its own.
- Each line, withholding and advance counts in one period. Cut a period in two, with any late trips marked in the first part only, and the two payslips' allowances, withholdings and advances add up to those of the whole.
- A trip whose planned and actual spans all lie in one period has every line in that period.
- No line of a late trip is left out for being old. Its payslip brings the member's allowances, withholdings and advances to just what they'd be had every trip been on time.
- Each balance is converted at the rate that was given, to the nearest smallest unit. Paid less carried is exactly the converted total less what's owed. Neither is negative, and one is 0.

The sums across periods hold in each currency before it's converted, so pay in the home currency can differ with each period's rates and rounding. They also assume that earlier payrolls had the same trips in the same order, apart from the late ones, which the program can't check.

**Bad input is refused.**
- A policy that has been read is accepted just when its rates match its windows, each can be paid in its currency, and no meal's window breaks the 6-hour limit above.
- A trip is refused just when it's too long, its base is unknown, or its flights break the rules above, name an unknown city or meal, or serve a meal outside their flight. The one other refusal is for lines that come to over 922 trillion.
- There are no payslips if a trip is refused, a trip or a member is repeated, or a member's trips are unknown, repeated or overlap. The same goes for a late trip that's repeated or isn't theirs, and an advance or a debt that can't be paid in its currency.

## What's only tested
- Reading the files is only tested, as are the messages, which of several mistakes is named, and the exit codes. So are each currency's smallest unit, which names count as meals, and that a payroll is refused for nothing else.
- The dates that are shown, the order of a statement's lines, and the text and JSON layouts are only tested.
- So are some choices between close candidates: which actual meal takes a planned one's place, where a long run of windows is cut in a tie, which city and span are named when no layover is enough by itself, and whether a provided meal is put down to the flight or the hotel.
- For a payslip, it's only tested that a statement's lines and its time away are collected rightly, and just when in its trip each line counts. The same goes for the Trips block and the order of the currencies.
- It's only tested that nothing changes when a city itself crosses the date line in the middle of a trip.
- It isn't proved that a run ends without a crash. Overflow and lookups are checked as the program runs where they aren't proved, and the scripts in test/ run 20,000 trips through statements and payrolls.

The tests also compare over 1,000 random trips with [a model](src/model.tests) that lives through each one minute by minute, and 600 random members with [a model of payslips](src/payslip_model.tests).

## For programmers
`Policy(tables)` checks a policy, and `Statement(policy, trip)` works out a trip. Neither reads a file or a clock, and [examples/demo.stet](examples/demo.stet) shows both. `payroll.payslips(policy, trips)` gives a `Payroll`'s payslips, or fails with a `PayrollError`. Read each input with `json.decode_strict`, which refuses unknown fields and values such as a negative amount.

A trip passes through these modules in src/:

| Module | Its job |
|-|-|
| batch, checks | refuse a repeated or faulty trip |
| itinerary | cuts the flights into spans |
| coverage, grouping | find the covered minutes of each window, and group the windows that are one meal |
| hotel, earning | decide whether each meal or night is earned, provided or too short |
| pairing, settlement | compare that with the plan, and make the lines |
| totals, statement | group the lines, and add them up |
| dating, ledger | give each line its date, its moment and the time that it counts at |
| order, withholding | put a member's lines in order, and pay each meal once across their trips |
| payslip, payroll | add up and convert a member's period, and check the payroll |
| text_report, json_report | lay a statement or a payslip out |

The promises above are stated beside the code that keeps them, and the lemmas that support them are in src/proofs/. To check a change, run `stet prove --thorough` and then `stet test --thorough --scripts`.
