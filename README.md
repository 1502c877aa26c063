# Crew layover meal allowances

A library, with a small command, that works out the meal and overnight allowances that a flight crew earns in each city's local time, even where a date repeats or vanishes. It cuts a trip into duty and layover spans, and gives a statement by city and currency that shows what delays added and which planned allowances were protected. [NOTES.md](NOTES.md) has the rules.

    stet build
    tmp/main examples/policy.json examples/trips.json
    tmp/main --json examples/policy.json - < examples/trips.json

The first run prints [examples/statement.txt](examples/statement.txt), and the second a line of JSON for each trip. [A diverted trip](examples/diversion.json) gets [this statement](examples/diversion.txt). The exit code is 1 for a mistake in the data, 2 for a wrong argument or a file that can't be read, and 3 if the output couldn't be written.

| A line that says | Was |
|-|-|
| as planned | earned in the city where the plan earned it |
| moved from X | earned, but in another city than planned |
| added | earned, though the plan didn't earn it |
| protected | earned only by the plan, whose date, span and minutes it shows |
| protected rate | moved to a cheaper city with the same currency. This line is the difference |

## Input
**The policy** ([example](examples/policy.json)) has:
- `duty`: a duty runs from `report_minutes` before a departure to `release_minutes` after an arrival, each at most a day. A break of at least `min_layover_minutes` between duties is a layover.
- `windows`: each meal's local hours, and the `min_minutes` of them that earn it. Meals can have any names, and `overnight` is the night's window.
- `cities`: each one's `clock` (a first offset from UTC, and any `changes`), its `currency`, its `rates` for every window, and any `windows` of its own.

**The trips** ([example](examples/trips.json)) each have an `id`, a `base`, and their `planned` and `actual` flights. A flight may list the `meals` served aboard, and the `hotel_meals` of the layover after it. Times are whole minutes in the years 1 to 9998, with `Z` or any offset.

## The library
`Policy(tables)` checks a policy, and `Statement(policy, trip)` works out a trip. Neither reads a file or a clock. [examples/demo.stet](examples/demo.stet) shows both. A trip passes through these modules in src/:

| Module | Its job |
|-|-|
| itinerary | checks the flights, and cuts them into spans |
| coverage | finds the covered minutes of each window, and groups windows that are one meal |
| earning | decides whether each meal or night is earned, provided or too short |
| pairing, settlement | compare that with the plan, and make the lines |
| totals, statement | group the lines, and add them up |
| text_report, json_report | lay a statement out |

## What's proved
These hold for every input on which the step returns.
- Every minute from the first report to the last release is in exactly one span.
- While a clock isn't changed, the minutes found for a window are exactly those at which it shows a time in that window, each once. Moving that clock by 24 hours changes none of them.
- Grouping windows into meals neither drops nor repeats one. The windows of two lunches, say, open at least 12 hours apart, and those of one lunch follow each other more closely.
- A meal is earned exactly when the minutes that were found reach a minimum of one of its windows, and none of the servings that were found provides it.
- Settling pays whatever was earned once, at its full rate. It pays nothing that was too short or provided, even as protected. Each planned allowance has a line, or is shown as provided, with a window less than 12 hours from its own.
- In a statement, each currency's total is exactly the sum of its cities', and each city's the sum of its lines.

## What's only tested
- Each span's kind and city, the offset at a given time, finding the servings, the choice of the city that pays, and how the steps fit together. Random trips are compared with a model that lives through them minute by minute, and run again with clocks moved across the date line.
- Which actual meal stands for which planned one, each line's label, a protected line's amount, and that no meal is both added and protected.
- Reading and refusing input, refusing a total that would overflow, the dates that are shown, and both layouts. test/large.sh runs 20,000 trips, and one that lasts a century.
