# Notes

## Open questions
1. In which order should Withheld list two lines of one trip that have the same moment? No ticket says, but one case puts Dubai's dinner before Los Angeles's breakfast, against their statement's order. So they go alphabetically by city. No amount depends on it.

## Rules that must always hold
On a trip's statement:
1. A meal is earned when enough minutes of its local window are covered, and only then.
2. A meal that was provided is never paid, not even as a protected one, however few of its minutes were covered.
3. Crossing the date line neither duplicates nor loses an earned meal.
4. Every minute from report to release is in exactly one span.
5. Every allowance that was earned is paid once, and no planned one vanishes: it's earned, protected or shown as provided.
6. Each currency's total equals its lines exactly.
7. A layover meal is paid unless a serving is in its layover's window, or less than 6 hours from the middle. Then it's never paid.
8. No trip of over 60 days is paid.

On payslips, which are made from the statements' lines:

9. However time is cut into periods, each of a member's lines, withholdings and advances counts in exactly one, with the same amount. If a late trip changes a withholding whose period has been paid, the change counts in exactly one too, so the sums are as if the trip had been on time.
10. No member is paid twice for one meal, even with clocks exactly 12 hours apart.
11. Paid less carried is exactly the converted balances less owed. Neither is negative, and one is 0.
12. No line of a late trip is left out for being older than the period.
13. A trip whose planned and actual spans all lie in one period has every line in that period.

## Other rules
### Earning
- In the air, the clock and rates are those of the city that the flight left, until it lands. A window that the clock jumps over on landing was never covered, so it isn't earned.
- A crew on duty at base earns meals at the base's rates, from report to release, even between two flights. A break at base that's long enough for a layover is time at home, and earns nothing.
- An overnight takes enough minutes of a local night window, on a layover. A night on duty earns none.
- Two windows are one meal when they open less than 12 hours apart in real time, whatever their dates. So lunch on Honolulu's Monday and lunch an hour later on Auckland's Tuesday are one. Tuesday's dinner in Sydney and Tuesday's dinner in Los Angeles, 19 hours later, are two.
- A run of windows that lasts 12 hours is cut at the widest gap that begins in its first 12, or the later in a tie. So a dinner in Dubai between those two goes with Sydney's.
- A meal's minutes add up across spans and cities, so 30 of London's lunch and 30 of New York's earn a lunch that needs 60. They're those that really passed, so an hour that the clocks repeat counts twice.
- A meal is a *layover meal* if its minutes in one layover reach that city's minimum by themselves. It's shown under that layover's city, span and date, with all its minutes, and paid at that city's rate. If two layovers do, it's the one with more minutes, or the later in a tie. A night's city is chosen likewise.
- For any other meal or night, of the cities whose minimum its minutes meet, the one with the most minutes pays, and its span with the most is named. A tie goes to the later.
- A line's date is the local date on which its window opened, so a night has its evening's date. If the named span has several of the meal's windows, it's the first whose minimum is met. A city that has crossed the date line since then shows the date that it had.

### Provided meals
- A serving counts only in its own trip. It cancels the meal of that name if it's in one of the meal's windows, or less than 6 hours from that window's middle. For a layover meal, only that layover's window counts, so dinner aboard out of New York doesn't cancel that evening's in Tokyo. A serving that's that near two meals cancels both, and one that's near no planned or covered window cancels nothing.
- A hotel serves its meal in the middle of each window of which at least that city's minimum minutes fall between release and the next report, and serves nothing in any other. If the clock changes during a window, its minutes on both sides add up.
- Hotel meals count in any break, even one at base or too short for a layover. They have no effect if there's no time between release and the next report.
- A meal that's both provided and too short is shown as provided.

### Protection
- Each planned allowance is protected by itself, and not the trip's total, whatever caused the change. So a trip that slips by a day keeps its first day's meals and adds its last day's, and a canceled trip keeps everything.
- An actual meal or night can stand for a planned one if their closest windows open less than 12 hours apart, or exactly 12 with the actual one first.
- A meal that moves to another city is paid once, where it was earned. If the planned rate was higher and in the same currency, the difference is protected. Rates in different currencies aren't compared, but a rate of 0 is lower in any, so then the whole planned rate is protected.
- A planned meal loses its protection, or its protected rate, if an actual serving cancels it. A serving that's near only the planned window doesn't cancel the meal that was earned in its place.
- Nor is a planned meal protected if a provided actual meal stands for it, even in another city, however few of its minutes were covered. But none stands for a layover meal that no actual serving cancels. One actual meal stands for only one planned meal.
- If an actual meal could stand for several planned ones, or the reverse, those with the closest windows are paired first. A tie goes to those whose lines' windows are closest, and then to the earliest.
- A meal that the plan provided is paired like any other. If the actual trip didn't provide it, it counts as added.

### Input
- Each list of flights has to lead from base back to base, in order. Enter a ground transfer as a flight. A canceled trip has `"actual": []`, and one from standby has `"planned": []`.
- A trip is refused if its last planned or last actual flight lists a hotel meal. An empty list is fine.
- A trip is refused if it lasts more than 86,400 minutes from its earliest departure to its latest arrival, planned or actual. That's checked before its routes, and the message gives both times in UTC.
- A mistake in the policy names the city, and the meal or window, that it's about, as in `cities.FRA.rates.lunch, line 33`. A file that isn't JSON gets only a position.
- A table's first offset applies before its first change, and its last change lasts forever.
- Any three capital letters are a currency, and one that isn't known has two decimal places.
- An unknown field, an unknown base (even with no flights), a flight's unknown city or meal, a repeated trip id, or a rate finer than its currency's smallest unit is refused. If any trip is refused, no statement is printed.

### Payslips
- A line's *moment* is the real time at which the window that gives its date opened.
- A line *counts at* its moment, or at its trip's first report if that's later. The first report is the planned or the actual one, whichever is earlier. Late trips aside, a line and its withholding count in the period that holds that time, and an advance in the one that holds its `at`.
- A change of the clock during a window doesn't move its moment, even for a crew that arrives after the change. A window whose opening the clock skips opens at the change, and one whose opening it repeats opens the first time.
- A member's lines are taken in this order, in the period or not: earned before protected (protected rates included), then by moment, then in the member's order of trips, then alphabetically by city, and then in their statement's order.
- A line *repeats* each earlier one that's from another trip, has its kind, has a moment less than 12 hours away, and still pays something. For a protected line or rate, a moment exactly 12 hours before its own is near enough too. If all those are in its currency, the sum that they still pay is withheld, up to its own amount. Otherwise all of it is. A protected rate is withheld like any other line, even against the same payment as its meal.
- Each currency with a line, a correction or an advance that counts, even one of 0, has a balance: allowances less withheld less advances. It's multiplied exactly by its rate, and rounded once to the home currency's smallest unit, halves away from zero. Rates are never inverted or chained.
- The total of the converted balances, less what's owed, is paid. If that's negative, nothing is paid and the shortfall is carried.
- Trips has a row for each trip and currency with a line that counts, before withholding. Trips are in the member's order, and currencies are always alphabetical. Withheld lists amounts above 0, in the lines' order. The text leaves out empty blocks.

### Late trips
- A member's `late` trips were in none of their earlier payrolls, and their other trips were paid on time. A trip is late only for a member who says so.
- A line is *from before the period* if the time that it counts at is. A late trip's lines from before the period count in it, with their withholdings, at its exchange rates. Its later lines count as usual, and an advance counts only by its `at`.
- Being late doesn't change a line's place in the order, since pay mustn't depend on when the paperwork came. So a late trip can change what's withheld from another trip's line from before the period. That change is a *correction*, and counts in this period: what's withheld given all the member's trips, less what's withheld without the late ones.
- A correction is listed in Withheld under its own line, and adds no row to Trips. It's negative if less is now withheld, as when the line that it repeated no longer pays. If nothing changed, there's no correction.
- A correction is converted at this period's rates. If the trips' currencies differ, it can take back more than the late trip pays.
- Each of a late trip's rows in Trips ends with `late`, or `"late":true` in JSON, even if none of its lines is from before the period.

### Payroll refusals
If anything is refused, no payslip is printed. Every trip is checked as for a statement, whether or not a member lists it. These are refused too:
- An unknown field, a blank id, or a period that doesn't end after it starts.
- An exchange rate that isn't above 0, has over 8 decimals or is for the home currency itself, even if nobody needs it.
- A repeated member, an unknown trip, or a trip that one member lists twice.
- An id in `late` that isn't among that member's trips, or is there twice.
- An advance or a debt that's negative or finer than its currency's smallest unit, in the period or not.
- Two trips of one member whose actual spans share a minute, in the period or not. Time at home in the middle of a trip is one of its spans.
- A balance, even of 0, with no rate.
- An amount of over 922 trillion, whether it's supplied or would be shown, or an exchange rate of over 92 billion. Those are the most that can be held exactly.
