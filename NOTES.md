# Notes
The program's rules, apart from those that SPEC.md and README.md give. README.md explains the words.

## Rules that must always hold
On a trip's statement:
1. A meal that wasn't provided is earned when enough minutes of its local window are covered, and only then.
2. A meal that was provided is never paid, not even as a protected one, however few of its minutes were covered. It's provided just when its own trip serves a meal of that name in one of its windows, or less than 6 hours from that window's middle. For a layover meal, only that layover's window counts.
3. Crossing the date line neither duplicates nor loses an earned meal.
4. Every minute from report to release is in exactly one span.
5. Every allowance that was earned is paid once, and no planned one vanishes: it's earned, protected or shown as provided.
6. Each currency's total equals its lines exactly.
7. No trip is paid that lasts more than 60 days (86,400 minutes) from its earliest departure to its latest arrival, planned or actual.

On payslips, which are made from the statements' lines:

8. However time is cut into periods, each of a member's lines, withholdings and advances counts in exactly one, with the same amount. That includes a late trip's lines, however old they are, and any change that it makes to a withholding whose period has been paid. So the sums are as if the trip had been on time.
9. No member is paid twice for one meal, even with clocks exactly 12 hours apart.
10. Paid less carried is exactly the converted balances less owed. Neither is negative, and one is 0.
11. A trip whose planned and actual spans all lie in one period has every line in that period.

## Other rules
### Earning
- In the air, the clock and rates are those of the city that the flight left, until it lands. A window that the clock jumps over on landing was never covered, so it isn't earned.
- A crew on duty at base earns meals at the base's rates, from report to release, even between two flights.
- Two windows are one meal when they open less than 12 hours apart in real time, whatever their dates. So lunch on Honolulu's Monday and lunch an hour later on Auckland's Tuesday are one. Tuesday's dinner in Sydney and Tuesday's dinner in Los Angeles, 19 hours later, are two.
- A run of windows that lasts 12 hours is cut at the widest gap that begins in its first 12, or the later in a tie. So a dinner in Dubai between those two goes with Sydney's.
- A meal's minutes add up across spans and cities, so 30 of London's lunch and 30 of New York's earn a lunch that needs 60. They're those that really passed, so an hour that the clocks repeat counts twice.
- A meal is a *layover meal* if its minutes in one layover reach that city's minimum by themselves. It's shown under that layover's city, span and date, with all its minutes, and paid at that city's rate. If two layovers do, it's the one with more minutes, or the later in a tie. A night's city is chosen likewise.
- For any other meal or night, of the cities whose minimum its minutes meet, the one with the most minutes pays, and its span with the most is named. A tie goes to the later.
- A line's date is the local date on which its window opened, so a night has its evening's date. If the named span has several of the meal's windows, it's the first whose minimum is met. A city that has crossed the date line since then shows the date that it had.
- One serving can provide two meals, if it's near enough to both. A meal that's both provided and too short is shown as provided.
- A hotel serves its meal in the middle of each window of which at least that city's minimum minutes fall between release and the next report, and in no other. That holds in any break, even one at base or too short for a layover. If the clock changes during a window, its minutes on both sides add up.

### Protection
- Each planned allowance is protected by itself, and not the trip's total, whatever caused the change. So a trip that slips by a day keeps its first day's meals and adds its last day's, and a canceled trip keeps everything.
- An actual meal or night can stand for one planned one, if their closest windows open less than 12 hours apart, or exactly 12 with the actual one first. Where there's a choice, those with the closest windows are paired first. A tie goes to those whose lines' windows are closest, and then to the earliest.
- A meal that moves to another city is paid once, where it was earned. Rates in different currencies aren't compared, but a rate of 0 is lower in any, so then the whole planned rate is protected.
- An actual serving that's near only the planned window takes away the planned meal's protection, or its protected rate, but not the meal that was earned in its place.
- A planned meal isn't protected if a provided actual meal stands for it, even in another city. But none stands for a layover meal that rule 2 doesn't call provided.
- A meal that the plan provided is paired like any other. If the actual trip didn't provide it, it counts as added.

### Input
- A table's first offset applies before its first change.
- Any three capital letters are a currency, and one that isn't known has two decimal places.
- An unknown field, an unknown base (even with no flights), a flight's unknown city or meal, a repeated trip id, or a rate finer than its currency's smallest unit is refused.
- A repeated trip id is named before any trip's own mistake. A trip's length is checked first, and the message gives both times in UTC. Then come its planned flights, its actual ones and its base.
- A mistake in the policy names the city, and the meal or window, that it's about, as in `cities.FRA.rates.lunch, line 33`. A file that isn't JSON gets only a position.

### Payslips
- A line's moment is that of the window that gives its date. A change of the clock during the window doesn't move it, even for a crew that arrives after the change. A window whose opening the clock skips opens at the change, and one whose opening it repeats opens the first time.
- A member's lines are taken in this order, in the period or not, and late or not: earned before protected (protected rates included), then by moment, then in the member's order of trips, then alphabetically by city, and then in their statement's order.
- A line *repeats* each earlier one that's from another trip, has its kind, has a moment less than 12 hours away, and still pays something. For a protected line or rate, a moment exactly 12 hours before its own is near enough too. If all those are in its currency, the sum that they still pay is withheld, up to its own amount. Otherwise all of it is. A protected rate is withheld even against the same payment as its meal.
- A withholding counts in the same period as its line.
- Each currency with a line, a correction or an advance that counts, even one of 0, has a balance: allowances less withheld less advances. It's multiplied exactly by its rate, and rounded once to the home currency's smallest unit, halves away from zero.
- Trips has a row for each trip and currency with a line that counts, before withholding. Trips are in the member's order, and currencies are always alphabetical. Withheld lists each withholding and correction that isn't 0, in the lines' order. The text leaves out empty blocks.

### Late trips
- A trip is late only for a member who says so. Their other trips are taken to have been paid on time.
- A correction is for a line that counts before the period, of a trip that isn't late. It's what's withheld from that line given all the member's trips, less what's withheld without the late ones, unless that's 0. It's listed in Withheld under its own line, and adds no row to Trips.
- A correction is converted at this period's rates. If the trips' currencies differ, it can take back more than the late trip pays.
- Each of a late trip's rows in Trips ends with `late`, or `"late":true` in JSON, even if none of its lines is from before the period.

### Payroll refusals
Every trip is checked as for a statement, whether or not a member lists it. These are refused too:
- A blank id, or a period that doesn't end after it starts.
- An exchange rate that isn't above 0, has over 8 decimals or is for the home currency itself, even if nobody needs it.
- A repeated member, an unknown trip, or a trip that one member lists twice.
- An id in `late` that isn't among that member's trips, or is there twice.
- An advance or a debt that's negative or finer than its currency's smallest unit, in the period or not.
- Two trips of one member whose actual spans share a minute, in the period or not. Time at home in the middle of a trip is one of its spans.
- A balance, even of 0, with no rate.
- An amount of over 922 trillion, whether it's supplied or would be shown, or an exchange rate of over 92 billion. Those are the most that can be held exactly.
