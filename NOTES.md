# Notes

## Open questions
SPEC.md is a short brief, so each of these was decided here. They all change what a crew is paid.

1. **Whose clock and rates apply in the air?** Those of the city that the flight left, until it lands. A window that the clock jumps over on landing was never covered, so it isn't earned.
2. **When are two windows the same meal?** When they open less than 12 hours apart in real time, whatever their dates. Lunch on Honolulu's Monday and lunch an hour later on Auckland's Tuesday are one meal, and so are London's lunch and New York's five hours later. Tuesday's dinner in Sydney and Tuesday's dinner in Los Angeles, 19 hours later, are two, even if the crew also covered Dubai's between them. Such a run of windows is cut at the widest gap that begins in its first 12 hours, or the later in a tie, so Dubai's dinner goes with Sydney's. New York's dinner and Tokyo's, under 10 hours later, are one, so serving the first aboard cancels the second on the layover. A shorter limit would pay it, but a round trip could then earn more dinners than it has days.
3. **What is protected?** Each planned allowance by itself, and not the trip's total, whatever caused the change. So a trip that slips by a day keeps its first day's meals and adds its last day's, and a canceled trip keeps everything. A planned meal that ends up being provided isn't protected.
4. **What if a delay moves a meal to another city?** It's paid once, where it was earned. If the planned rate was higher and in the same currency, the difference is protected. Rates in different currencies aren't compared, since no exchange rates are supplied. But a rate of 0 is lower in any currency, so then the whole planned rate is protected.
5. **What earns an overnight?** Enough minutes of a local night window, on a layover. A night on duty earns none.
6. **Which meal does a provided one cancel?** One served aboard cancels the meal of that name if it's served in its window, or less than 6 hours from the window's middle. A hotel's cancels each meal of that name whose window is open between release and the next report, even for a minute, and otherwise counts as served in the middle of that window. A serving that's that near two meals cancels both, where it could cancel just the nearer.
7. **Is a planned meal protected if a diverted crew is served it in another city's window?** No, however few minutes of that window they cover, since the brief says "never when it was provided". One actual meal stands for only one planned meal, so a second planned one is still protected, unless the serving cancels it too by question 6. A serving that's near no planned or covered window cancels nothing, and one that's near only the planned window doesn't cancel the meal that was earned in its place.
8. **Do minutes in two cities' windows add up?** Yes, if they're one meal by question 2. So 30 minutes of London's lunch and 30 of New York's earn a lunch that needs 60. Asking for the minimum in one city would lose a lunch during which the crew lands, even just across the date line.
9. **Is a crew on duty at base "away from base"?** Yes, from report to release, so it earns meals at the base's rates, even between two flights. A break at base that's long enough for a layover is time at home, and earns nothing. The alternative is to count only from departure to arrival.
10. **How long can a trip be?** There's no limit, so a mistyped year that keeps the flights in order is paid as a long layover, and takes about 1 GB of memory for each 1,000 years. Given a longest trip, it could be refused.

## Rules that must always hold
1. A meal is earned when enough minutes of its local window are covered, and only then.
2. A meal that was provided is never paid, not even as a protected one, however few of its minutes were covered.
3. Crossing the date line neither duplicates nor loses an earned meal.
4. Every minute from report to release is in exactly one span.
5. Every allowance that was earned is paid once, and no planned one vanishes: it's earned, protected or shown as provided.
6. Each currency's total equals its lines exactly.

## Other rules
- A meal's minutes add up across spans and cities, and are those that really passed, so an hour that the clocks repeat counts twice.
- Of the cities whose minimum that sum meets, the one with the most minutes pays, and its span with the most is named. A tie goes to the later.
- A line's date is the local date on which its window opened, so a night has its evening's date. If the named span has several of the meal's windows, it's the first whose minimum is met. A city that has crossed the date line since then shows the date that it had.
- If an actual meal could stand for several planned ones, or the reverse, those with the closest windows are paired first. A tie goes to those whose lines' windows are closest, and then to the earliest.
- A moved meal's higher rate isn't protected if a serving falls on its planned window.
- A meal that's both provided and too short is shown as provided.
- Hotel meals count in any break, even one at base or too short for a layover. They have no effect after the last flight, or if there's no time between release and the next report.
- A meal that the plan provided is paired like any other. If the actual trip didn't provide it, it counts as added.
- Each list of flights has to lead from base back to base, in order. Enter a ground transfer as a flight. A canceled trip has `"actual": []`, and one from standby has `"planned": []`.
- A table's first offset applies before its first change, and its last change lasts forever.
- Any three capital letters are a currency, and one that isn't known has two decimal places.
- An unknown field, a flight's unknown city or meal, a repeated trip id, or a rate finer than its currency's smallest unit is refused. If any trip is refused, no statement is printed.
