# Reviews

## 2027-01-08, after late trips
**No bug found.**

### Tried
All on the built program, apart from examples/demo.stet, which calls the library.
- The 24 given cases. By hand: Samoa's missing day, Auckland to Honolulu and back, and a night that a change of the clock cuts to exactly its minimum.
- 750 random members with flown and canceled trips that arrive in any period, with periods cut at a line's moment or a minute after. All 3,635 payslips matched a separate calculation from the statements' lines, on clocks that don't change. 14 had a negative correction.
- 750 random policies with offsets of up to 23:59, many changes of the clock, windows of 1 to 1,439 minutes, and trips in the years 1 and 9998. None panicked or was refused.
- Files cut short or doubled, repeated keys, nulls, odd times and offsets, amounts at their limits, control characters in ids, the decimals of 41 currencies, a full disk, and the output fed back in.
- 3,000 cities with 200 changes each, 50,000 trips and 200,000 members with a late trip, in 5 s and 700 MB. A trip of 1,440 flights took 1 s.

### For the owner to decide
Each of these is as README.md or NOTES.md says, but could hurt someone. The first four use test/payroll's policy and trips, and a member paid in GBP at 0.7875 a dollar and 0.86 a euro, for 7 to 14 February 2027.
1. **A late replacement pays its meals again if the paid trip isn't listed.** After canceled JFK-OFF has been paid, `"trips": ["LAX-1"], "late": ["LAX-1"]` pays 167.74, with no warning. With JFK-OFF listed too it pays 3.94, which is right. Listing a trip from a closed period is easy to forget.
2. **A `late` that's copied into the next payroll pays again.** The same entry pays another 167.74 for 14 to 21 February.
3. **A late trip can leave a member in debt** (NOTES.md's open question). Late FRA-2 beside paid JFK-OFF pays nothing and carries 12.28. The dollars are taken back at today's rate, so at 0.90 the member gives back 125.10 for meals that paid 109.46. With no rate for dollars, the whole payroll is refused, though the late trip has none.
4. **An advance that arrives with a late trip's paperwork is never deducted.** Late LAX-1 with an advance of 100 USD on 3 February still pays 167.74, and the payslip doesn't mention the advance. The ticket asks for this, which is safe only if advances are never late.
5. **A night's window under any name but `overnight` is a meal.** Spell it `Overnight` throughout examples/policy.json, and examples/trips.json gains 80.00 AUD for a night on duty, with no warning.
6. **An offset table that's out of date loses meals,** which the owner has already accepted. With examples/policy.json, a flight from LAX at 2027-11-10T13:45-08:00 gets 15 minutes of lunch and not 75, and so loses 28.00 USD.

### What's called proved
- README.md said that two trips together pay no more for a meal than the dearer line. That's proved only of any two lines. A trip that pays 30 and a protected rate of 10, beside a canceled one's 35, rightly pays 40 in all.
- It said that being late neither pays a meal twice nor loses one. That's proved before converting, and only if earlier payrolls had the same other trips. See 1 to 3.
