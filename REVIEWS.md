# Reviews

## 2027-01-08, after late trips
**No bug found.**

### Tried
All on the built program, apart from examples/demo.stet, which calls the library.
- The 24 given cases. By hand: Samoa's missing day, Auckland to Honolulu and back, and a night that a change of the clock cuts to exactly its minimum.
- 750 random members with flown and canceled trips that arrive in any period, with periods cut at a line's moment or a minute after. All 3,635 payslips matched a separate calculation from the statements' lines, on clocks that don't change. 14 had a negative correction.
- 750 random policies with offsets of up to 23:59, many changes of the clock, windows of 1 to 1,439 minutes, and trips in the years 1 and 9998. None panicked or was refused.
- Files cut short or doubled, repeated keys, nulls, odd times and offsets, amounts at their limits, control characters in ids, the decimals of 41 currencies, a full disk, and the output fed back in.
- 3,000 cities with 200 changes each, 50,000 trips and 200,000 members with a late trip, in 5 s and 700 MB. A trip of 1,440 flights took 1 s.

### For the owner to decide
Each of these is as README.md or NOTES.md says, but could hurt someone. The first four use test/payroll's policy and trips, and a member paid in GBP at 0.7875 a dollar and 0.86 a euro, for 7 to 14 February 2027. Number 5 has since been fixed.
1. **A late replacement pays its meals again if the paid trip isn't listed.** After canceled JFK-OFF has been paid, `"trips": ["LAX-1"], "late": ["LAX-1"]` pays 167.74, with no warning. With JFK-OFF listed too it pays 3.94, which is right. Listing a trip from a closed period is easy to forget.
2. **A `late` that's copied into the next payroll pays again.** The same entry pays another 167.74 for 14 to 21 February.
3. **A late trip can leave a member in debt** (NOTES.md's open question). Late FRA-2 beside paid JFK-OFF pays nothing and carries 12.28. The dollars are taken back at today's rate, so at 0.90 the member gives back 125.10 for meals that paid 109.46. With no rate for dollars, the whole payroll is refused, though the late trip has none.
4. **An advance that arrives with a late trip's paperwork is never deducted.** Late LAX-1 with an advance of 100 USD on 3 February still pays 167.74, and the payslip doesn't mention the advance. The ticket asks for this, which is safe only if advances are never late.
5. **A night's window under any name but `overnight` is a meal.** Spell it `Overnight` throughout examples/policy.json, and examples/trips.json gains 80.00 AUD for a night on duty, with no warning.
6. **An offset table that's out of date loses meals,** which the owner has already accepted. With examples/policy.json, a flight from LAX at 2027-11-10T13:45-08:00 gets 15 minutes of lunch and not 75, and so loses 28.00 USD.

### What's called proved
- README.md said that two trips together pay no more for a meal than the dearer line. That's proved only of any two lines. A trip that pays 30 and a protected rate of 10, beside a canceled one's 35, rightly pays 40 in all.
- It said that being late neither pays a meal twice nor loses one. That's proved before converting, and only if earlier payrolls had the same other trips. See 1 to 3.

## 2027-01-08, a second review
**No bug found.**

### Tried
- 20,000 random trips with delays, diversions and provided meals, among 24 cities with their real clocks and realistic flight times. Each was near a change of the clock, such as Nuuk's at 23:00, Lord Howe's half hour, Kiritimati's missing day or Kwajalein's repeated one. I searched their statements for a meal that was lost, paid twice, misdated, or paid though provided, and read a sample of what turned up. All of those followed the 12-hour and 6-hour rules.
- 40,040 payslips with withholding and late trips, in periods cut at a window's opening or a minute after, around 31 real changes of the clock. Their allowances and withheld all matched a separate calculation from the statements' lines.
- Amounts as strings, with exponents or with 40 digits. A byte order mark, CRLF, Latin-1, UTF-16, and names with wide, combining or right-to-left control characters. Links, pipes and folders as files, and closed standard streams.
- A caller of the library that writes all three inputs as JSON and reads them back. It got the command's payslip.
- 10,000 members who each list five years of trips, in 7 s. One member with 20,000 canceled trips on the same days took 1 s.

### For the owner to decide
Each of these follows README.md and NOTES.md, and none gives a warning. They use test/cases/policy.json, and dates are in 2027. Numbers 1, 3 and 6 have since been fixed.
1. **A canceled trip is paid beside its replacement if their clocks are exactly 12 hours apart.** Add SEA and DXB as copies of LAX, with DXB at +04:00. The canceled trip leaves LAX on 1 February at 16:00, is in DXB from the 2nd at 20:00 to the 5th at 08:00, and is back at 12:00, all in local time. Its replacement leaves and returns at the same times, with flights of 3 hours to SEA and back. The member is paid 1,115.50 USD, and nothing in DXB is withheld. With LAX and SEA at -07:00, as in summer, they're paid 673.25. New York and Hong Kong are 12 hours apart all summer.
2. **Correcting a trip after a payroll can pay a meal again, or lose it.** A flight leaves LHR on 28 February at 17:00Z, and lands for a layover in LAX at 20:00-08:00. With months cut at 00:00Z, February pays that dinner as London's, 35.00 GBP. Correct the landing to 19:00, and March pays it as LAX's, 46.25 USD. With the opposite correction, neither month pays it. `late` is only for a trip that was in no earlier payroll.
3. **A trip that's wholly in one period can have a meal in the one before.** A crew reports on 1 March at 00:00Z, for JFK to LAX from 01:00Z to 07:00Z, and flies back from 20:00Z to 01:00Z. Its statement has 160.50 USD, and a payslip from 1 March at 00:00Z has 110.50, since dinner opened an hour before. The 50.00 is paid only if February's payroll listed this March trip, or March's marks it late.
4. **A mistyped month is paid,** since it's within 60 days. JFK-1 of test/payroll/trips.json earns 219.00 USD. With 03 for 02 in its actual flight home, it earns 4,951.00. With 03 in both actual flights, every meal is paid twice, as protected and as added.
5. **A meal that's served at an odd hour is paid, and the serving isn't shown.** A flight leaves JFK on 3 February at 11:00-05:00, lands in TYO at 15:00+09:00, and serves `dinner` at 13:30-05:00. That's 6 hours from the middle of JFK's dinner, which is paid in the air, 50.00 USD.
6. **A window that's written on a 12-hour clock runs past midnight.** With lunch from 12:00 to `02:00`, FRA-1 of test/payroll/trips.json gains a lunch of 24.00 EUR, though it's only away from 15:00Z to 10:00Z the next day.
