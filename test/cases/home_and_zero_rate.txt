Trip HOME-1

Spans
  LHR  duty  2027-02-10T11:00+00:00 to 2027-02-10T13:00+00:00
  MAN  duty  2027-02-10T13:00+00:00 to 2027-02-10T15:00+00:00
  LHR  duty  2027-02-10T15:00+00:00 to 2027-02-10T15:30+00:00
  LHR  home  2027-02-10T15:30+00:00 to 2027-02-11T11:00+00:00
  LHR  duty  2027-02-11T11:00+00:00 to 2027-02-11T13:00+00:00
  MAN  duty  2027-02-11T13:00+00:00 to 2027-02-11T15:00+00:00
  LHR  duty  2027-02-11T15:00+00:00 to 2027-02-11T15:30+00:00

Paid in GBP
  MAN  2027-02-10  lunch  duty  120 min  18.00  as planned
  MAN  2027-02-11  lunch  duty  120 min  18.00  as planned

Totals
              as planned  moved  added  protected  total
  GBP  MAN         36.00   0.00   0.00       0.00  36.00
  GBP  total       36.00   0.00   0.00       0.00  36.00

Trip FRA-1

Spans
  LHR  duty     2027-02-08T15:00+00:00 to 2027-02-08T17:00+00:00
  MAN  duty     2027-02-08T17:00+00:00 to 2027-02-08T17:30+00:00
  MAN  layover  2027-02-08T17:30+00:00 to 2027-02-09T10:30+00:00
  MAN  duty     2027-02-09T10:30+00:00 to 2027-02-09T12:20+00:00
  LHR  duty     2027-02-09T12:20+00:00 to 2027-02-09T12:50+00:00

Paid in EUR
  FRA  2027-02-08  dinner     layover  150 min  40.00  protected rate
  FRA  2027-02-09  breakfast  layover  180 min  18.00  protected rate

Paid in GBP
  MAN  2027-02-08  dinner     layover  180 min   0.00  moved from FRA
  MAN  2027-02-08  overnight  layover  480 min  40.00  moved from FRA
  MAN  2027-02-09  breakfast  layover  180 min   0.00  moved from FRA

Not earned
  LHR  2027-02-09  lunch  50 of the 60 min needed

Totals
              as planned  moved  added  protected  total
  EUR  FRA          0.00   0.00   0.00      58.00  58.00
  EUR  total        0.00   0.00   0.00      58.00  58.00
  GBP  MAN          0.00  40.00   0.00       0.00  40.00
  GBP  total        0.00  40.00   0.00       0.00  40.00
