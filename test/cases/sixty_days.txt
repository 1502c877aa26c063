Trip FRA-3

Spans
  LHR  duty  2027-04-03T05:00+00:00 to 2027-04-03T07:30+00:00
  FRA  duty  2027-04-03T08:30+01:00 to 2027-04-03T11:00+01:00
  LHR  duty  2027-04-03T10:00+00:00 to 2027-04-03T10:30+00:00

Paid in EUR
  FRA  2027-02-02  lunch  duty  90 min  24.00  protected

Paid in GBP
  LHR  2027-04-03  breakfast  duty  120 min  15.00  added

Totals
              as planned  moved  added  protected  total
  EUR  FRA          0.00   0.00   0.00      24.00  24.00
  EUR  total        0.00   0.00   0.00      24.00  24.00
  GBP  LHR          0.00   0.00  15.00       0.00  15.00
  GBP  total        0.00   0.00  15.00       0.00  15.00
