Trip REPORT-0659

Spans
  LHR  duty     2027-02-02T15:00+00:00 to 2027-02-02T17:30+00:00
  FRA  duty     2027-02-02T18:30+01:00 to 2027-02-02T19:00+01:00
  FRA  layover  2027-02-02T19:00+01:00 to 2027-02-03T06:59+01:00
  FRA  duty     2027-02-03T06:59+01:00 to 2027-02-03T10:00+01:00
  LHR  duty     2027-02-03T09:00+00:00 to 2027-02-03T09:30+00:00

Paid in EUR
  FRA  2027-02-02  dinner     layover  150 min  40.00  as planned
  FRA  2027-02-02  overnight  layover  480 min  55.00  as planned
  FRA  2027-02-03  breakfast  duty     180 min  18.00  as planned

Totals
              as planned  moved  added  protected   total
  EUR  FRA        113.00   0.00   0.00       0.00  113.00
  EUR  total      113.00   0.00   0.00       0.00  113.00

Trip REPORT-0700

Spans
  LHR  duty     2027-02-02T15:00+00:00 to 2027-02-02T17:30+00:00
  FRA  duty     2027-02-02T18:30+01:00 to 2027-02-02T19:00+01:00
  FRA  layover  2027-02-02T19:00+01:00 to 2027-02-03T07:00+01:00
  FRA  duty     2027-02-03T07:00+01:00 to 2027-02-03T10:00+01:00
  LHR  duty     2027-02-03T09:00+00:00 to 2027-02-03T09:30+00:00

Paid in EUR
  FRA  2027-02-02  dinner     layover  150 min  40.00  as planned
  FRA  2027-02-02  overnight  layover  480 min  55.00  as planned

Not earned
  FRA  2027-02-03  breakfast  provided by the hotel

Totals
              as planned  moved  added  protected  total
  EUR  FRA         95.00   0.00   0.00       0.00  95.00
  EUR  total       95.00   0.00   0.00       0.00  95.00
