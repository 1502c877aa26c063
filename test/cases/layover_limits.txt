Trip SIX-HOURS

Spans
  JFK  duty     2027-02-02T10:00-05:00 to 2027-02-03T01:00-05:00
  TYO  duty     2027-02-03T15:00+09:00 to 2027-02-03T15:30+09:00
  TYO  layover  2027-02-03T15:30+09:00 to 2027-02-04T10:00+09:00
  TYO  duty     2027-02-04T10:00+09:00 to 2027-02-05T00:00+09:00
  JFK  duty     2027-02-04T10:00-05:00 to 2027-02-04T10:30-05:00

Paid in USD
  JFK  2027-02-02  lunch  duty  120 min  30.00  as planned

Paid in JPY
  TYO  2027-02-03  dinner     layover  360 min  6500  as planned
  TYO  2027-02-03  overnight  layover  480 min  7000  as planned
  TYO  2027-02-04  breakfast  layover  180 min  2400  as planned
  TYO  2027-02-04  lunch      duty     120 min  3200  as planned
  TYO  2027-02-04  dinner     duty     180 min  6500  as planned

Totals
              as planned  moved  added  protected  total
  USD  JFK         30.00   0.00   0.00       0.00  30.00
  USD  total       30.00   0.00   0.00       0.00  30.00
  JPY  TYO         25600      0      0          0  25600
  JPY  total       25600      0      0          0  25600

Trip UNDER-SIX

Spans
  JFK  duty     2027-02-02T10:00-05:00 to 2027-02-03T01:00-05:00
  TYO  duty     2027-02-03T15:00+09:00 to 2027-02-03T15:30+09:00
  TYO  layover  2027-02-03T15:30+09:00 to 2027-02-04T10:00+09:00
  TYO  duty     2027-02-04T10:00+09:00 to 2027-02-05T00:00+09:00
  JFK  duty     2027-02-04T10:00-05:00 to 2027-02-04T10:30-05:00

Paid in USD
  JFK  2027-02-02  lunch  duty  120 min  30.00  as planned

Paid in JPY
  TYO  2027-02-03  overnight  layover  480 min  7000  as planned
  TYO  2027-02-04  breakfast  layover  180 min  2400  as planned
  TYO  2027-02-04  lunch      duty     120 min  3200  as planned
  TYO  2027-02-04  dinner     duty     180 min  6500  as planned

Not earned
  TYO  2027-02-03  dinner  provided aboard

Totals
              as planned  moved  added  protected  total
  USD  JFK         30.00   0.00   0.00       0.00  30.00
  USD  total       30.00   0.00   0.00       0.00  30.00
  JPY  TYO         19100      0      0          0  19100
  JPY  total       19100      0      0          0  19100

Trip LAYOVER-60

Spans
  LHR  duty     2027-02-02T15:30+00:00 to 2027-02-03T03:30+00:00
  LAX  duty     2027-02-02T19:30-08:00 to 2027-02-02T20:00-08:00
  LAX  layover  2027-02-02T20:00-08:00 to 2027-02-03T14:30-08:00
  LAX  duty     2027-02-03T14:30-08:00 to 2027-02-04T02:00-08:00
  LHR  duty     2027-02-04T10:00+00:00 to 2027-02-04T10:30+00:00

Paid in USD
  LAX  2027-02-02  dinner     layover  270 min  46.25  as planned
  LAX  2027-02-02  overnight  layover  480 min  60.00  as planned
  LAX  2027-02-03  breakfast  layover  180 min  22.50  as planned
  LAX  2027-02-03  lunch      layover  120 min  28.00  as planned
  LAX  2027-02-03  dinner     duty     180 min  46.25  as planned

Totals
              as planned  moved  added  protected   total
  USD  LAX        203.00   0.00   0.00       0.00  203.00
  USD  total      203.00   0.00   0.00       0.00  203.00

Trip LAYOVER-59

Spans
  LHR  duty     2027-02-02T15:30+00:00 to 2027-02-03T03:31+00:00
  LAX  duty     2027-02-02T19:31-08:00 to 2027-02-02T20:01-08:00
  LAX  layover  2027-02-02T20:01-08:00 to 2027-02-03T14:30-08:00
  LAX  duty     2027-02-03T14:30-08:00 to 2027-02-04T02:00-08:00
  LHR  duty     2027-02-04T10:00+00:00 to 2027-02-04T10:30+00:00

Paid in GBP
  LHR  2027-02-02  dinner  duty  269 min  35.00  as planned

Paid in USD
  LAX  2027-02-02  overnight  layover  480 min  60.00  as planned
  LAX  2027-02-03  breakfast  layover  180 min  22.50  as planned
  LAX  2027-02-03  lunch      layover  120 min  28.00  as planned
  LAX  2027-02-03  dinner     duty     180 min  46.25  as planned

Totals
              as planned  moved  added  protected   total
  GBP  LHR         35.00   0.00   0.00       0.00   35.00
  GBP  total       35.00   0.00   0.00       0.00   35.00
  USD  LAX        156.75   0.00   0.00       0.00  156.75
  USD  total      156.75   0.00   0.00       0.00  156.75
