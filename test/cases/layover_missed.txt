Trip TYO-LATE

Spans
  JFK  duty     2027-02-02T16:00-05:00 to 2027-02-03T07:00-05:00
  TYO  duty     2027-02-03T21:00+09:00 to 2027-02-03T21:30+09:00
  TYO  layover  2027-02-03T21:30+09:00 to 2027-02-04T10:00+09:00
  TYO  duty     2027-02-04T10:00+09:00 to 2027-02-05T00:00+09:00
  JFK  duty     2027-02-04T10:00-05:00 to 2027-02-04T10:30-05:00

Paid in USD
  JFK  2027-02-02  lunch  duty  120 min  30.00  protected

Paid in JPY
  TYO  2027-02-03  dinner     layover  360 min  6500  protected
  TYO  2027-02-03  overnight  layover  480 min  7000  as planned
  TYO  2027-02-04  breakfast  layover  240 min  2400  as planned
  TYO  2027-02-04  lunch      duty     120 min  3200  as planned
  TYO  2027-02-04  dinner     duty     180 min  6500  as planned

Not earned
  JFK  2027-02-02  dinner  provided aboard

Totals
              as planned  moved  added  protected  total
  USD  JFK          0.00   0.00   0.00      30.00  30.00
  USD  total        0.00   0.00   0.00      30.00  30.00
  JPY  TYO         19100      0      0       6500  25600
  JPY  total       19100      0      0       6500  25600
