Trip REROUTED

Spans
  LAX  duty     2027-02-01T15:00-08:00 to 2027-02-01T19:00-08:00
  SEA  duty     2027-02-01T19:00-08:00 to 2027-02-01T19:30-08:00
  SEA  layover  2027-02-01T19:30-08:00 to 2027-02-05T08:00-08:00
  SEA  duty     2027-02-05T08:00-08:00 to 2027-02-05T12:00-08:00
  LAX  duty     2027-02-05T12:00-08:00 to 2027-02-05T12:30-08:00

Paid in USD
  SEA  2027-02-01  dinner     layover  180 min  40.00  moved from LAX
  SEA  2027-02-01  overnight  layover  480 min  60.00  moved from DXB
  SEA  2027-02-02  breakfast  layover  180 min  20.00  moved from LAX
  SEA  2027-02-02  lunch      layover  120 min  30.00  moved from DXB
  SEA  2027-02-02  dinner     layover  180 min  40.00  moved from DXB
  SEA  2027-02-02  overnight  layover  480 min  60.00  moved from DXB
  SEA  2027-02-03  breakfast  layover  180 min  20.00  moved from DXB
  SEA  2027-02-03  lunch      layover  120 min  30.00  moved from DXB
  SEA  2027-02-03  dinner     layover  180 min  40.00  moved from DXB
  SEA  2027-02-03  overnight  layover  480 min  60.00  moved from DXB
  SEA  2027-02-04  breakfast  layover  180 min  20.00  moved from DXB
  SEA  2027-02-04  lunch      layover  120 min  30.00  moved from DXB
  SEA  2027-02-04  dinner     layover  180 min  40.00  moved from DXB
  SEA  2027-02-04  overnight  layover  480 min  60.00  added
  SEA  2027-02-05  breakfast  layover  180 min  20.00  added
  LAX  2027-02-01  dinner     duty     180 min   6.25  protected rate
  LAX  2027-02-02  breakfast  duty     120 min   2.50  protected rate
  DXB  2027-02-02  dinner     layover   60 min  50.00  protected
  DXB  2027-02-03  breakfast  layover  180 min  20.00  protected
  DXB  2027-02-03  dinner     layover  180 min  10.00  protected rate
  DXB  2027-02-04  dinner     layover  180 min  10.00  protected rate
  DXB  2027-02-05  dinner     duty     180 min  10.00  protected rate

Not earned
  LAX  2027-02-05  lunch  30 of the 60 min needed

Totals
              as planned   moved  added  protected   total
  USD  SEA          0.00  490.00  80.00       0.00  570.00
  USD  LAX          0.00    0.00   0.00       8.75    8.75
  USD  DXB          0.00    0.00   0.00     100.00  100.00
  USD  total        0.00  490.00  80.00     108.75  678.75
