Trip PAC-12

Spans
  SYD  duty     2027-03-02T20:30+11:00 to 2027-03-03T00:30+11:00
  AKL  duty     2027-03-03T02:30+13:00 to 2027-03-03T15:00+13:00
  LAX  duty     2027-03-02T18:00-08:00 to 2027-03-02T18:30-08:00
  LAX  layover  2027-03-02T18:30-08:00 to 2027-03-03T09:00-08:00
  LAX  duty     2027-03-03T09:00-08:00 to 2027-03-04T01:00-08:00
  SYD  duty     2027-03-04T20:00+11:00 to 2027-03-04T20:30+11:00

Paid in AUD
  SYD  2027-03-02  dinner  duty  120 min  59.75  protected

Paid in NZD
  AKL  2027-03-03  lunch  duty  120 min  36.00  moved from HNL

Paid in USD
  LAX  2027-03-02  dinner     layover  180 min  46.25  moved from HNL
  LAX  2027-03-02  overnight  layover  480 min  60.00  moved from HNL
  LAX  2027-03-03  lunch      duty     120 min  28.00  added
  LAX  2027-03-03  dinner     duty     210 min  46.25  moved from HNL
  HNL  2027-03-02  dinner     layover  180 min   8.75  protected rate
  HNL  2027-03-02  overnight  layover  480 min  10.00  protected rate
  HNL  2027-03-03  dinner     duty     150 min   8.75  protected rate

Not earned
  SYD  2027-03-02  dinner     30 of the 60 min needed
  AKL  2027-03-03  breakfast  provided aboard
  LAX  2027-03-03  breakfast  provided by the hotel

Totals
              as planned   moved  added  protected   total
  AUD  SYD          0.00    0.00   0.00      59.75   59.75
  AUD  total        0.00    0.00   0.00      59.75   59.75
  NZD  AKL          0.00   36.00   0.00       0.00   36.00
  NZD  total        0.00   36.00   0.00       0.00   36.00
  USD  LAX          0.00  152.50  28.00       0.00  180.50
  USD  HNL          0.00    0.00   0.00      27.50   27.50
  USD  total        0.00  152.50  28.00      27.50  208.00
