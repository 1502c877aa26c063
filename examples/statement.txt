Trip PAC-11

Spans
  SYD  duty     2027-03-02T13:20+11:00 to 2027-03-03T04:20+11:00
  LAX  duty     2027-03-02T09:20-08:00 to 2027-03-02T09:50-08:00
  LAX  layover  2027-03-02T09:50-08:00 to 2027-03-04T02:30-08:00
  LAX  duty     2027-03-04T02:30-08:00 to 2027-03-04T18:30-08:00
  SYD  duty     2027-03-05T13:30+11:00 to 2027-03-05T14:00+11:00

Paid in AUD
  SYD  2027-03-02  lunch  duty  120 min  35.10  protected

Paid in USD
  LAX  2027-03-02  breakfast  layover  180 min  22.50  protected
  LAX  2027-03-02  lunch      layover  120 min  28.00  as planned
  LAX  2027-03-02  dinner     layover  180 min  46.25  as planned
  LAX  2027-03-02  overnight  layover  480 min  60.00  as planned
  LAX  2027-03-03  lunch      layover  120 min  28.00  as planned
  LAX  2027-03-03  dinner     layover  180 min  46.25  as planned
  LAX  2027-03-03  overnight  layover  270 min  60.00  added
  LAX  2027-03-04  breakfast  duty     180 min  22.50  as planned
  LAX  2027-03-04  lunch      duty     150 min  28.00  as planned

Not earned
  SYD  2027-03-02  lunch      40 of the 60 min needed
  SYD  2027-03-02  dinner     provided aboard
  LAX  2027-03-03  breakfast  provided by the hotel
  LAX  2027-03-04  dinner     30 of the 60 min needed

Totals
              as planned  moved  added  protected   total
  AUD  SYD          0.00   0.00   0.00      35.10   35.10
  AUD  total        0.00   0.00   0.00      35.10   35.10
  USD  LAX        259.00   0.00  60.00      22.50  341.50
  USD  total      259.00   0.00  60.00      22.50  341.50
