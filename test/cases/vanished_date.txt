Trip APW-1

Spans
  AKL  duty     2011-12-30T05:00+13:00 to 2011-12-30T10:00+13:00
  APW  duty     2011-12-29T11:00-10:00 to 2011-12-29T11:30-10:00
  APW  layover  2011-12-29T11:30-10:00 to 2011-12-31T14:00+14:00
  APW  duty     2011-12-31T14:00+14:00 to 2011-12-31T19:00+14:00
  AKL  duty     2011-12-31T18:00+13:00 to 2011-12-31T18:30+13:00

Paid in NZD
  AKL  2011-12-30  breakfast  duty  180 min  30.00  as planned

Paid in WST
  APW  2011-12-29  lunch      layover  120 min   50.00  as planned
  APW  2011-12-29  dinner     layover  180 min   85.00  as planned
  APW  2011-12-29  overnight  layover  480 min  110.00  as planned
  APW  2011-12-31  breakfast  layover  180 min   35.00  as planned
  APW  2011-12-31  lunch      layover  120 min   50.00  as planned
  APW  2011-12-31  dinner     duty      90 min   85.00  as planned

Totals
              as planned  moved  added  protected   total
  NZD  AKL         30.00   0.00   0.00       0.00   30.00
  NZD  total       30.00   0.00   0.00       0.00   30.00
  WST  APW        415.00   0.00   0.00       0.00  415.00
  WST  total      415.00   0.00   0.00       0.00  415.00
