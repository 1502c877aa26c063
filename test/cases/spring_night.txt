Trip SPRING-240

Spans
  JFK  duty     2027-03-13T16:00-05:00 to 2027-03-13T23:00-05:00
  LAX  duty     2027-03-13T20:00-08:00 to 2027-03-13T20:30-08:00
  LAX  layover  2027-03-13T20:30-08:00 to 2027-03-14T03:00-07:00
  LAX  duty     2027-03-14T03:00-07:00 to 2027-03-14T09:00-07:00
  JFK  duty     2027-03-14T12:00-04:00 to 2027-03-14T12:30-04:00

Paid in USD
  JFK  2027-03-13  dinner     duty     240 min  50.00  as planned
  LAX  2027-03-13  overnight  layover  240 min  70.00  as planned
  LAX  2027-03-14  breakfast  duty     180 min  22.50  as planned

Not earned
  JFK  2027-03-14  lunch  30 of the 60 min needed

Totals
              as planned  moved  added  protected   total
  USD  JFK         50.00   0.00   0.00       0.00   50.00
  USD  LAX         92.50   0.00   0.00       0.00   92.50
  USD  total      142.50   0.00   0.00       0.00  142.50

Trip SPRING-239

Spans
  JFK  duty     2027-03-13T16:00-05:00 to 2027-03-13T23:00-05:00
  LAX  duty     2027-03-13T20:00-08:00 to 2027-03-13T20:30-08:00
  LAX  layover  2027-03-13T20:30-08:00 to 2027-03-14T01:59-08:00
  LAX  duty     2027-03-14T01:59-08:00 to 2027-03-14T09:00-07:00
  JFK  duty     2027-03-14T12:00-04:00 to 2027-03-14T12:30-04:00

Paid in USD
  JFK  2027-03-13  dinner     duty  240 min  50.00  as planned
  LAX  2027-03-14  breakfast  duty  180 min  22.50  as planned

Not earned
  LAX  2027-03-13  overnight  239 of the 240 min needed
  JFK  2027-03-14  lunch      30 of the 60 min needed

Totals
              as planned  moved  added  protected  total
  USD  JFK         50.00   0.00   0.00       0.00  50.00
  USD  LAX         22.50   0.00   0.00       0.00  22.50
  USD  total       72.50   0.00   0.00       0.00  72.50
