Payslip C1

Trips
  AT-0000  USD  170.50

Currencies
       allowances  withheld  advances  balance  rate  in USD
  USD      170.50      0.00      0.00   170.50     1  170.50

Pay in USD
  total    170.50
  owed       0.00
  paid     170.50
  carried    0.00

Payslip C2

Trips
  AT-2359  USD  120.50

Currencies
       allowances  withheld  advances  balance  rate  in USD
  USD      120.50      0.00      0.00   120.50     1  120.50

Pay in USD
  total    120.50
  owed       0.00
  paid     120.50
  carried    0.00

Payslip C3

Trips
  PLANNED-2359  USD  120.50

Currencies
       allowances  withheld  advances  balance  rate  in USD
  USD      120.50      0.00      0.00   120.50     1  120.50

Pay in USD
  total    120.50
  owed       0.00
  paid     120.50
  carried    0.00

Payslip C4

Trips
  OFF-0000  USD  170.50
  AT-2359   USD  120.50

Withheld
  OFF-0000  JFK  2027-02-28  dinner     USD  50.00
  OFF-0000  LAX  2027-02-28  overnight  USD  70.00
  OFF-0000  LAX  2027-03-01  breakfast  USD  22.50
  OFF-0000  LAX  2027-03-01  lunch      USD  28.00

Currencies
       allowances  withheld  advances  balance  rate  in USD
  USD      291.00    170.50      0.00   120.50     1  120.50

Pay in USD
  total    120.50
  owed       0.00
  paid     120.50
  carried    0.00
