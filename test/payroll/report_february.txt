Payslip C1

Pay in USD
  total    0.00
  owed     0.00
  paid     0.00
  carried  0.00

Payslip C2

Trips
  AT-2359  USD  50.00

Currencies
       allowances  withheld  advances  balance  rate  in USD
  USD       50.00      0.00      0.00    50.00     1   50.00

Pay in USD
  total    50.00
  owed      0.00
  paid     50.00
  carried   0.00

Payslip C3

Trips
  PLANNED-2359  USD  50.00

Currencies
       allowances  withheld  advances  balance  rate  in USD
  USD       50.00      0.00      0.00    50.00     1   50.00

Pay in USD
  total    50.00
  owed      0.00
  paid     50.00
  carried   0.00

Payslip C4

Trips
  AT-2359  USD  50.00

Currencies
       allowances  withheld  advances  balance  rate  in USD
  USD       50.00      0.00      0.00    50.00     1   50.00

Pay in USD
  total    50.00
  owed      0.00
  paid     50.00
  carried   0.00
