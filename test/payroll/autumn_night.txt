Payslip C1

Trips
  AUTUMN  USD  70.00

Currencies
       allowances  withheld  advances  balance  rate  in USD
  USD       70.00      0.00      0.00    70.00     1   70.00

Pay in USD
  total    70.00
  owed      0.00
  paid     70.00
  carried   0.00
