Payslip C1

Trips
  JFK-1  GBP   20.00  late
  JFK-1  USD  169.00  late

Currencies
       allowances  withheld  advances  balance  rate  in GBP
  GBP       20.00      0.00      0.00    20.00     1   20.00
  USD      169.00      0.00      0.00   169.00   0.8  135.20

Pay in GBP
  total    155.20
  owed       0.00
  paid     155.20
  carried    0.00
