Payslip C1

Trips
  JFK-1  GBP   20.00  late
  JFK-1  USD  219.00  late
  FRA-1  EUR  113.00

Currencies
       allowances  withheld  advances  balance    rate  in GBP
  EUR      113.00      0.00     40.00    73.00    0.86   62.78
  GBP       20.00      0.00      0.00    20.00       1   20.00
  USD      219.00      0.00      0.00   219.00  0.7875  172.46

Pay in GBP
  total    255.24
  owed       0.00
  paid     255.24
  carried    0.00

Payslip C2

Trips
  FRA-1  EUR  113.00

Currencies
       allowances  withheld  advances  balance  rate  in GBP
  EUR      113.00      0.00      0.00   113.00  0.86   97.18

Pay in GBP
  total    97.18
  owed      0.00
  paid     97.18
  carried   0.00
