Payslip C1

Trips
  JFK-1  GBP   20.00
  JFK-1  USD  219.00
  FRA-1  EUR  113.00

Currencies
       allowances  withheld  advances  balance    rate  in GBP
  EUR      113.00      0.00      0.00   113.00    0.86   97.18
  GBP       20.00      0.00      0.00    20.00       1   20.00
  USD      219.00      0.00    100.00   119.00  0.7875   93.71

Pay in GBP
  total    210.89
  owed       0.00
  paid     210.89
  carried    0.00

Payslip C2

Trips
  FRA-1  EUR  113.00

Currencies
       allowances  withheld  advances  balance   rate  in JPY
  EUR      113.00      0.00      0.00   113.00  162.5   18363

Pay in JPY
  total    18363
  owed      1500
  paid     16863
  carried      0

Payslip C3

Pay in GBP
  total    0.00
  owed     0.00
  paid     0.00
  carried  0.00
