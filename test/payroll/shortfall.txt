Payslip C8

Trips
  FRA-1  EUR  113.00

Currencies
       allowances  withheld  advances  balance  rate  in GBP
  EUR      113.00      0.00    113.25    -0.25  0.86   -0.22

Pay in GBP
  total    -0.22
  owed     10.00
  paid      0.00
  carried  10.22

Payslip C9

Trips
  FRA-1  EUR  113.00

Currencies
       allowances  withheld  advances  balance  rate  in GBP
  EUR      113.00      0.00      0.00   113.00  0.86   97.18
  GBP        0.00      0.00     60.00   -60.00     1  -60.00

Pay in GBP
  total    37.18
  owed     50.00
  paid      0.00
  carried  12.82
