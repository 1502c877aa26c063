Payslip C5

Trips
  LAX-1  USD  213.00  late

Withheld
  JFK-OFF  JFK  2027-02-02  dinner     USD  46.25
  JFK-OFF  JFK  2027-02-02  overnight  USD  65.00
  JFK-OFF  JFK  2027-02-03  breakfast  USD  22.50
  JFK-OFF  JFK  2027-02-03  lunch      USD  28.00
  JFK-OFF  JFK  2027-02-03  dinner     USD  46.25

Currencies
       allowances  withheld  advances  balance    rate  in GBP
  USD      213.00    208.00      0.00     5.00  0.7875    3.94

Pay in GBP
  total    3.94
  owed     0.00
  paid     3.94
  carried  0.00

Payslip C6

Trips
  FRA-2  EUR  113.00  late

Withheld
  JFK-OFF  JFK  2027-02-02  dinner     USD  50.00
  JFK-OFF  JFK  2027-02-02  overnight  USD  65.00
  JFK-OFF  JFK  2027-02-03  breakfast  USD  24.00

Currencies
       allowances  withheld  advances  balance    rate   in GBP
  EUR      113.00      0.00      0.00   113.00    0.86    97.18
  USD        0.00    139.00      0.00  -139.00  0.7875  -109.46

Pay in GBP
  total    -12.28
  owed       0.00
  paid       0.00
  carried   12.28
