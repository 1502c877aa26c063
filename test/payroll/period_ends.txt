Payslip C4

Trips
  PAC-1  AUD  94.85

Currencies
       allowances  withheld  advances  balance  rate  in AUD
  AUD       94.85      0.00     20.00    74.85     1   74.85

Pay in AUD
  total    74.85
  owed      0.00
  paid     74.85
  carried   0.00
