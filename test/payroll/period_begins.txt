Payslip C4

Trips
  PAC-1  USD  263.50

Currencies
       allowances  withheld  advances  balance        rate  in AUD
  USD      263.50      0.00    100.00   163.50  1.52345678  249.09

Pay in AUD
  total    249.09
  owed       0.00
  paid     249.09
  carried    0.00
