Payslip C1

Trips
  PAC-11  AUD   35.10
  PAC-11  USD  341.50

Currencies
       allowances  withheld  advances  balance  rate  in AUD
  AUD       35.10      0.00      0.00    35.10     1   35.10
  USD      341.50      0.00    100.00   241.50  1.52  367.08

Pay in AUD
  total    402.18
  owed      20.00
  paid     382.18
  carried    0.00
