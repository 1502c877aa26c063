Payslip C1

Trips
  MAN-1  GBP  35.00  late

Withheld
  BOS-OFF  JFK  2027-02-10  dinner  USD   50.00
  MEL-OFF  SYD  2027-02-11  dinner  AUD  -59.75

Currencies
       allowances  withheld  advances  balance    rate  in GBP
  AUD        0.00    -59.75      0.00    59.75    0.52   31.07
  GBP       35.00      0.00      0.00    35.00       1   35.00
  USD        0.00     50.00      0.00   -50.00  0.7875  -39.38

Pay in GBP
  total    26.69
  owed      0.00
  paid     26.69
  carried   0.00

Payslip C2

Pay in GBP
  total    0.00
  owed     0.00
  paid     0.00
  carried  0.00
