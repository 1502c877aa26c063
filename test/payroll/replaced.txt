Payslip C5

Trips
  JFK-OFF  GBP   20.00
  JFK-OFF  USD  219.00
  LAX-1    USD  213.00

Withheld
  JFK-OFF  JFK  2027-02-02  dinner     USD  46.25
  JFK-OFF  JFK  2027-02-02  overnight  USD  65.00
  JFK-OFF  JFK  2027-02-03  breakfast  USD  22.50
  JFK-OFF  JFK  2027-02-03  lunch      USD  28.00
  JFK-OFF  JFK  2027-02-03  dinner     USD  46.25

Currencies
       allowances  withheld  advances  balance    rate  in GBP
  GBP       20.00      0.00      0.00    20.00       1   20.00
  USD      432.00    208.00      0.00   224.00  0.7875  176.40

Pay in GBP
  total    196.40
  owed       0.00
  paid     196.40
  carried    0.00

Payslip C6

Trips
  JFK-OFF  GBP   20.00
  JFK-OFF  USD  219.00
  FRA-2    EUR  113.00

Withheld
  JFK-OFF  JFK  2027-02-02  dinner     USD  50.00
  JFK-OFF  JFK  2027-02-02  overnight  USD  65.00
  JFK-OFF  JFK  2027-02-03  breakfast  USD  24.00

Currencies
       allowances  withheld  advances  balance    rate  in GBP
  EUR      113.00      0.00      0.00   113.00    0.86   97.18
  GBP       20.00      0.00      0.00    20.00       1   20.00
  USD      219.00    139.00      0.00    80.00  0.7875   63.00

Pay in GBP
  total    180.18
  owed       0.00
  paid     180.18
  carried    0.00

Payslip C7

Trips
  MAN-PM  GBP  20.00
  MAN-AM  GBP  20.00

Withheld
  MAN-AM  LHR  2027-02-10  lunch  GBP  20.00

Currencies
       allowances  withheld  advances  balance  rate  in GBP
  GBP       40.00     20.00      0.00    20.00     1   20.00

Pay in GBP
  total    20.00
  owed      0.00
  paid     20.00
  carried   0.00
