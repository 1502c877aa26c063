Payslip C5

Trips
  JFK-OFF  GBP   20.00  late
  JFK-OFF  USD  219.00  late
  LAX-1    USD  213.00  late

Withheld
  JFK-OFF  JFK  2027-02-02  dinner     USD  46.25
  JFK-OFF  JFK  2027-02-02  overnight  USD  65.00
  JFK-OFF  JFK  2027-02-03  breakfast  USD  22.50
  JFK-OFF  JFK  2027-02-03  lunch      USD  28.00
  JFK-OFF  JFK  2027-02-03  dinner     USD  46.25

Currencies
       allowances  withheld  advances  balance    rate  in GBP
  GBP       20.00      0.00      0.00    20.00       1   20.00
  USD      432.00    208.00      0.00   224.00  0.7875  176.40

Pay in GBP
  total    196.40
  owed       0.00
  paid     196.40
  carried    0.00
