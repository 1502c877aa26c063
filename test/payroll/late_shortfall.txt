Payslip C3

Trips
  FRA-1  EUR  113.00  late
  JFK-1  GBP   20.00  late
  JFK-1  USD  219.00  late

Currencies
       allowances  withheld  advances  balance    rate  in JPY
  EUR      113.00      0.00      0.00   113.00   162.5   18363
  GBP       20.00      0.00      0.00    20.00     190    3800
  USD      219.00      0.00      0.00   219.00  150.25   32905

Pay in JPY
  total    55068
  owed     60000
  paid         0
  carried   4932
