Payslip C1

Trips
  DXB-OFF  USD  598.75
  SEA-1    USD  570.00

Withheld
  DXB-OFF  LAX  2027-02-01  dinner     USD  40.00
  DXB-OFF  DXB  2027-02-02  dinner     USD  40.00
  DXB-OFF  LAX  2027-02-02  breakfast  USD  20.00
  DXB-OFF  DXB  2027-02-02  overnight  USD  60.00
  DXB-OFF  DXB  2027-02-03  breakfast  USD  20.00
  DXB-OFF  DXB  2027-02-03  lunch      USD  30.00
  DXB-OFF  DXB  2027-02-03  dinner     USD  40.00
  DXB-OFF  DXB  2027-02-03  overnight  USD  60.00
  DXB-OFF  DXB  2027-02-04  breakfast  USD  20.00
  DXB-OFF  DXB  2027-02-04  lunch      USD  30.00
  DXB-OFF  DXB  2027-02-04  dinner     USD  40.00
  DXB-OFF  DXB  2027-02-04  overnight  USD  60.00
  DXB-OFF  DXB  2027-02-05  breakfast  USD  20.00
  DXB-OFF  DXB  2027-02-05  lunch      USD  30.00
  DXB-OFF  DXB  2027-02-05  dinner     USD  40.00

Currencies
       allowances  withheld  advances  balance  rate  in USD
  USD     1168.75    550.00      0.00   618.75     1  618.75

Pay in USD
  total    618.75
  owed       0.00
  paid     618.75
  carried    0.00

Payslip C2

Trips
  DXB-OFF  USD  598.75
  SEA-OFF  USD  570.00

Withheld
  SEA-OFF  SEA  2027-02-01  dinner     USD  40.00
  SEA-OFF  SEA  2027-02-02  breakfast  USD  20.00
  DXB-OFF  DXB  2027-02-02  overnight  USD  60.00
  SEA-OFF  SEA  2027-02-02  dinner     USD  40.00
  DXB-OFF  DXB  2027-02-03  lunch      USD  30.00
  SEA-OFF  SEA  2027-02-03  breakfast  USD  20.00
  DXB-OFF  DXB  2027-02-03  overnight  USD  60.00
  SEA-OFF  SEA  2027-02-03  dinner     USD  40.00
  DXB-OFF  DXB  2027-02-04  lunch      USD  30.00
  SEA-OFF  SEA  2027-02-04  breakfast  USD  20.00
  DXB-OFF  DXB  2027-02-04  overnight  USD  60.00
  SEA-OFF  SEA  2027-02-04  dinner     USD  40.00
  DXB-OFF  DXB  2027-02-05  lunch      USD  30.00
  SEA-OFF  SEA  2027-02-05  breakfast  USD  20.00

Currencies
       allowances  withheld  advances  balance  rate  in USD
  USD     1168.75    510.00      0.00   658.75     1  658.75

Pay in USD
  total    658.75
  owed       0.00
  paid     658.75
  carried    0.00
