{
  "period": {"from": "2027-03-01T01:00+11:00", "to": "2027-04-01T00:00+11:00"},
  "exchange": {"AUD": {"USD": 1.52345678}},
  "crew": [
    {
      "id": "C4",
      "currency": "AUD",
      "trips": ["PAC-1"],
      "advances": [
        {"at": "2027-03-01T00:59+11:00", "currency": "AUD", "amount": 20},
        {"at": "2027-02-28T06:00-08:00", "currency": "USD", "amount": 100}
      ]
    }
  ]
}
