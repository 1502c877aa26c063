{
  "period": {"from": "2027-02-01T00:00Z", "to": "2027-03-01T00:00Z"},
  "exchange": {"GBP": {"USD": 0.7875, "EUR": 0.86}},
  "crew": [
    {
      "id": "C8",
      "currency": "GBP",
      "trips": ["FRA-1"],
      "owed": 10,
      "advances": [{"at": "2027-02-08T20:00+01:00", "currency": "EUR", "amount": 113.25}]
    },
    {
      "id": "C9",
      "currency": "GBP",
      "trips": ["FRA-1"],
      "owed": 50,
      "advances": [{"at": "2027-02-07T12:00Z", "currency": "GBP", "amount": 60}]
    }
  ]
}
