{
  "period": {"from": "2027-03-01T00:00+11:00", "to": "2027-04-01T00:00+11:00"},
  "exchange": {"AUD": {"USD": 1.52}},
  "crew": [
    {
      "id": "C1",
      "currency": "AUD",
      "trips": ["PAC-11"],
      "advances": [{"at": "2027-03-02T12:00-08:00", "currency": "USD", "amount": 100}],
      "owed": 20
    }
  ]
}
