{
  "period": {"from": "2027-02-01T00:00Z", "to": "2027-03-01T00:00Z"},
  "exchange": {"GBP": {"USD": 0.7875, "EUR": 0.86}, "JPY": {"EUR": 162.5}},
  "crew": [
    {
      "id": "C1",
      "currency": "GBP",
      "trips": ["JFK-1", "FRA-1"],
      "advances": [{"at": "2027-02-02T15:00-05:00", "currency": "USD", "amount": 100}]
    },
    {"id": "C2", "currency": "JPY", "trips": ["FRA-1"], "owed": 1500},
    {"id": "C3", "currency": "GBP", "trips": []}
  ]
}
