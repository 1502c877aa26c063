{
  "period": {"from": "2027-02-07T00:00Z", "to": "2027-02-14T00:00Z"},
  "exchange": {"GBP": {"USD": 0.7875, "EUR": 0.86}},
  "crew": [
    {
      "id": "C1",
      "currency": "GBP",
      "trips": ["JFK-1", "FRA-1"],
      "late": ["JFK-1"],
      "advances": [
        {"at": "2027-02-02T15:00-05:00", "currency": "USD", "amount": 100},
        {"at": "2027-02-08T20:00+01:00", "currency": "EUR", "amount": 40}
      ]
    },
    {"id": "C2", "currency": "GBP", "trips": ["JFK-1", "FRA-1"], "late": []}
  ]
}
