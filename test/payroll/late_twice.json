{
  "period": {"from": "2027-02-07T00:00Z", "to": "2027-02-14T00:00Z"},
  "exchange": {"GBP": {"USD": 0.7875, "EUR": 0.86}},
  "crew": [
    {"id": "C1", "currency": "GBP", "trips": ["JFK-1"], "late": ["JFK-1", "JFK-1"]}
  ]
}
