{
  "period": {"from": "2027-02-07T00:00Z", "to": "2027-02-14T00:00Z"},
  "exchange": {"GBP": {"USD": 0.7875, "EUR": 0.86}},
  "crew": [
    {"id": "C5", "currency": "GBP", "trips": ["JFK-OFF", "LAX-1"], "late": ["JFK-OFF", "LAX-1"]}
  ]
}
