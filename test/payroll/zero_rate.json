{
  "period": {"from": "2027-02-01T00:00Z", "to": "2027-03-01T00:00Z"},
  "exchange": {"GBP": {"USD": 0}},
  "crew": [
    {"id": "C1", "currency": "GBP", "trips": ["JFK-1"]}
  ]
}
