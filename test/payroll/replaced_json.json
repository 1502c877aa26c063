{
  "period": {"from": "2027-02-01T00:00Z", "to": "2027-02-03T00:00Z"},
  "exchange": {"GBP": {"USD": 0.7875, "EUR": 0.86}},
  "crew": [
    {"id": "C5", "currency": "GBP", "trips": ["JFK-OFF", "LAX-1"]},
    {"id": "C3", "currency": "KWD", "trips": [], "owed": 1.25}
  ]
}
