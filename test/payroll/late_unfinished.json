{
  "period": {"from": "2027-02-03T00:00Z", "to": "2027-02-03T18:00Z"},
  "exchange": {"GBP": {"USD": 0.8}},
  "crew": [
    {"id": "C1", "currency": "GBP", "trips": ["FRA-1", "JFK-1"], "late": ["JFK-1", "FRA-1"]}
  ]
}
