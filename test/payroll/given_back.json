{
  "period": {"from": "2027-03-01T00:00Z", "to": "2027-04-01T00:00Z"},
  "exchange": {"GBP": {"USD": 0.7875, "AUD": 0.52}},
  "crew": [
    {"id": "C1", "currency": "GBP", "trips": ["BOS-OFF", "MEL-OFF", "MAN-1"], "late": ["MAN-1"]},
    {"id": "C2", "currency": "GBP", "trips": ["BOS-OFF", "MEL-OFF"]}
  ]
}
