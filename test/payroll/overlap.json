{
  "period": {"from": "2027-02-01T00:00Z", "to": "2027-03-01T00:00Z"},
  "crew": [
    {"id": "C1", "currency": "GBP", "trips": ["MAN-AM"]},
    {"id": "C7", "currency": "GBP", "trips": ["MAN-PM", "MAN-AM"]}
  ]
}
