{
  "period": {"from": "2027-03-01T00:00Z", "to": "2027-04-01T00:00Z"},
  "crew": [
    {"id": "C1", "currency": "USD", "trips": ["AT-0000"]},
    {"id": "C2", "currency": "USD", "trips": ["AT-2359"]},
    {"id": "C3", "currency": "USD", "trips": ["PLANNED-2359"]},
    {"id": "C4", "currency": "USD", "trips": ["OFF-0000", "AT-2359"]}
  ]
}
