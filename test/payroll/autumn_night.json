{
  "period": {"from": "2027-11-01T00:00Z", "to": "2027-11-07T05:01Z"},
  "crew": [
    {"id": "C1", "currency": "USD", "trips": ["AUTUMN"]}
  ]
}
