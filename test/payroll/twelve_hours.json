{
  "period": {"from": "2027-02-01T00:00Z", "to": "2027-03-01T00:00Z"},
  "crew": [
    {"id": "C1", "currency": "USD", "trips": ["DXB-OFF", "SEA-1"]},
    {"id": "C2", "currency": "USD", "trips": ["DXB-OFF", "SEA-OFF"]}
  ]
}
