[
  {
    "id": "REROUTED",
    "base": "LAX",
    "planned": [
      {"from": "LAX", "departs": "2027-02-01T16:00-08:00", "to": "DXB", "arrives": "2027-02-02T20:00+04:00"},
      {"from": "DXB", "departs": "2027-02-05T08:00+04:00", "to": "LAX", "arrives": "2027-02-05T12:00-08:00"}
    ],
    "actual": [
      {"from": "LAX", "departs": "2027-02-01T16:00-08:00", "to": "SEA", "arrives": "2027-02-01T19:00-08:00"},
      {"from": "SEA", "departs": "2027-02-05T09:00-08:00", "to": "LAX", "arrives": "2027-02-05T12:00-08:00"}
    ]
  }
]
