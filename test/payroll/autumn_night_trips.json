[
  {
    "id": "AUTUMN",
    "base": "JFK",
    "planned": [
      {"from": "JFK", "departs": "2027-11-06T23:00-04:00", "to": "LAX", "arrives": "2027-11-07T01:00-08:00"},
      {"from": "LAX", "departs": "2027-11-07T13:00-08:00", "to": "JFK", "arrives": "2027-11-07T21:00-05:00"}
    ],
    "actual": [
      {"from": "JFK", "departs": "2027-11-06T23:00-04:00", "to": "LAX", "arrives": "2027-11-07T01:00-08:00"},
      {"from": "LAX", "departs": "2027-11-07T13:00-08:00", "to": "JFK", "arrives": "2027-11-07T21:00-05:00"}
    ]
  }
]
