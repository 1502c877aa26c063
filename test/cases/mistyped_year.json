[
  {
    "id": "TYO-2",
    "base": "JFK",
    "planned": [
      {"from": "JFK", "departs": "2027-02-02T11:00-05:00", "to": "TYO", "arrives": "2027-02-03T15:00+09:00"},
      {"from": "TYO", "departs": "2027-02-04T11:00+09:00", "to": "JFK", "arrives": "2027-02-04T10:00-05:00"}
    ],
    "actual": [
      {"from": "JFK", "departs": "2027-02-02T11:00-05:00", "to": "TYO", "arrives": "2027-02-03T15:00+09:00"},
      {"from": "TYO", "departs": "2072-02-04T11:00+09:00", "to": "JFK", "arrives": "2072-02-04T10:00-05:00"}
    ]
  }
]
