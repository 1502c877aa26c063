[
  {
    "id": "BOS-OFF",
    "base": "JFK",
    "planned": [
      {"from": "JFK", "departs": "2027-02-10T19:00-05:00", "to": "BOS", "arrives": "2027-02-10T20:15-05:00"},
      {"from": "BOS", "departs": "2027-02-10T21:00-05:00", "to": "JFK", "arrives": "2027-02-10T22:15-05:00"}
    ],
    "actual": []
  },
  {
    "id": "MEL-OFF",
    "base": "SYD",
    "planned": [
      {"from": "SYD", "departs": "2027-02-11T19:00+11:00", "to": "MEL", "arrives": "2027-02-11T20:15+11:00"},
      {"from": "MEL", "departs": "2027-02-11T21:00+11:00", "to": "SYD", "arrives": "2027-02-11T22:15+11:00"}
    ],
    "actual": []
  },
  {
    "id": "MAN-1",
    "base": "LHR",
    "planned": [
      {"from": "LHR", "departs": "2027-02-10T19:00Z", "to": "MAN", "arrives": "2027-02-10T20:15Z"},
      {"from": "MAN", "departs": "2027-02-10T21:00Z", "to": "LHR", "arrives": "2027-02-10T22:15Z"}
    ],
    "actual": [
      {"from": "LHR", "departs": "2027-02-10T19:00Z", "to": "MAN", "arrives": "2027-02-10T20:15Z"},
      {"from": "MAN", "departs": "2027-02-10T21:00Z", "to": "LHR", "arrives": "2027-02-10T22:15Z"}
    ]
  }
]
