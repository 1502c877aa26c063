[
  {
    "id": "ONE-WAY",
    "base": "LHR",
    "planned": [
      {"from": "LHR", "departs": "2027-02-02T10:00Z", "to": "JFK", "arrives": "2027-02-02T13:00-05:00"}
    ],
    "actual": [
      {"from": "LHR", "departs": "2027-02-02T10:00Z", "to": "JFK", "arrives": "2027-02-02T13:00-05:00"}
    ]
  },
  {
    "id": "FRA-1",
    "base": "LHR",
    "planned": [
      {"from": "LHR", "departs": "2027-02-08T16:00Z", "to": "FRA", "arrives": "2027-02-08T18:30+01:00"},
      {"from": "FRA", "departs": "2027-02-09T09:00+01:00", "to": "LHR", "arrives": "2027-02-09T09:30Z"}
    ],
    "actual": [
      {"from": "LHR", "departs": "2027-02-08T16:00Z", "to": "FRA", "arrives": "2027-02-08T18:30+01:00"},
      {"from": "FRA", "departs": "2027-02-09T09:00+01:00", "to": "LHR", "arrives": "2027-02-09T09:30Z"}
    ]
  },
  {
    "id": "FRA-1",
    "base": "LHR",
    "planned": [
      {"from": "LHR", "departs": "2027-02-08T16:00Z", "to": "FRA", "arrives": "2027-02-08T18:30+01:00"},
      {"from": "FRA", "departs": "2027-02-09T09:00+01:00", "to": "LHR", "arrives": "2027-02-09T09:30Z"}
    ],
    "actual": [
      {"from": "LHR", "departs": "2027-02-08T16:00Z", "to": "FRA", "arrives": "2027-02-08T18:30+01:00"},
      {"from": "FRA", "departs": "2027-02-09T09:00+01:00", "to": "LHR", "arrives": "2027-02-09T09:30Z"}
    ]
  }
]
