[
  {
    "id": "FRA-4",
    "base": "LHR",
    "planned": [
      {"from": "LHR", "departs": "2027-02-02T10:00Z", "to": "FRA", "arrives": "2027-02-02T12:30+01:00"},
      {"from": "FRA", "departs": "2027-02-02T14:30+01:00", "to": "LHR", "arrives": "2027-02-02T15:00Z"}
    ],
    "actual": [
      {"from": "LHR", "departs": "2027-04-03T06:00Z", "to": "FRA", "arrives": "2027-04-03T08:30+01:00"},
      {"from": "FRA", "departs": "2027-04-03T09:30+01:00", "to": "LHR", "arrives": "2027-04-03T10:01Z"}
    ]
  }
]
