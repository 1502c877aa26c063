[
  {
    "id": "JFK-1",
    "base": "LHR",
    "planned": [
      {"from": "LHR", "departs": "2027-02-02T10:00Z", "to": "JFK", "arrives": "2027-02-02T13:00-05:00"},
      {"from": "JFK", "departs": "2027-02-03T19:00-05:00", "to": "LHR", "arrives": "2027-02-04T07:00Z"}
    ],
    "actual": [
      {"from": "LHR", "departs": "2027-02-02T10:00Z", "to": "JFK", "arrives": "2027-02-02T13:00-05:00"},
      {"from": "JFK", "departs": "2027-02-03T19:00-05:00", "to": "LHR", "arrives": "2027-02-04T07:00Z",
       "meals": [{"meal": "dinner", "at": "2027-02-03T20:00-05:00"}]}
    ]
  },
  {
    "id": "FRA-1",
    "base": "LHR",
    "planned": [
      {"from": "LHR", "departs": "2027-02-08T16:00Z", "to": "FRA", "arrives": "2027-02-08T18:30+01:00"},
      {"from": "FRA", "departs": "2027-02-09T09:00+01:00", "to": "LHR", "arrives": "2027-02-09T09:30Z"}
    ],
    "actual": [
      {"from": "LHR", "departs": "2027-02-08T16:00Z", "to": "MAN", "arrives": "2027-02-08T17:00Z",
       "hotel_meals": ["breakfast"]},
      {"from": "MAN", "departs": "2027-02-09T11:30Z", "to": "LHR", "arrives": "2027-02-09T12:20Z"}
    ]
  },
  {
    "id": "IDLE",
    "base": "LHR",
    "planned": [],
    "actual": []
  }
]
