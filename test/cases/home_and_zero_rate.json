[
  {
    "id": "HOME-1",
    "base": "LHR",
    "planned": [
      {"from": "LHR", "departs": "2027-02-10T12:00Z", "to": "MAN", "arrives": "2027-02-10T13:00Z"},
      {"from": "MAN", "departs": "2027-02-10T14:00Z", "to": "LHR", "arrives": "2027-02-10T15:00Z"},
      {"from": "LHR", "departs": "2027-02-11T12:00Z", "to": "MAN", "arrives": "2027-02-11T13:00Z"},
      {"from": "MAN", "departs": "2027-02-11T14:00Z", "to": "LHR", "arrives": "2027-02-11T15:00Z"}
    ],
    "actual": [
      {"from": "LHR", "departs": "2027-02-10T12:00Z", "to": "MAN", "arrives": "2027-02-10T13:00Z"},
      {"from": "MAN", "departs": "2027-02-10T14:00Z", "to": "LHR", "arrives": "2027-02-10T15:00Z"},
      {"from": "LHR", "departs": "2027-02-11T12:00Z", "to": "MAN", "arrives": "2027-02-11T13:00Z"},
      {"from": "MAN", "departs": "2027-02-11T14:00Z", "to": "LHR", "arrives": "2027-02-11T15:00Z"}
    ]
  },
  {
    "id": "FRA-1",
    "base": "LHR",
    "planned": [
      {"from": "LHR", "departs": "2027-02-08T16:00Z", "to": "FRA", "arrives": "2027-02-08T18:30+01:00"},
      {"from": "FRA", "departs": "2027-02-09T09:00+01:00", "to": "LHR", "arrives": "2027-02-09T09:30Z"}
    ],
    "actual": [
      {"from": "LHR", "departs": "2027-02-08T16:00Z", "to": "MAN", "arrives": "2027-02-08T17:00Z",
       "hotel_meals": []},
      {"from": "MAN", "departs": "2027-02-09T11:30Z", "to": "LHR", "arrives": "2027-02-09T12:20Z"}
    ]
  }
]
