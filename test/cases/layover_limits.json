[
  {
    "id": "SIX-HOURS",
    "base": "JFK",
    "planned": [
      {"from": "JFK", "departs": "2027-02-02T11:00-05:00", "to": "TYO", "arrives": "2027-02-03T15:00+09:00",
       "meals": [{"meal": "dinner", "at": "2027-02-03T13:00+09:00"}]},
      {"from": "TYO", "departs": "2027-02-04T11:00+09:00", "to": "JFK", "arrives": "2027-02-04T10:00-05:00"}
    ],
    "actual": [
      {"from": "JFK", "departs": "2027-02-02T11:00-05:00", "to": "TYO", "arrives": "2027-02-03T15:00+09:00",
       "meals": [{"meal": "dinner", "at": "2027-02-03T13:00+09:00"}]},
      {"from": "TYO", "departs": "2027-02-04T11:00+09:00", "to": "JFK", "arrives": "2027-02-04T10:00-05:00"}
    ]
  },
  {
    "id": "UNDER-SIX",
    "base": "JFK",
    "planned": [
      {"from": "JFK", "departs": "2027-02-02T11:00-05:00", "to": "TYO", "arrives": "2027-02-03T15:00+09:00",
       "meals": [{"meal": "dinner", "at": "2027-02-03T13:01+09:00"}]},
      {"from": "TYO", "departs": "2027-02-04T11:00+09:00", "to": "JFK", "arrives": "2027-02-04T10:00-05:00"}
    ],
    "actual": [
      {"from": "JFK", "departs": "2027-02-02T11:00-05:00", "to": "TYO", "arrives": "2027-02-03T15:00+09:00",
       "meals": [{"meal": "dinner", "at": "2027-02-03T13:01+09:00"}]},
      {"from": "TYO", "departs": "2027-02-04T11:00+09:00", "to": "JFK", "arrives": "2027-02-04T10:00-05:00"}
    ]
  },
  {
    "id": "LAYOVER-60",
    "base": "LHR",
    "planned": [
      {"from": "LHR", "departs": "2027-02-02T16:30Z", "to": "LAX", "arrives": "2027-02-02T19:30-08:00"},
      {"from": "LAX", "departs": "2027-02-03T15:30-08:00", "to": "LHR", "arrives": "2027-02-04T10:00Z"}
    ],
    "actual": [
      {"from": "LHR", "departs": "2027-02-02T16:30Z", "to": "LAX", "arrives": "2027-02-02T19:30-08:00"},
      {"from": "LAX", "departs": "2027-02-03T15:30-08:00", "to": "LHR", "arrives": "2027-02-04T10:00Z"}
    ]
  },
  {
    "id": "LAYOVER-59",
    "base": "LHR",
    "planned": [
      {"from": "LHR", "departs": "2027-02-02T16:30Z", "to": "LAX", "arrives": "2027-02-02T19:31-08:00"},
      {"from": "LAX", "departs": "2027-02-03T15:30-08:00", "to": "LHR", "arrives": "2027-02-04T10:00Z"}
    ],
    "actual": [
      {"from": "LHR", "departs": "2027-02-02T16:30Z", "to": "LAX", "arrives": "2027-02-02T19:31-08:00"},
      {"from": "LAX", "departs": "2027-02-03T15:30-08:00", "to": "LHR", "arrives": "2027-02-04T10:00Z"}
    ]
  }
]
