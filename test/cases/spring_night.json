[
  {
    "id": "SPRING-240",
    "base": "JFK",
    "planned": [
      {"from": "JFK", "departs": "2027-03-13T17:00-05:00", "to": "LAX", "arrives": "2027-03-13T20:00-08:00"},
      {"from": "LAX", "departs": "2027-03-14T04:00-07:00", "to": "JFK", "arrives": "2027-03-14T12:00-04:00"}
    ],
    "actual": [
      {"from": "JFK", "departs": "2027-03-13T17:00-05:00", "to": "LAX", "arrives": "2027-03-13T20:00-08:00"},
      {"from": "LAX", "departs": "2027-03-14T04:00-07:00", "to": "JFK", "arrives": "2027-03-14T12:00-04:00"}
    ]
  },
  {
    "id": "SPRING-239",
    "base": "JFK",
    "planned": [
      {"from": "JFK", "departs": "2027-03-13T17:00-05:00", "to": "LAX", "arrives": "2027-03-13T20:00-08:00"},
      {"from": "LAX", "departs": "2027-03-14T03:59-07:00", "to": "JFK", "arrives": "2027-03-14T12:00-04:00"}
    ],
    "actual": [
      {"from": "JFK", "departs": "2027-03-13T17:00-05:00", "to": "LAX", "arrives": "2027-03-13T20:00-08:00"},
      {"from": "LAX", "departs": "2027-03-14T03:59-07:00", "to": "JFK", "arrives": "2027-03-14T12:00-04:00"}
    ]
  }
]
