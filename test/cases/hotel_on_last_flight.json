[
  {
    "id": "FRA-2",
    "base": "LHR",
    "planned": [
      {"from": "LHR", "departs": "2027-02-02T16:00Z", "to": "FRA", "arrives": "2027-02-02T18:30+01:00",
       "hotel_meals": ["breakfast"]},
      {"from": "FRA", "departs": "2027-02-03T08:00+01:00", "to": "LHR", "arrives": "2027-02-03T09:00Z",
       "hotel_meals": []}
    ],
    "actual": [
      {"from": "LHR", "departs": "2027-02-02T16:00Z", "to": "FRA", "arrives": "2027-02-02T18:30+01:00",
       "hotel_meals": []},
      {"from": "FRA", "departs": "2027-02-03T08:00+01:00", "to": "LHR", "arrives": "2027-02-03T09:00Z",
       "hotel_meals": ["breakfast"]}
    ]
  }
]
