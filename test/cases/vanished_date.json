[
  {
    "id": "APW-1",
    "base": "AKL",
    "planned": [
      {"from": "AKL", "departs": "2011-12-30T06:00+13:00", "to": "APW", "arrives": "2011-12-29T11:00-10:00"},
      {"from": "APW", "departs": "2011-12-31T15:00+14:00", "to": "AKL", "arrives": "2011-12-31T18:00+13:00"}
    ],
    "actual": [
      {"from": "AKL", "departs": "2011-12-30T06:00+13:00", "to": "APW", "arrives": "2011-12-29T11:00-10:00"},
      {"from": "APW", "departs": "2011-12-31T15:00+14:00", "to": "AKL", "arrives": "2011-12-31T18:00+13:00"}
    ]
  }
]
