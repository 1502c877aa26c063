[
  {
    "id": "PAC-12",
    "base": "SYD",
    "planned": [
      {
        "from": "SYD", "departs": "2027-03-02T20:00+11:00",
        "to": "HNL", "arrives": "2027-03-02T09:00-10:00"
      },
      {
        "from": "HNL", "departs": "2027-03-03T10:00-10:00",
        "to": "SYD", "arrives": "2027-03-04T17:30+11:00",
        "meals": [{"meal": "lunch", "at": "2027-03-03T12:00-10:00"}]
      }
    ],
    "actual": [
      {
        "from": "SYD", "departs": "2027-03-02T21:30+11:00",
        "to": "AKL", "arrives": "2027-03-03T02:30+13:00"
      },
      {
        "from": "AKL", "departs": "2027-03-03T03:30+13:00",
        "to": "LAX", "arrives": "2027-03-02T18:00-08:00",
        "meals": [{"meal": "breakfast", "at": "2027-03-03T07:00+13:00"}],
        "hotel_meals": ["breakfast"]
      },
      {
        "from": "LAX", "departs": "2027-03-03T10:00-08:00",
        "to": "SYD", "arrives": "2027-03-04T20:00+11:00"
      }
    ]
  }
]
