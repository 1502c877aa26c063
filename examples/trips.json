[
  {
    "id": "PAC-11",
    "base": "SYD",
    "planned": [
      {
        "from": "SYD", "departs": "2027-03-02T11:00+11:00",
        "to": "LAX", "arrives": "2027-03-02T06:00-08:00",
        "meals": [{"meal": "dinner", "at": "2027-03-02T19:00+11:00"}]
      },
      {
        "from": "LAX", "departs": "2027-03-03T22:30-08:00",
        "to": "SYD", "arrives": "2027-03-05T08:30+11:00"
      }
    ],
    "actual": [
      {
        "from": "SYD", "departs": "2027-03-02T14:20+11:00",
        "to": "LAX", "arrives": "2027-03-02T09:20-08:00",
        "meals": [{"meal": "dinner", "at": "2027-03-02T19:00+11:00"}],
        "hotel_meals": ["breakfast"]
      },
      {
        "from": "LAX", "departs": "2027-03-04T03:30-08:00",
        "to": "SYD", "arrives": "2027-03-05T13:30+11:00"
      }
    ]
  }
]
