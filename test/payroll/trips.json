[
  {
    "id": "JFK-1",
    "base": "LHR",
    "planned": [
      {"from": "LHR", "departs": "2027-02-02T10:00Z", "to": "JFK", "arrives": "2027-02-02T13:00-05:00"},
      {"from": "JFK", "departs": "2027-02-03T19:00-05:00", "to": "LHR", "arrives": "2027-02-04T07:00Z"}
    ],
    "actual": [
      {"from": "LHR", "departs": "2027-02-02T10:00Z", "to": "JFK", "arrives": "2027-02-02T13:00-05:00"},
      {"from": "JFK", "departs": "2027-02-03T19:00-05:00", "to": "LHR", "arrives": "2027-02-04T07:00Z"}
    ]
  },
  {
    "id": "FRA-1",
    "base": "LHR",
    "planned": [
      {"from": "LHR", "departs": "2027-02-08T16:00Z", "to": "FRA", "arrives": "2027-02-08T18:30+01:00"},
      {"from": "FRA", "departs": "2027-02-09T09:00+01:00", "to": "LHR", "arrives": "2027-02-09T09:30Z"}
    ],
    "actual": [
      {"from": "LHR", "departs": "2027-02-08T16:00Z", "to": "FRA", "arrives": "2027-02-08T18:30+01:00"},
      {"from": "FRA", "departs": "2027-02-09T09:00+01:00", "to": "LHR", "arrives": "2027-02-09T09:30Z"}
    ]
  },
  {
    "id": "PAC-1",
    "base": "SYD",
    "planned": [
      {"from": "SYD", "departs": "2027-02-28T11:00+11:00", "to": "LAX", "arrives": "2027-02-28T06:00-08:00"},
      {"from": "LAX", "departs": "2027-03-01T10:00-08:00", "to": "SYD", "arrives": "2027-03-02T20:00+11:00"}
    ],
    "actual": [
      {"from": "SYD", "departs": "2027-02-28T11:00+11:00", "to": "LAX", "arrives": "2027-02-28T06:00-08:00"},
      {"from": "LAX", "departs": "2027-03-01T10:00-08:00", "to": "SYD", "arrives": "2027-03-02T20:00+11:00"}
    ]
  },
  {
    "id": "JFK-OFF",
    "base": "LHR",
    "planned": [
      {"from": "LHR", "departs": "2027-02-02T10:00Z", "to": "JFK", "arrives": "2027-02-02T13:00-05:00"},
      {"from": "JFK", "departs": "2027-02-03T19:00-05:00", "to": "LHR", "arrives": "2027-02-04T07:00Z"}
    ],
    "actual": []
  },
  {
    "id": "LAX-1",
    "base": "LHR",
    "planned": [],
    "actual": [
      {"from": "LHR", "departs": "2027-02-02T15:00Z", "to": "LAX", "arrives": "2027-02-02T18:00-08:00"},
      {"from": "LAX", "departs": "2027-02-03T15:30-08:00", "to": "LHR", "arrives": "2027-02-04T10:00Z"}
    ]
  },
  {
    "id": "FRA-2",
    "base": "LHR",
    "planned": [],
    "actual": [
      {"from": "LHR", "departs": "2027-02-02T16:00Z", "to": "FRA", "arrives": "2027-02-02T18:30+01:00"},
      {"from": "FRA", "departs": "2027-02-03T09:00+01:00", "to": "LHR", "arrives": "2027-02-03T09:30Z"}
    ]
  },
  {
    "id": "MAN-AM",
    "base": "LHR",
    "planned": [
      {"from": "LHR", "departs": "2027-02-10T10:00Z", "to": "MAN", "arrives": "2027-02-10T11:00Z"},
      {"from": "MAN", "departs": "2027-02-10T11:30Z", "to": "LHR", "arrives": "2027-02-10T12:30Z"}
    ],
    "actual": [
      {"from": "LHR", "departs": "2027-02-10T10:00Z", "to": "MAN", "arrives": "2027-02-10T11:00Z"},
      {"from": "MAN", "departs": "2027-02-10T11:30Z", "to": "LHR", "arrives": "2027-02-10T12:30Z"}
    ]
  },
  {
    "id": "MAN-PM",
    "base": "LHR",
    "planned": [
      {"from": "LHR", "departs": "2027-02-10T14:00Z", "to": "MAN", "arrives": "2027-02-10T15:00Z"},
      {"from": "MAN", "departs": "2027-02-10T15:30Z", "to": "LHR", "arrives": "2027-02-10T16:30Z"}
    ],
    "actual": [
      {"from": "LHR", "departs": "2027-02-10T14:00Z", "to": "MAN", "arrives": "2027-02-10T15:00Z"},
      {"from": "MAN", "departs": "2027-02-10T15:30Z", "to": "LHR", "arrives": "2027-02-10T16:30Z"}
    ]
  },
  {
    "id": "DXB-OFF",
    "base": "LAX",
    "planned": [
      {"from": "LAX", "departs": "2027-02-01T16:00-08:00", "to": "DXB", "arrives": "2027-02-02T20:00+04:00"},
      {"from": "DXB", "departs": "2027-02-05T08:00+04:00", "to": "LAX", "arrives": "2027-02-05T12:00-08:00"}
    ],
    "actual": []
  },
  {
    "id": "SEA-1",
    "base": "LAX",
    "planned": [],
    "actual": [
      {"from": "LAX", "departs": "2027-02-01T16:00-08:00", "to": "SEA", "arrives": "2027-02-01T19:00-08:00"},
      {"from": "SEA", "departs": "2027-02-05T09:00-08:00", "to": "LAX", "arrives": "2027-02-05T12:00-08:00"}
    ]
  },
  {
    "id": "SEA-OFF",
    "base": "LAX",
    "planned": [
      {"from": "LAX", "departs": "2027-02-01T16:00-08:00", "to": "SEA", "arrives": "2027-02-01T19:00-08:00"},
      {"from": "SEA", "departs": "2027-02-05T09:00-08:00", "to": "LAX", "arrives": "2027-02-05T12:00-08:00"}
    ],
    "actual": []
  },
  {
    "id": "AT-0000",
    "base": "JFK",
    "planned": [
      {"from": "JFK", "departs": "2027-03-01T01:00Z", "to": "LAX", "arrives": "2027-03-01T07:00Z"},
      {"from": "LAX", "departs": "2027-03-01T20:00Z", "to": "JFK", "arrives": "2027-03-02T01:00Z"}
    ],
    "actual": [
      {"from": "JFK", "departs": "2027-03-01T01:00Z", "to": "LAX", "arrives": "2027-03-01T07:00Z"},
      {"from": "LAX", "departs": "2027-03-01T20:00Z", "to": "JFK", "arrives": "2027-03-02T01:00Z"}
    ]
  },
  {
    "id": "AT-2359",
    "base": "JFK",
    "planned": [
      {"from": "JFK", "departs": "2027-03-01T00:59Z", "to": "LAX", "arrives": "2027-03-01T07:00Z"},
      {"from": "LAX", "departs": "2027-03-01T20:00Z", "to": "JFK", "arrives": "2027-03-02T01:00Z"}
    ],
    "actual": [
      {"from": "JFK", "departs": "2027-03-01T00:59Z", "to": "LAX", "arrives": "2027-03-01T07:00Z"},
      {"from": "LAX", "departs": "2027-03-01T20:00Z", "to": "JFK", "arrives": "2027-03-02T01:00Z"}
    ]
  },
  {
    "id": "PLANNED-2359",
    "base": "JFK",
    "planned": [
      {"from": "JFK", "departs": "2027-03-01T00:59Z", "to": "LAX", "arrives": "2027-03-01T07:00Z"},
      {"from": "LAX", "departs": "2027-03-01T20:00Z", "to": "JFK", "arrives": "2027-03-02T01:00Z"}
    ],
    "actual": [
      {"from": "JFK", "departs": "2027-03-01T01:00Z", "to": "LAX", "arrives": "2027-03-01T07:00Z"},
      {"from": "LAX", "departs": "2027-03-01T20:00Z", "to": "JFK", "arrives": "2027-03-02T01:00Z"}
    ]
  },
  {
    "id": "OFF-0000",
    "base": "JFK",
    "planned": [
      {"from": "JFK", "departs": "2027-03-01T01:00Z", "to": "LAX", "arrives": "2027-03-01T07:00Z"},
      {"from": "LAX", "departs": "2027-03-01T20:00Z", "to": "JFK", "arrives": "2027-03-02T01:00Z"}
    ],
    "actual": []
  }
]
