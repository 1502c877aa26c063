{
  "duty": {"report_minutes": 60, "release_minutes": 30, "min_layover_minutes": 240},
  "windows": {
    "breakfast": {"from": "06:00", "to": "09:00", "min_minutes": 60},
    "lunch": {"from": "12:00", "to": "14:00", "min_minutes": 60},
    "dinner": {"from": "18:00", "to": "21:00", "min_minutes": 60},
    "overnight": {"from": "22:00", "to": "06:00", "min_minutes": 240}
  },
  "cities": {
    "SYD": {
      "clock": {"offset": "+11:00", "changes": [{"at": "2027-04-03T16:00Z", "offset": "+10:00"}]},
      "currency": "AUD",
      "rates": {"breakfast": 31.15, "lunch": 35.10, "dinner": 59.75, "overnight": 80}
    },
    "LAX": {
      "clock": {"offset": "-08:00", "changes": [{"at": "2027-03-14T10:00Z", "offset": "-07:00"}]},
      "currency": "USD",
      "rates": {"breakfast": 22.50, "lunch": 28, "dinner": 46.25, "overnight": 60}
    },
    "HNL": {
      "clock": {"offset": "-10:00"},
      "currency": "USD",
      "rates": {"breakfast": 26, "lunch": 33, "dinner": 55, "overnight": 70}
    },
    "AKL": {
      "clock": {"offset": "+13:00", "changes": [{"at": "2027-04-03T14:00Z", "offset": "+12:00"}]},
      "currency": "NZD",
      "rates": {"breakfast": 30, "lunch": 36, "dinner": 62, "overnight": 75}
    },
    "TYO": {
      "clock": {"offset": "+09:00"},
      "currency": "JPY",
      "windows": {"dinner": {"from": "17:30", "to": "20:30", "min_minutes": 45}},
      "rates": {"breakfast": 2400, "lunch": 3200, "dinner": 6500, "overnight": 7000}
    },
    "PPG": {
      "clock": {"offset": "-11:00"},
      "currency": "USD",
      "rates": {"breakfast": 12, "lunch": 18, "dinner": 30, "overnight": 40}
    },
    "APW": {
      "clock": {
        "offset": "-10:00",
        "changes": [
          {"at": "2011-12-30T10:00Z", "offset": "+14:00"},
          {"at": "2012-03-31T14:00Z", "offset": "+13:00"}
        ]
      },
      "currency": "WST",
      "rates": {"breakfast": 35, "lunch": 50, "dinner": 85, "overnight": 110}
    }
  }
}
