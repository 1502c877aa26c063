{
  "duty": {"report_minutes": 60, "release_minutes": 30, "min_layover_minutes": 240},
  "windows": {
    "breakfast": {"from": "06:00", "to": "09:00", "min_minutes": 60},
    "lunch": {"from": "12:00", "to": "14:00", "min_minutes": 60},
    "dinner": {"from": "18:00", "to": "21:00", "min_minutes": 60},
    "overnight": {"from": "22:00", "to": "06:00", "min_minutes": 240}
  },
  "cities": {
    "JFK": {
      "clock": {"offset": "-05:00"},
      "currency": "USD",
      "rates": {"breakfast": 24, "lunch": 30, "dinner": 50, "overnight": 65}
    },
    "LAX": {
      "clock": {"offset": "-08:00"},
      "currency": "USD",
      "rates": {"breakfast": 22.5, "lunch": 28, "dinner": 46.25, "overnight": 70}
    },
    "LHR": {
      "clock": {"offset": "+00:00"},
      "currency": "GBP",
      "rates": {"breakfast": 15, "lunch": 20, "dinner": 35, "overnight": 50}
    },
    "MAN": {
      "clock": {"offset": "+00:00"},
      "currency": "GBP",
      "rates": {"breakfast": 12, "lunch": 18, "dinner": 30, "overnight": 40}
    },
    "FRA": {
      "clock": {"offset": "+01:00"},
      "currency": "EUR",
      "rates": {"breakfast": 18, "lunch": 24, "dinner": 40, "overnight": 55}
    },
    "SYD": {
      "clock": {"offset": "+11:00"},
      "currency": "AUD",
      "rates": {"breakfast": 31.15, "lunch": 35.1, "dinner": 59.75, "overnight": 80}
    },
    "SEA": {
      "clock": {"offset": "-08:00"},
      "currency": "USD",
      "rates": {"breakfast": 20, "lunch": 30, "dinner": 40, "overnight": 60}
    },
    "DXB": {
      "clock": {"offset": "+04:00"},
      "currency": "USD",
      "rates": {"breakfast": 20, "lunch": 30, "dinner": 50, "overnight": 60}
    },
    "TYO": {
      "clock": {"offset": "+09:00"},
      "currency": "JPY",
      "rates": {"breakfast": 2400, "lunch": 3200, "dinner": 6500, "overnight": 7000},
      "windows": {"dinner": {"from": "17:30", "to": "20:30", "min_minutes": 45}}
    },
    "BOS": {
      "clock": {"offset": "-05:00"},
      "currency": "USD",
      "rates": {"breakfast": 24, "lunch": 30, "dinner": 50, "overnight": 65}
    },
    "MEL": {
      "clock": {"offset": "+11:00"},
      "currency": "AUD",
      "rates": {"breakfast": 31.15, "lunch": 35.1, "dinner": 59.75, "overnight": 80}
    },
    "AKL": {
      "clock": {"offset": "+13:00"},
      "currency": "NZD",
      "rates": {"breakfast": 30, "lunch": 36, "dinner": 62, "overnight": 75}
    },
    "APW": {
      "clock": {"offset": "-10:00", "changes": [{"at": "2011-12-30T10:00Z", "offset": "+14:00"}]},
      "currency": "WST",
      "rates": {"breakfast": 35, "lunch": 50, "dinner": 85, "overnight": 110}
    }
  }
}
