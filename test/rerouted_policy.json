{
  "duty": {"report_minutes": 1, "release_minutes": 0, "min_layover_minutes": 240},
  "windows": {},
  "cities": {
    "A": {
      "clock": {"offset": "+07:59", "changes": [{"at": "1970-01-01T13:59Z", "offset": "-01:00"}]},
      "currency": "JPY",
      "rates": {"lunch": 29, "overnight": 2},
      "windows": {
        "lunch": {"from": "12:01", "to": "21:02", "min_minutes": 120},
        "overnight": {"from": "22:00", "to": "00:00", "min_minutes": 60}
      }
    },
    "B": {
      "clock": {"offset": "+14:00", "changes": [{"at": "1969-12-31T23:30Z", "offset": "-02:30"}]},
      "currency": "USD",
      "rates": {"lunch": 61, "overnight": 54},
      "windows": {
        "lunch": {"from": "12:00", "to": "14:00", "min_minutes": 30},
        "overnight": {"from": "22:30", "to": "05:29", "min_minutes": 150}
      }
    },
    "C": {
      "clock": {"offset": "-01:00", "changes": [{"at": "1970-01-01T05:00Z", "offset": "-12:59"}]},
      "currency": "USD",
      "rates": {"lunch": 59, "overnight": 49},
      "windows": {
        "lunch": {"from": "09:00", "to": "23:01", "min_minutes": 690},
        "overnight": {"from": "19:59", "to": "01:29", "min_minutes": 270}
      }
    }
  }
}
