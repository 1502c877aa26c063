{
  "period": {"from": "2027-02-07T00:00Z", "to": "2027-02-14T00:00Z"},
  "exchange": {"JPY": {"EUR": 162.5, "GBP": 190, "USD": 150.25}},
  "crew": [
    {
      "id": "C3",
      "currency": "JPY",
      "trips": ["FRA-1", "JFK-1"],
      "late": ["JFK-1", "FRA-1"],
      "owed": 60000
    }
  ]
}
