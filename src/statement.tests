import ./checks { FlightError }
import ./fixtures { flights, pacific, policy_from, policy_json }
import ./totals { Totals }

// The last flight leaves Honolulu nine hours late.
fn delayed_trip() -> Trip {
  outbound = "SYD 2027-03-02T11:00+11:00 LAX 2027-03-02T06:00-08:00"
  onward = "LAX 2027-03-03T09:00-08:00 HNL 2027-03-03T13:00-10:00"
  Trip {
    id: "T1",
    base: "SYD",
    planned: flights([outbound, onward, "HNL 2027-03-04T01:00-10:00 SYD 2027-03-05T08:30+11:00"]),
    actual: flights([outbound, onward, "HNL 2027-03-04T10:00-10:00 SYD 2027-03-05T17:30+11:00"]),
  }
}

test "cities that share a currency share its total" {
  statement = Statement(pacific(), delayed_trip())
  [aud, usd] = statement.currencies else panic("there should be two currencies")
  expect aud.currency == "AUD" and aud.totals == Totals { as_planned: 94.85, total: 94.85 }
  expect usd.cities.map(city => "{city.city} {city.totals.total}")
    == ["LAX 207.2500", "HNL 239.0000"]
  expect usd.totals == Totals { as_planned: 288.25, added: 158, total: 446.25 }
}

test "a trip with no flights has no currencies" {
  expect Statement(pacific(), Trip { ..delayed_trip(), planned: [], actual: [] }).currencies
    .is_empty()
}

test "a mistake says which list of flights it's in" {
  trip = delayed_trip()
  expect Statement(pacific(), Trip { ..trip, planned: trip.planned[1..] }) fails :planned(_)
  expect Statement(pacific(), Trip { ..trip, actual: trip.actual[1..] }) fails :actual(_)
}

test "a total that would overflow is refused" {
  policy = policy_from(policy_json.replace("22.50", "900000000000000"))
  expect Statement(policy, delayed_trip()) fails :total_too_large
}

test "either list's last flight is refused for hotel meals, even if it's the only one" {
  trip = delayed_trip()
  turned_back = flights(["SYD 2027-03-02T01:00Z SYD 2027-03-02T02:00Z dinner"])
  expect Statement(pacific(), Trip { ..trip, planned: turned_back }) fails :planned(FlightError {
    flight: 1,
    fault: :hotel_meals_without_stay,
  })

  expect Statement(pacific(), Trip { ..trip, actual: turned_back }) fails :actual(FlightError {
    flight: 1,
    fault: :hotel_meals_without_stay,
  })
}

test "a wrong year is refused in either list, whether or not the other has flights" {
  (leaves, returns) = each(("2027", "9998"), ("0001", "2027"))
  mistyped = flights([
    "SYD {leaves}-03-02T01:00Z AKL {leaves}-03-02T04:00Z",
    "AKL {returns}-03-03T01:00Z SYD {returns}-03-03T04:00Z",
  ])
  other = each(delayed_trip().planned, [])
  (planned, actual) = each((mistyped, other), (other, mistyped))
  expect Statement(pacific(), Trip { ..delayed_trip(), planned, actual }) fails :too_long(_, _)
}
