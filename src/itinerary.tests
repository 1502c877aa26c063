import ./fixtures { flights, pacific, policy_from, policy_json }

const outbound = "SYD 2027-03-02T01:00Z AKL 2027-03-02T04:00Z"
const inbound = "AKL 2027-03-02T09:30Z SYD 2027-03-02T13:00Z"

fn hour(minute: Minute) -> Text { "{Instant { minute }}"[11..16] }

fn spans_of(lines: [Str], policy: Policy = pacific()) -> List<Text> {
  spans = cut_spans(policy, "SYD", flights(lines))
  spans.map(span => "{span.kind} {span.city} {hour(span.start)}-{hour(span.end)}")
}

test "a break that's just long enough is a layover" {
  expect spans_of([outbound, inbound]) == [
    "duty SYD 00:00-04:00",
    "duty AKL 04:00-04:30",
    "layover AKL 04:30-08:30",
    "duty AKL 08:30-13:00",
    "duty SYD 13:00-13:30",
  ]
}

test "a break that's a minute shorter is part of the duty" {
  expect spans_of([outbound, inbound.replace("09:30", "09:29")])
    == ["duty SYD 00:00-04:00", "duty AKL 04:00-13:00", "duty SYD 13:00-13:30"]
}

test "a break at base is spent at home" {
  spans =
    spans_of([outbound, inbound, outbound.replace("02T", "03T"), inbound.replace("02T", "03T")])
  expect spans[5] == "home SYD 13:30-00:00"
}

test "no span is empty" {
  policy = policy_from(policy_json.replace(`"release_minutes": 30`, `"release_minutes": 0`))
  expect spans_of([outbound, inbound], policy)
    == ["duty SYD 00:00-04:00", "layover AKL 04:00-08:30", "duty AKL 08:30-13:00"]
  expect spans_of([]).is_empty()
}

test "flights have to lead from base to base, in order" {
  expect spans_of([inbound, outbound]) fails FlightError { flight: 1, fault: :crew_is_in("SYD") }
  expect spans_of([outbound, outbound]) fails FlightError { flight: 2, fault: :crew_is_in("AKL") }
  expect spans_of([outbound]) fails FlightError { flight: 1, fault: :ends_away_from("SYD") }
  expect spans_of([outbound, inbound.replace("09:30", "03:59")]) fails FlightError {
    flight: 2,
    fault: :departs_too_early,
  }

  expect spans_of([outbound, inbound.replace("09:30", "04:00")]).size == 3
}

test "cities and meals have to be the policy's" {
  expect spans_of([outbound.replace("AKL", "WLG")]) fails FlightError {
    fault: :unknown_city("WLG"),
    ..,
  }

  expect spans_of([
    "{outbound} {each("tea", "tea@2027-03-02T02:00Z")}",
    inbound,
  ]) fails FlightError { fault: :unknown_meal("tea"), .. }
}

test "a meal aboard is served during its flight" {
  expect spans_of([
    "{outbound} lunch@2027-03-02T{each("00:59", "04:01")}Z",
    inbound,
  ]) fails FlightError { fault: :meal_outside_flight("lunch"), .. }
}
