import ./fixtures { flights, pacific }

const outbound = "SYD 2027-03-02T01:00Z AKL 2027-03-02T04:00Z"
const inbound = "AKL 2027-03-02T09:30Z SYD 2027-03-02T13:00Z"

fn check(lines: [Str]) { check_route(pacific(), "SYD", flights(lines)) }

test "flights have to lead from base to base, in order" {
  expect check([inbound, outbound]) fails FlightError { flight: 1, fault: :crew_is_in("SYD") }
  expect check([outbound, outbound]) fails FlightError { flight: 2, fault: :crew_is_in("AKL") }
  expect check([outbound]) fails FlightError { flight: 1, fault: :ends_away_from("SYD") }
  expect check([outbound, inbound.replace("09:30", "03:59")]) fails FlightError {
    flight: 2,
    fault: :departs_too_early,
  }
}

test "cities and meals have to be the policy's" {
  expect check([outbound.replace("AKL", "WLG")]) fails FlightError {
    fault: :unknown_city("WLG"),
    ..,
  }

  expect check(["{outbound} {each("tea", "tea@2027-03-02T02:00Z")}", inbound]) fails FlightError {
    fault: :unknown_meal("tea"),
    ..,
  }
}

test "a meal aboard is served during its flight" {
  expect check([
    "{outbound} lunch@2027-03-02T{each("00:59", "04:01")}Z",
    inbound,
  ]) fails FlightError { fault: :meal_outside_flight("lunch"), .. }
}

fn mistake_in(base: Str, planned: [Str], actual: [Str]) -> Text {
  trip = Trip { id: "T1", base, planned: flights(planned), actual: flights(actual) }
  check_trip(pacific(), trip) catch e { return "{e}" }
  ""
}

// Each step mends the mistake that the last one named, and leaves the others.
test "of a trip's several mistakes, the one that's checked first is named" {
  early = "AKL 2027-03-02T03:00Z HNL 2027-03-02T09:00Z"
  onward = early.replace("T03", "T05")
  astray = "HNL 2027-03-02T10:00Z LAX 2027-03-02T15:00Z lunch"
  home = astray.replace("LAX", "SYD")
  misspelled = "{astray} tea"
  next_year = outbound.replace("2027", "2028")

  expect mistake_in("XXX", [outbound, early, misspelled], [next_year]).starts_with("it lasts more")
  expect mistake_in("XXX", [outbound, early, misspelled], [early])
    == "planned flight 1: it must leave from XXX, where the crew is"
  expect mistake_in("SYD", [outbound, early, misspelled], [early])
    == "planned flight 3: the policy has no meal tea"
  expect mistake_in("SYD", [outbound, early, astray], [early])
    == "planned flight 3: the last flight must return to SYD"
  expect mistake_in("SYD", [outbound, early, home], [early])
    == "planned flight 2: it departs before the previous flight arrives"
  expect mistake_in("SYD", [outbound, onward, home], [early])
    == "planned flight 3: it's the last flight, and hotel meals go on the flight before the stay"
  expect mistake_in("XXX", [], [early])
    == "actual flight 1: it must leave from XXX, where the crew is"
  expect mistake_in("XXX", [], []) == "its base, XXX, isn't a city in the policy"
}
