// Checks a trip before any of it is worked out.
//
// Only the first mistake that's found is named, so reordering any of these checks changes what a
// trip with several is told.
import ./clock { Instant, day }
import ./itinerary { Flight, Trip, is_route }
import ./policy { Policy }

const max_trip_days = 60

pub type TripError =
  | planned(FlightError)
  | actual(FlightError)
  | unknown_base(Text)
  | too_long(start: Instant, end: Instant)
  | total_too_large  // This is found last, as the statement is added up.

pub TripError is Shown {
  fn text(self) -> Text {
    match self {
      :planned(problem) => "planned {problem}"
      :actual(problem) => "actual {problem}"
      :unknown_base(base) => "its base, {base}, isn't a city in the policy"
      :too_long(start, end) => "it lasts more than {max_trip_days} days, from {start} to {end}"
      :total_too_large => "a total is too large to hold exactly"
    }
  }
}

pub type Fault =
  | unknown_city(Text)
  | unknown_meal(Text)
  | meal_outside_flight(Text)
  | crew_is_in(Text)
  | departs_too_early
  | ends_away_from(Text)
  | hotel_meals_without_stay

// Flights are numbered from 1.
pub data FlightError { flight: Int, fault: Fault }

pub FlightError is Shown {
  fn text(self) -> Text {
    reason = match @fault {
      :unknown_city(city) => "the policy has no city {city}"
      :unknown_meal(meal) => "the policy has no meal {meal}"
      :meal_outside_flight(meal) => "its {meal} isn't served between departure and arrival"
      :crew_is_in(city) => "it must leave from {city}, where the crew is"
      :departs_too_early => "it departs before the previous flight arrives"
      :ends_away_from(base) => "the last flight must return to {base}"
      :hotel_meals_without_stay =>
        "it's the last flight, and hotel meals go on the flight before the stay"
    }

    "flight {@flight}: {reason}"
  }
}

pub spec fn is_acceptable(policy: Policy, trip: Trip) -> Bool {
  trip.is_within_60_days()
    and policy.city(trip.base) is not none
    and is_route(policy, trip.base, trip.planned)
    and is_route(policy, trip.base, trip.actual)
}

pub fn check_trip(policy: Policy, trip: Trip) fails TripError {
  claim succeeds == is_acceptable(policy, trip)
  claim never fails :total_too_large

  if trip.extent() is some((start, end)) and end.minute - start.minute > max_trip_days * day {
    fail :too_long(start, end)
  }

  check_route(policy, trip.base, trip.planned) catch e { fail :planned(e) }
  check_route(policy, trip.base, trip.actual) catch e { fail :actual(e) }

  // Only a trip with no flights gets this far with an unknown base.
  if policy.city(trip.base) is none { fail :unknown_base(trip.base) }
}

// Each check covers the whole list before the next begins.
pub fn check_route(policy: Policy, base: Str, flights: [Flight]) fails FlightError {
  claim succeeds == is_route(policy, base, flights)

  last = flights.last() else return
  for index, flight in flights {
    crew_city = flights[..index].last()?.to else base
    if fault_of(policy, flight, crew_city) is some(fault) {
      fail FlightError { flight: index + 1, fault }
    }
  }

  if last.to != base {
    fail FlightError { flight: flights.size, fault: :ends_away_from(base) }
  }

  for index in 1..flights.size {
    if flights[index].departs.minute < flights[index - 1].arrives.minute {
      fail FlightError { flight: index + 1, fault: :departs_too_early }
    }
  }

  // A meal that's listed a flight too late would otherwise be paid for as well as provided.
  if not last.hotel_meals.is_empty() {
    fail FlightError { flight: flights.size, fault: :hotel_meals_without_stay }
  }
}

fn fault_of(policy: Policy, flight: Flight, crew_city: Str) -> Fault? {
  claim (result is none) == (flight.is_allowed(policy) and flight.from == crew_city)

  if policy.city(flight.from) is none { return :unknown_city(flight.from) }
  if policy.city(flight.to) is none { return :unknown_city(flight.to) }
  if flight.from != crew_city { return :crew_is_in(crew_city) }

  // A misspelled meal would otherwise be paid for as well as provided.
  for meal in flight.meals.map(served => served.meal) + flight.hotel_meals {
    if not policy.has_meal(meal) { return :unknown_meal(meal) }
  }

  for served in flight.meals {
    if not (flight.departs.minute <= served.at.minute <= flight.arrives.minute) {
      return :meal_outside_flight(served.meal)
    }
  }

  none
}
