// A trip's flights, and how they're cut into duty and layover spans.
import json { Json }
import ./clock { Instant, LocalTime, Minute }
import ./policy { Name, Policy }

pub data MealAboard { meal: Name, at: Instant }

pub data Flight {
  from: Name,
  to: Name,
  departs: Instant,
  arrives: Instant,
  meals: List<MealAboard> = [],
  hotel_meals: List<Name> = [],  // These are provided on each day of the layover that follows.
} where departs.minute < arrives.minute, "must arrive after it departs"

// A canceled trip has no actual flights, and one flown from standby has no planned ones.
pub data Trip { id: Name, base: Name, planned: List<Flight>, actual: List<Flight> }

pub Trip is Json

// A break at base in the middle of a trip is spent at `home`, and earns nothing.
pub type SpanKind = duty | layover | home

// A stretch of a trip that's spent on one city's clock and rates. It doesn't include `end`.
pub data Span {
  kind: SpanKind,
  city: Text,
  start: Minute,
  end: Minute,
  hotel_meals: List<Name> = [],
}

// Returns the span's start and end on its city's clock. The policy is the one that it was cut by.
pub fn Span.local_times(self, policy: Policy) -> (LocalTime, LocalTime) {
  city = policy.city(@city) else panic("a span's city was checked when it was cut")
  (city.clock.local(@start), city.clock.local(@end))
}

pub type Fault =
  | unknown_city(Text)
  | unknown_meal(Text)
  | meal_outside_flight(Text)
  | crew_is_in(Text)
  | departs_too_early
  | ends_away_from(Text)

// Flights are numbered from 1.
pub data FlightError { flight: Int, fault: Fault }

pub FlightError is Shown {
  fn text(self) -> Text {
    reason = match @fault {
      :unknown_city(city) => "the policy has no city {city}"
      :unknown_meal(meal) => "the policy has no meal {meal}"
      :meal_outside_flight(meal) => "its {meal} isn't served between departure and arrival"
      :crew_is_in(city) => "it must leave from {city}, where the crew is"
      :departs_too_early => "it departs before the previous flight arrives"
      :ends_away_from(base) => "the last flight must return to {base}"
    }

    "flight {@flight}: {reason}"
  }
}

// Each minute from `start` to `end` is in exactly one span, and no other minute is in any.
pub spec fn tiles(spans: [Span], start: Int, end: Int) -> Bool {
  every minute: Int {
    spans.count(span => span.start <= minute < span.end)
      == if start <= minute < end { 1 } else { 0 }
  }
}

// Cuts the time from the first report to the last release into spans, in order. A duty is also cut
// at each landing, since that's when the crew moves to the next city's clock.
pub fn cut_spans(policy: Policy, base: Str, flights: [Flight]) -> List<Span> {
  claim if succeeds and flights.first() is some(first) and flights.last() is some(last) {
    tiles(
      result,
      first.departs.minute - policy.duty.report_minutes,
      last.arrives.minute + policy.duty.release_minutes,
    )
  }

  check_route(policy, base, flights)
  first = flights.first() else return []
  var spans = List<Span>(), duty_start = first.departs.minute - policy.duty.report_minutes
  spec trip_start = duty_start
  for index, flight in flights {
    invariant trip_start <= duty_start and tiles(spans, trip_start, duty_start)
    invariant duty_start == if index == 0 { trip_start } else { flights[index - 1].arrives.minute }

    if flight.departs.minute < duty_start {
      fail FlightError { flight: index + 1, fault: :departs_too_early }
    }

    city = flight.from
    release = duty_start + policy.duty.release_minutes
    report = flight.departs.minute - policy.duty.report_minutes
    if index > 0 and report - release >= policy.duty.min_layover_minutes {
      kind: SpanKind = if city == base { :home } else { :layover }
      hotel_meals = flights[index - 1].hotel_meals
      add_duty(edit spans, city, duty_start, release)
      spans.push(Span { kind, city, start: release, end: report, hotel_meals })
      duty_start = report
    }

    add_duty(edit spans, city, duty_start, flight.arrives.minute)
    duty_start = flight.arrives.minute
  }

  add_duty(edit spans, base, duty_start, duty_start + policy.duty.release_minutes)
  spans
}

fn add_duty(edit spans: List<Span>, city: Str, start: Minute, end: Minute) {
  if start < end { spans.push(Span { kind: :duty, city, start, end }) }
}

// Checks that the flights lead from base back to base, and name only what the policy has.
fn check_route(policy: Policy, base: Str, flights: [Flight]) {
  for index, flight in flights {
    crew_city = flights[..index].last()?.to else base
    if fault_of(policy, flight, crew_city) is some(fault) {
      fail FlightError { flight: index + 1, fault }
    }
  }

  if flights.last() is some(last) and last.to != base {
    fail FlightError { flight: flights.size, fault: :ends_away_from(base) }
  }
}

fn fault_of(policy: Policy, flight: Flight, crew_city: Str) -> Fault? {
  if policy.city(flight.from) is none { return :unknown_city(flight.from) }
  if policy.city(flight.to) is none { return :unknown_city(flight.to) }
  if flight.from != crew_city { return :crew_is_in(crew_city) }

  // A misspelled meal would otherwise be paid for as well as provided.
  for meal in flight.meals.map(served => served.meal) + flight.hotel_meals {
    if not policy.has_meal(meal) { return :unknown_meal(meal) }
  }

  for served in flight.meals {
    if not (flight.departs.minute <= served.at.minute <= flight.arrives.minute) {
      return :meal_outside_flight(served.meal)
    }
  }

  none
}
