// A trip's flights, and how they're cut into duty and layover spans.
part proofs/itinerary

import json { Json }
import ./clock { Instant, LocalTime, Minute }
import ./policy { DutyRules, Name, Policy }

pub data MealAboard { meal: Name, at: Instant }

pub data Flight {
  from: Name,
  to: Name,
  departs: Instant,
  arrives: Instant,
  meals: List<MealAboard> = [],
  hotel_meals: List<Name> = [],  // These are provided on each day of the break that follows.
} where departs.minute < arrives.minute, "must arrive after it departs"

// A canceled trip has no actual flights, and one flown from standby has no planned ones.
pub data Trip { id: Name, base: Name, planned: List<Flight>, actual: List<Flight> }

pub Trip is Json

// Returns the earliest departure and the latest arrival, planned or actual, if there's any flight.
pub fn Trip.extent(self) -> (Instant, Instant)? {
  claim @is_within_60_days()
    == not (result is some((start, end)) and end.minute - start.minute > 86_400)

  departures =
    @planned.map(flight => flight.departs.minute) + @actual.map(flight => flight.departs.minute)
  arrivals =
    @planned.map(flight => flight.arrives.minute) + @actual.map(flight => flight.arrives.minute)
  (Instant { minute: try departures.min() }, Instant { minute: try arrivals.max() })
}

// No flight of either list arrives more than 60 days after any departs.
pub spec fn Trip.is_within_60_days(self) -> Bool {
  every first in @planned + @actual {
    every last in @planned + @actual { last.arrives.minute - first.departs.minute <= 86_400 }
  }
}

// A break at base in the middle of a trip is spent at `home`, and earns nothing.
pub type SpanKind = duty | layover | home

// A stretch of a trip that's spent on one city's clock and rates. It doesn't include `end`.
pub data Span { kind: SpanKind, city: Text, start: Minute, end: Minute } where start < end

// Returns the span's start and end on its city's clock. The policy is the one that it was cut by.
pub fn Span.local_times(self, policy: Policy) -> (LocalTime, LocalTime) {
  city = policy.city(@city) else panic("a span's city was checked when it was cut")
  (city.clock.local(@start), city.clock.local(@end))
}

// Each minute from `start` to `end` is in exactly one span, and no other minute is in any.
pub spec fn tiles(spans: [Span], start: Int, end: Int) -> Bool {
  every minute: Int {
    spans.count(span => span.start <= minute < span.end)
      == if start <= minute < end { 1 } else { 0 }
  }
}

// Exactly this many of the flights have landed by this minute.
spec fn have_landed(flights: [Flight], landed: Int, minute: Int) -> Bool {
  require 0 <= landed <= flights.size

  (landed == 0 or flights[landed - 1].arrives.minute <= minute)
    and (landed == flights.size or minute < flights[landed].arrives.minute)
}

spec fn is_resting(duty: DutyRules, flights: [Flight], landed: Int, minute: Int) -> Bool {
  if not (0 < landed < flights.size) { return false }
  release = flights[landed - 1].arrives.minute + duty.release_minutes
  report = flights[landed].departs.minute - duty.report_minutes
  release <= minute < report and report - release >= duty.min_layover_minutes
}

// At each of its minutes, the span says where the crew is and what they're doing.
spec fn Span.follows(self, duty: DutyRules, base: Str, flights: [Flight], landed: Int) -> Bool {
  require 0 <= landed <= flights.size

  (if landed == 0 { @city == base } else { @city == flights[landed - 1].to })
    and (every minute in @start..@end {
      have_landed(flights, landed, minute)
        and (@kind is not :duty) == is_resting(duty, flights, landed, minute)
    })
    and (@kind is :duty or (@kind is :home) == (@city == base))
}

spec fn Span.is_right(self, duty: DutyRules, base: Str, flights: [Flight]) -> Bool {
  @start < @end and (any landed in 0..flights.size + 1 { @follows(duty, base, flights, landed) })
}

// The spans tile the time from the first report to the last release, and each of them is right.
pub spec fn are_spans_of(spans: [Span], duty: DutyRules, base: Str, flights: [Flight]) -> Bool {
  if flights.is_empty() { return spans.is_empty() }
  report = flights[0].departs.minute - duty.report_minutes
  release = flights[flights.size - 1].arrives.minute + duty.release_minutes
  tiles(spans, report, release) and (every span in spans { span.is_right(duty, base, flights) })
}

pub spec fn Flight.is_allowed(self, policy: Policy) -> Bool {
  policy.city(@from) is not none
    and policy.city(@to) is not none
    and (every meal in @hotel_meals { policy.has_meal(meal) })
    and (every served in @meals {
      policy.has_meal(served.meal) and @departs.minute <= served.at.minute <= @arrives.minute
    })
}

spec fn is_round_trip(policy: Policy, base: Str, flights: [Flight]) -> Bool {
  (every flight in flights { flight.is_allowed(policy) })
    and (every i in 1..flights.size { flights[i].from == flights[i - 1].to })
    and (flights.is_empty() or (flights[0].from == base and flights[flights.size - 1].to == base))
}

// Each hotel meal has a break to be served in.
spec fn have_their_stays(flights: [Flight]) -> Bool {
  every i, flight in flights { flight.hotel_meals.is_empty() or i + 1 < flights.size }
}

// The flights lead from base back to base, in order, and name only what the policy has and what
// could have been served.
pub spec fn is_route(policy: Policy, base: Str, flights: [Flight]) -> Bool {
  is_round_trip(policy, base, flights)
    and have_their_stays(flights)
    and (every i in 1..flights.size { flights[i].departs.minute >= flights[i - 1].arrives.minute })
}

// Cuts the time from the first report to the last release into spans, in order. A duty is also cut
// at each landing, since that's when the crew moves to the next city's clock.
pub fn cut_spans(policy: Policy, base: Str, flights: [Flight]) -> List<Span> {
  proved require is_route(policy, base, flights)
  claim are_spans_of(result, policy.duty, base, flights)

  first = flights.first() else return []
  var spans = List<Span>(), duty_start = first.departs.minute - policy.duty.report_minutes
  spec trip_start = duty_start
  for index, flight in flights {
    invariant trip_start <= duty_start and tiles(spans, trip_start, duty_start)
    invariant duty_start == if index == 0 { trip_start } else { flights[index - 1].arrives.minute }
    invariant every span in spans { span.is_right(policy.duty, base, flights) }

    city = flight.from
    release = duty_start + policy.duty.release_minutes
    report = flight.departs.minute - policy.duty.report_minutes
    if index > 0 and report - release >= policy.duty.min_layover_minutes {
      kind: SpanKind = if city == base { :home } else { :layover }
      add_duty(edit spans, city, duty_start, release)
      spans.push(Span { kind, city, start: release, end: report })
      duty_start = report
    }

    add_duty(edit spans, city, duty_start, flight.arrives.minute)
    duty_start = flight.arrives.minute
  }

  add_duty(edit spans, base, duty_start, duty_start + policy.duty.release_minutes)
  spans
}

fn add_duty(edit spans: List<Span>, city: Str, start: Minute, end: Minute) {
  if start < end { spans.push(Span { kind: :duty, city, start, end }) }
}
