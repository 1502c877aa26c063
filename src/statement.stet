// The library's main call, which works out what a crew is paid for a trip.
import ./clock { Instant, day }
import ./earning { Verdict }
import ./itinerary { FlightError, Span, Trip, is_route }
import ./policy { Policy, same_meals }
import ./settlement { Line, Settlement }
import ./totals { CurrencySection }

pub data Statement {
  trip: Text,
  planned_spans: List<Span>,
  actual_spans: List<Span>,
  currencies: List<CurrencySection>,
  unearned: List<Verdict>,
}

const max_trip_days = 60

pub type TripError =
  | planned(FlightError)
  | actual(FlightError)
  | unknown_base(Text)
  | too_long(start: Instant, end: Instant)
  | total_too_large

pub TripError is Shown {
  fn text(self) -> Text {
    match self {
      :planned(problem) => "planned {problem}"
      :actual(problem) => "actual {problem}"
      :unknown_base(base) => "its base, {base}, isn't a city in the policy"
      :too_long(start, end) => "it lasts more than {max_trip_days} days, from {start} to {end}"
      :total_too_large => "a total is too large to hold exactly"
    }
  }
}

// The statement has each of the settlement's lines and unearned meals once, and no others.
spec fn Statement.lists(self, settled: Settlement) -> Bool {
  is_permutation(@unearned, settled.unearned)
    and (every line: Line {
      totals.times_listed(@currencies, line) == settled.lines.count(each => each == line)
    })
}

// Each line's minutes are inside the span that it names.
pub spec fn Statement.has_lines_inside_spans(self) -> Bool {
  every line: Line {
    if totals.times_listed(@currencies, line) > 0 {
      @span_of(line) returns _ and line.verdict.credited.is_inside(@span_of(line))
    }
  }
}

pub fn Statement.new(policy: Policy, trip: Trip) -> Statement fails TripError {
  claim (succeeds or fails :total_too_large)
    == (trip.is_within_60_days()
      and policy.city(trip.base) is not none
      and is_route(policy, trip.base, trip.planned)
      and is_route(policy, trip.base, trip.actual))

  // However wrong a year is, no time or memory is spent on its days.
  claim if not trip.is_within_60_days() { earning.assess never called }

  claim if fails :total_too_large {
    earning.assess(policy, trip.base, trip.planned) returns plan
      and earning.assess(policy, trip.base, trip.actual) returns flown
      and totals.are_too_large(settlement.settle(plan, flown).lines)
  }

  // This carries the claims of `assess` and `settle` through to the statement.
  claim if succeeds {
    earning.assess(policy, trip.base, trip.planned) returns plan
      and earning.assess(policy, trip.base, trip.actual) returns flown
      and result.planned_spans == plan.spans
      and result.actual_spans == flown.spans
      and result.lists(settlement.settle(plan, flown))
      and totals.are_totals_of(result.currencies, settlement.settle(plan, flown).lines)
  }

  claim if succeeds { result.has_lines_inside_spans() }
  claim if succeeds { result.trip == trip.id }

  if trip.extent() is some((start, end)) and end.minute - start.minute > max_trip_days * day {
    fail :too_long(start, end)
  }

  planned = earning.assess(policy, trip.base, trip.planned) catch e { fail :planned(e) }
  actual = earning.assess(policy, trip.base, trip.actual) catch e { fail :actual(e) }

  // Only a trip with no flights gets this far with an unknown base.
  if policy.city(trip.base) is none { fail :unknown_base(trip.base) }

  var settled = settlement.settle(planned, actual)
  spec unsorted = settled
  settled.lines.sort_by_int(line => line.verdict.credited.opens)
  settled.unearned.sort_by_int(verdict => verdict.credited.opens)
  currencies = totals.by_currency(settled.lines) catch _ { fail :total_too_large }

  prove every line in unsorted.lines {
    spans = if line.basis.is_protected() { planned.spans } else { actual.spans }
    spans.get(line.verdict.credited.span) is some(span) and line.verdict.credited.is_inside(span)
  }

  Statement {
    trip: trip.id,
    planned_spans: planned.spans,
    actual_spans: actual.spans,
    currencies,
    unearned: settled.unearned,
  }
}

// Returns the span that earned one of this statement's lines.
pub fn Statement.span_of(self, line: Line) -> read Span {
  index = line.verdict.credited.span
  if line.basis.is_protected() { @planned_spans[index] } else { @actual_spans[index] }
}

// The date line neither duplicates nor loses a meal. Move any cities across it, and every trip has
// the same spans, lines and totals.
pub proof fn date_line_changes_nothing(policy: Policy, moved: Policy, trip: Trip) {
  require policy.is_same_but_for_dates(moved)

  claim if Statement(policy, trip) returns one and Statement(moved, trip) returns other {
    one == other
  }

  claim is_route(policy, trip.base, trip.planned) == is_route(moved, trip.base, trip.planned)
  claim is_route(policy, trip.base, trip.actual) == is_route(moved, trip.base, trip.actual)

  same_meals(policy, moved)
  earning.same_assessment(policy, moved, trip.base, trip.planned)
  earning.same_assessment(policy, moved, trip.base, trip.actual)
}
