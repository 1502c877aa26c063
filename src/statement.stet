// The library's main call, which works out what a crew is paid for a trip.
import ./earning { Verdict }
import ./itinerary { FlightError, Span, Trip }
import ./policy { Policy }
import ./settlement { Line }
import ./totals { CurrencySection }

pub data Statement {
  trip: Text,
  planned_spans: List<Span>,
  actual_spans: List<Span>,
  currencies: List<CurrencySection>,
  unearned: List<Verdict>,
}

pub type TripError = planned(FlightError) | actual(FlightError) | total_too_large

pub TripError is Shown {
  fn text(self) -> Text {
    match self {
      :planned(problem) => "planned {problem}"
      :actual(problem) => "actual {problem}"
      :total_too_large => "a total is too large to hold exactly"
    }
  }
}

pub fn Statement.new(policy: Policy, trip: Trip) -> Statement fails TripError {
  claim if succeeds {
    every section in result.currencies { section.adds_up() }
  }

  planned = earning.assess(policy, trip.base, trip.planned) catch e { fail :planned(e) }
  actual = earning.assess(policy, trip.base, trip.actual) catch e { fail :actual(e) }

  var settled = settlement.settle(planned, actual)
  settled.lines.sort_by_int(line => line.verdict.credited.opens)
  settled.unearned.sort_by_int(verdict => verdict.credited.opens)
  currencies = totals.by_currency(settled.lines) catch _ { fail :total_too_large }

  Statement {
    trip: trip.id,
    planned_spans: planned.spans,
    actual_spans: actual.spans,
    currencies,
    unearned: settled.unearned,
  }
}

// Returns the span that earned one of this statement's lines.
pub fn Statement.span_of(self, line: Line) -> read Span {
  index = line.verdict.credited.span
  if line.basis.is_protected() { @planned_spans[index] } else { @actual_spans[index] }
}
