// The library's main call, which works out what a crew is paid for a trip.
import ./earning { Verdict }
import ./itinerary { FlightError, Span, Trip }
import ./policy { Policy }
import ./settlement
import ./totals { CurrencySection }

// A protected line's span is one of `planned_spans`, and any other line's is one of `actual_spans`.
pub data Statement {
  trip: Text,
  planned_spans: List<Span>,
  actual_spans: List<Span>,
  currencies: List<CurrencySection>,
  unpaid: List<Verdict>,
}

pub type TripError = planned(FlightError) | actual(FlightError) | total_too_large

pub TripError is Shown {
  fn text(self) -> Text {
    match self {
      :planned(problem) => "planned {problem}"
      :actual(problem) => "actual {problem}"
      :total_too_large => "a total is too large to hold exactly"
    }
  }
}

pub fn Statement.new(policy: Policy, trip: Trip) -> Statement fails TripError {
  claim if succeeds {
    every section in result.currencies { section.adds_up() }
  }

  planned = earning.assess(policy, trip.base, trip.planned) catch e { fail :planned(e) }
  actual = earning.assess(policy, trip.base, trip.actual) catch e { fail :actual(e) }

  var settled = settlement.settle(planned, actual)
  settled.lines.sort_by_int(line => line.verdict.credited.opens.minute)
  settled.unpaid.sort_by_int(verdict => verdict.credited.opens.minute)
  currencies = totals.by_currency(settled.lines) catch _ { fail :total_too_large }

  Statement {
    trip: trip.id,
    planned_spans: planned.spans,
    actual_spans: actual.spans,
    currencies,
    unpaid: settled.unpaid,
  }
}
