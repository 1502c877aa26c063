// The library's main call, which works out what a crew is paid for a trip.
import ./checks { TripError }
import ./earning { Assessment, Verdict }
import ./itinerary { Span, Trip, is_route }
import ./policy { Policy, same_meals }
import ./settlement { Line, Settlement }
import ./totals { CurrencySection }

pub data Statement {
  trip: Text,
  planned_spans: List<Span>,
  actual_spans: List<Span>,
  currencies: List<CurrencySection>,
  unearned: List<Verdict>,
}

// The statement has each of the settlement's lines and unearned meals once, and no others.
spec fn Statement.lists(self, settled: Settlement) -> Bool {
  is_permutation(@unearned, settled.unearned)
    and (every line: Line {
      totals.times_listed(@currencies, line) == settled.lines.count(each => each == line)
    })
}

spec fn Statement.is_of(self, plan: Assessment, flown: Assessment) -> Bool {
  settled = settlement.settle(plan, flown)
  @planned_spans == plan.spans
    and @actual_spans == flown.spans
    and @lists(settled)
    and totals.are_totals_of(@currencies, settled.lines)
}

// Each line's minutes are inside the span that it names.
pub spec fn Statement.has_lines_inside_spans(self) -> Bool {
  every line: Line {
    if totals.times_listed(@currencies, line) > 0 {
      @span_of(line) returns _ and line.verdict.credited.is_inside(@span_of(line))
    }
  }
}

pub fn Statement.new(policy: Policy, trip: Trip) -> Statement fails TripError {
  claim (succeeds or fails :total_too_large) == checks.is_acceptable(policy, trip)

  // However wrong a year is, no time or memory is spent on its days.
  claim if not trip.is_within_60_days() { earning.assess never called }

  claim if succeeds or fails :total_too_large {
    earning.assess(policy, trip.base, trip.planned) returns _
      and earning.assess(policy, trip.base, trip.actual) returns _
  }

  claim if fails :total_too_large {
    totals.are_too_large(
      settlement.settle(
        earning.assess(policy, trip.base, trip.planned),
        earning.assess(policy, trip.base, trip.actual),
      ).lines
    )
  }

  // This carries the claims of `assess` and `settle` through to the statement.
  claim if succeeds {
    result.is_of(
      earning.assess(policy, trip.base, trip.planned),
      earning.assess(policy, trip.base, trip.actual),
    )
  }

  claim if succeeds { result.has_lines_inside_spans() }
  claim if succeeds { result.trip == trip.id }

  checks.check_trip(policy, trip)
  planned = earning.assess(policy, trip.base, trip.planned)
  actual = earning.assess(policy, trip.base, trip.actual)
  var settled = settlement.settle(planned, actual)
  spec unsorted = settled
  settled.lines.sort_by_int(line => line.verdict.credited.opens)
  settled.unearned.sort_by_int(verdict => verdict.credited.opens)
  currencies = totals.by_currency(settled.lines) catch _ { fail :total_too_large }

  prove totals.are_totals_of(currencies, unsorted.lines)
  prove every line: Line {
    totals.times_listed(currencies, line) == unsorted.lines.count(each => each == line)
  }

  prove every line in unsorted.lines {
    spans = if line.basis.is_protected() { planned.spans } else { actual.spans }
    spans.get(line.verdict.credited.span) is some(span) and line.verdict.credited.is_inside(span)
  }

  Statement {
    trip: trip.id,
    planned_spans: planned.spans,
    actual_spans: actual.spans,
    currencies,
    unearned: settled.unearned,
  }
}

// Returns the span that earned one of this statement's lines.
pub fn Statement.span_of(self, line: Line) -> read Span {
  index = line.verdict.credited.span
  if line.basis.is_protected() { @planned_spans[index] } else { @actual_spans[index] }
}

// The date line neither duplicates nor loses a meal. Move any cities across it, and every trip has
// the same spans, lines and totals.
pub proof fn date_line_changes_nothing(policy: Policy, moved: Policy, trip: Trip) {
  require policy.is_same_but_for_dates(moved)

  claim if Statement(policy, trip) returns one and Statement(moved, trip) returns other {
    one == other
  }

  claim is_route(policy, trip.base, trip.planned) == is_route(moved, trip.base, trip.planned)
  claim is_route(policy, trip.base, trip.actual) == is_route(moved, trip.base, trip.actual)

  same_meals(policy, moved)
  if checks.is_acceptable(policy, trip) {
    earning.same_assessment(policy, moved, trip.base, trip.planned)
    earning.same_assessment(policy, moved, trip.base, trip.actual)
  }
}
