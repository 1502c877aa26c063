// What payslips need of a trip's statement. It's worked out once, however many members share the
// trip.
import time
import ./clock { Minute }
import ./dating
import ./itinerary { Trip }
import ./money { Rate }
import ./policy { Allowance, Name, Policy }
import ./settlement { Line }
import ./statement { Statement }
import ./totals

// A statement's line. Its moment decides its place in the order and which lines it repeats, and
// `counts_at` decides its period.
pub data Due {
  trip: Name,
  allowance: Frozen<Allowance>,
  date: time.Date,
  moment: Minute,
  counts_at: Minute,
  is_protected: Bool,
  amount: Rate,
}

// The time that a trip's actual spans fill. It doesn't include `end`.
pub data Absence { trip: Text, start: Minute, end: Minute } where start < end

// The dues are in the statement's order. A canceled trip has no absence.
pub data Ledger { dues: List<Due>, absence: Absence? }

// The minute is neither before the trip's first span nor after its last, planned or actual.
spec fn is_during(minute: Int, statement: Statement) -> Bool {
  spans = statement.planned_spans + statement.actual_spans
  (any span in spans { span.start <= minute }) and (any span in spans { minute < span.end })
}

// The policy is the one that the statement was made by.
pub fn Ledger.new(policy: Policy, statement: Statement) -> Ledger {
  claim every due in result.dues { due.trip == statement.trip }
  claim if statement.has_lines_inside_spans() {
    every due in result.dues { is_during(due.counts_at, statement) }
  }

  report = first_report(statement) else return Ledger { dues: [], absence: none }
  dues = lines_of(statement).map(line => due_of(policy, statement.trip, report, line))
  Ledger { dues, absence: absence_of(statement) }
}

fn lines_of(statement: Statement) -> List<Line> {
  claim every line in result { totals.times_listed(statement.currencies, line) > 0 }

  statement.currencies.flat_map(section => section.cities.flat_map(city => city.lines))
}

// Returns the planned or the actual report, whichever is earlier, if the trip has any flight.
fn first_report(statement: Statement) -> Minute? {
  (statement.planned_spans + statement.actual_spans).map(span => span.start).min()
}

fn due_of(policy: Policy, trip: Str, report: Minute, line: Line) -> Due {
  cover = line.verdict.credited
  moment = dating.moment_of(cover, policy)
  Due {
    trip,
    allowance: cover.allowance,
    date: dating.date_of(cover, policy),
    moment,
    counts_at: max(moment, report),
    is_protected: line.basis.is_protected(),
    amount: line.amount,
  }
}

fn absence_of(statement: Statement) -> Absence? {
  first = try statement.actual_spans.first()
  last = try statement.actual_spans.last()
  Absence { trip: statement.trip, start: first.start, end: last.end }
}

// A trip whose planned and actual spans all lie in one period has every line in that period.
pub proof fn lines_stay_with_their_trip(policy: Policy, trip: Trip, from: Minute, to: Minute) {
  claim if Statement(policy, trip) returns statement
      and Ledger(policy, statement) returns ledger
      and (every span in statement.planned_spans + statement.actual_spans {
        from <= span.start and span.end <= to
      }) {
    every due in ledger.dues { from <= due.counts_at < to }
  }
}
