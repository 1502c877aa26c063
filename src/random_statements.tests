// Compares random trips' statements with the model, and checks rules that don't depend on it.
import json { Json }
import random
import ./clock { Change, Instant, Offset }
import ./earning { Verdict }
import ./fixtures
import ./itinerary { Flight, Trip }
import ./json_report
import ./model
import ./policy { Policy, Tables }
import ./random_trips { Sample, cities, sample }
import ./settlement { Line }
import ./statement { Statement }

// The JSON as payroll would read it.
data Printed {
  trip: Text,
  planned_spans: List<model.Span>,
  actual_spans: List<model.Span>,
  currencies: List<PrintedCurrency>,
  unearned: List<model.Unearned>,
}

data PrintedCurrency { currency: Text, cities: List<PrintedCity>, totals: model.Totals }
data PrintedCity { city: Text, lines: List<model.Line>, totals: model.Totals }

Printed is Json

fn check_against_model(tables: Tables, trip: Trip) -> model.Statement {
  policy = Policy(tables)
  printed = json.decode_strict<Printed>(json_report.render(policy, Statement(policy, trip)))
  expected = model.statement(tables, trip)
  expect printed.planned_spans == expected.planned_spans
  expect printed.actual_spans == expected.actual_spans
  expect printed.unearned.map(row => "{row}").sorted()
    == expected.unearned.map(row => "{row}").sorted()

  var paid = List<Text>()
  for section in printed.currencies {
    currency = section.currency
    due = expected.payments.filter(payment => payment.currency == currency)
    expect section.totals == model.totals(due, currency)
    for city in section.cities {
      expect city.totals == model.totals(due.filter(payment => payment.city == city.city), currency)
      paid += city.lines.map(line => "{currency} {city.city} {line}")
    }
  }

  expect paid.sorted()
    == expected.payments.map(due => "{due.currency} {due.city} {due.line}").sorted()
  expected
}

test "a trip's whole statement matches the model" (seed: u64) {
  Sample { tables, trip } = sample(seed)
  expect check_against_model(tables, trip) succeeds
}

// Generated seeds are too few to be sure of the rarer cases.
test "a fixed run of trips matches the model, and has every kind of line" {
  set_time_limit(120s)
  var seen = Set<Text>()
  for seed in 0..1000 {
    Sample { tables, trip } = sample(u64(seed))
    expected = check_against_model(tables, trip)
    seen.extend(expected.payments.map(payment => payment.line.basis))
    seen.extend(expected.unearned.map(row => row.reason))
  }

  expect seen.keys().sorted().join(" ")
    == "added as_planned moved protected protected_rate provided_aboard provided_by_hotel too_short"
}

fn lines_of(policy: Policy, trip: Trip) -> List<Line> {
  statement = Statement(policy, trip)
  statement.currencies.flat_map(section => section.cities.flat_map(city => city.lines))
}

fn describe(line: Line) -> Text {
  "{line.allowance().kind} {line.allowance().city} {line.verdict.minutes} {line.amount} {line.basis}"
}

test "each city's lines, and the meals that aren't earned, are in order of time" (seed: u64) {
  Sample { tables, trip } = sample(seed)
  statement = Statement(Policy(tables), trip)
  expect statement.unearned.map(verdict => verdict.credited.opens).is_sorted()
  for city in statement.currencies.flat_map(section => section.cities) {
    expect city.lines.map(line => line.verdict.credited.opens).is_sorted()
  }
}

fn across_date_line(offset: Offset) -> Offset {
  Offset { minutes: offset.minutes - 1440 * offset.minutes.sign() }
}

test "moving clocks across the date line changes no payment" (seed: u64) {
  Sample { tables, trip } = sample(seed)
  var moved = copy tables, rng = random.new(~seed)
  for name in cities {
    edit clock = moved.cities[name].clock
    if rng.below(2) == 0 { clock.offset = across_date_line(clock.offset) }
    clock.changes = clock.changes.map(change => {
      if rng.below(2) == 0 {
        Change { ..change, offset: across_date_line(change.offset) }
      } else {
        change
      }
    })
  }

  expect Statement(Policy(moved), trip) == Statement(Policy(tables), trip)
}

// The proof compares clocks that change at the same moments, so it doesn't cover a further change.
test "a city that jumps the date line in mid-trip changes no payment" (seed: u64) {
  Sample { tables, trip } = sample(seed)
  var moved = copy tables, rng = random.new(~seed)
  at = Instant { minute: rng.below(5000) - 1440 }
  for name in cities {
    edit clock = moved.cities[name].clock
    earlier = clock.changes.filter(change => change.at.minute < at.minute)
    var later = clock.changes.filter(change => change.at.minute > at.minute)
    later.insert(0, Change { at, offset: clock.offset_at(at.minute) })
    clock.changes =
      earlier + later.map(change => Change { ..change, offset: across_date_line(change.offset) })
  }

  expect lines_of(Policy(moved), trip).map(describe) == lines_of(Policy(tables), trip).map(describe)
}

test "a trip that runs to plan has nothing added or protected" (seed: u64) {
  Sample { tables, trip } = sample(seed)
  expect lines_of(Policy(tables), Trip { ..trip, actual: trip.planned })
    .all(line => line.basis is :as_planned)
}

test "no change costs a crew an overnight, or pays for one sitting twice" (seed: u64) {
  Sample { tables, trip } = sample(seed)
  check_protection(tables, trip)
}

const rerouted_policy: Str = embed "../test/rerouted_policy.json"

// A random search found this trip. The plan and the actual flights share a window, but credit its
// sitting to windows that are far apart.
test "a rerouted meal isn't both added and protected" {
  planned = fixtures.flights([
    "A 1969-12-31T06:59Z A 1969-12-31T20:59Z lunch",
    "A 1970-01-01T11:59Z C 1970-01-01T20:59Z",
    "C 1970-01-02T06:59Z B 1970-01-02T16:59Z lunch",
    "B 1970-01-03T07:59Z A 1970-01-03T15:58Z lunch@1970-01-03T07:59Z",
  ])
  actual = fixtures.flights([
    "A 1969-12-31T11:30Z A 1969-12-31T20:29Z",
    "A 1970-01-01T01:29Z A 1970-01-01T04:59Z lunch",
    "A 1970-01-01T11:59Z A 1970-01-01T17:29Z",
    "A 1970-01-01T19:29Z A 1970-01-02T08:29Z",
  ])
  check_protection(json.decode_strict<Tables>(rerouted_policy), Trip {
    id: "T",
    base: "A",
    planned,
    actual,
  })
}

fn check_protection(tables: Tables, trip: Trip) {
  lines = lines_of(Policy(tables), trip).filter(line => line.basis is not :protected_rate)
  promised = model.statement(tables, Trip { ..trip, actual: trip.planned }).payments
  expect lines.count(line => line.allowance().kind == "overnight")
    >= promised.count(payment => payment.line.kind == "overnight")

  plan = earning.assess(Policy(tables), trip.base, trip.planned)
  catered = plan.verdicts.filter(verdict => verdict.outcome is :provided(_))
  for kept in lines.filter(line => line.basis is :protected) {
    for other in lines.filter(line => line.basis is not :protected) {
      if kept.allowance().kind != other.allowance().kind { continue }
      gap = (kept.verdict.credited.opens - other.verdict.credited.opens).abs()
      is_new = other.basis is :added and not catered.any(meal => are_near(meal, other.verdict))
      expect gap >= if is_new { 720 } else { 1 }
      if is_new { expect not share_a_window(kept.verdict, other.verdict) }
    }
  }
}

fn are_near(a: Verdict, b: Verdict) -> Bool {
  a.credited.allowance.kind == b.credited.allowance.kind
    and a.sitting.covers.any(
      one => b.sitting.covers.any(other => (one.opens - other.opens).abs() < 720)
    )
}

fn share_a_window(a: Verdict, b: Verdict) -> Bool {
  a.sitting.covers.any(one => b.sitting.covers.any(other => one.opens == other.opens))
}

test "providing some of a plan's meals costs no other its protection" {
  set_time_limit(120s)
  for seed in 0..2000 {
    Sample { tables, trip } = sample(u64(seed))
    policy = Policy(tables)
    unfed = trip.planned.map(flight => Flight { ..flight, meals: [], hotel_meals: [] })
    promised = earning.assess(policy, trip.base, trip.planned).verdicts
    lines = lines_of(policy, trip)
    for line in lines_of(policy, Trip { ..trip, planned: unfed }) {
      if line.basis is :protected and promised.has(line.verdict) { expect lines.has(line) }
    }
  }
}
