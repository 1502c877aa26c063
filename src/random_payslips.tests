// Compares random members' payslips with the model, and checks rules that don't depend on it.
import json
import random
import ./clock { Instant }
import ./itinerary { Trip }
import ./json_report
import ./money { Amount, Currency, ExchangeRate }
import ./payroll { Payroll, PayrollError }
import ./payslip { Advance, Exchange, Member, PayPeriod, Payslip }
import ./payslip_model
import ./policy { Policy, Tables }
import ./random_trips
import ./statement { Statement }

const currencies: List<Currency> = ["USD", "KWD", "JPY"]
const rates: List<ExchangeRate> = [0.5, 0.125, 0.0065, 1.52345678, 162.5]

// The payroll has one member.
data Sample { tables: Tables, trips: List<Trip>, payroll: Payroll }

fn period(from: Int, to: Int) -> PayPeriod {
  PayPeriod { from: Instant { minute: from }, to: Instant { minute: to } }
}

// Most windows open on the hour, so a period often begins or ends just as one does.
fn some_hour(edit rng: random.Rng) -> Int { (rng.below(96) - 24) * 60 }

fn sample(seed: u64) -> Sample {
  tables = random_trips.sample(seed).tables
  var rng = random.new(~seed), exchange: Exchange = Map()
  for home in currencies {
    for other in currencies.filter(each => each != home) {
      exchange.get_or_insert(home, Map())[other] = rates[rng.below(rates.size)]
    }
  }

  trips = random_trips.roster(edit rng, tables.duty)
  var member = Member {
    id: "C1",
    currency: currencies[rng.below(3)],
    trips: trips.map(trip => trip.id),
    owed: Amount(rng.below(100)),
  }

  rng.shuffle(edit member.trips)
  for _ in 0..rng.below(4) {
    (at, currency) = (Instant { minute: some_hour(edit rng) }, currencies[rng.below(3)])
    member.advances.push(Advance { at, currency, amount: Amount(rng.below(200)) })
  }

  from = some_hour(edit rng) - 1440
  payroll = Payroll { period: period(from, from + 3 * 1440), exchange, crew: [member] }
  Sample { tables, trips, payroll }
}

// About half of the trips are late, and the period is moved on so that more lines are before it.
fn late_sample(seed: u64) -> Sample {
  var late = sample(seed), rng = random.new(seed)
  late.payroll.crew[0].late = late.trips.map(trip => trip.id).filter(_ => rng.below(2) == 0)
  from = some_hour(edit rng)
  late.payroll.period = period(from, from + 60 * (1 + rng.below(48)))
  late
}

fn cell(value: json.Node) -> Text {
  if value.as_bool() == true { "true" } else { value.text() }
}

fn rows(list: json.Node) -> List<Text> {
  list.items().map(row => row.entries().map(field => cell(field.value)).join(" "))
}

// Returns the kinds of outcome that it saw.
fn check_against_model(drawn: Sample) -> List<Text> {
  Sample { tables, trips, payroll } = drawn
  expected = payslip_model.payslip(tables, trips, payroll, payroll.crew[0]) else {
    expect payroll.payslips(Policy(tables), trips) fails PayrollError.member("C1", :overlap(_, _))
    return ["overlap"]
  }

  payslip = payroll.payslips(Policy(tables), trips)[0]
  printed = json.parse(json_report.render_payslip(payslip))
  expect rows(printed.at("trips")) == expected.trips
  expect rows(printed.at("currencies")) == expected.currencies
  expect ["total", "owed", "paid", "carried"].map(name => printed.at(name).text()).join(" ")
    == expected.pay

  withheld = rows(printed.at("withheld"))
  expect withheld.size == expected.withheld.size
  expect List.filled_by(withheld.size, i => (expected.ranks[i], withheld[i])).sorted()
    == List.filled_by(withheld.size, i => (expected.ranks[i], expected.withheld[i])).sorted()

  var seen: List<Text> = [if payslip.carried > 0 { "carried" } else { "paid" }]
  for entry in payslip.withheld {
    seen.push(if entry.due.is_protected { "protected" } else { "earned" })
    seen.push(if entry.withheld < entry.due.amount { "part" } else { "whole" })
    if entry.kind is :correction {
      seen.push(if entry.withheld > 0 { "recovered" } else { "returned" })
    }
  }

  seen
}

test "a member's whole payslip matches the model" (seed: u64) {
  expect check_against_model(sample(seed)) succeeds
}

test "a fixed run of payslips matches the model, and has every kind of outcome" {
  set_time_limit(120s)
  var seen = Set<Text>()
  for seed in 0..300 { seen.extend(check_against_model(sample(u64(seed)))) }
  expect seen.keys().sorted().join(" ") == "carried earned overlap paid part protected whole"
}

test "a fixed run of payslips with late trips matches the model, corrections included" {
  set_time_limit(120s)
  var seen = Set<Text>()

  // Only about one sample in 800 gives a withholding back, and two of these do.
  for seed in 1000..1300 { seen.extend(check_against_model(late_sample(u64(seed)))) }
  expect seen.keys().sorted().join(" ")
    == "carried earned overlap paid part protected recovered returned whole"
}

// Adds up every trip's allowances, every withheld line and every currency's columns.
fn sums_of(payslips: [Payslip]) -> Map<Text, Amount> {
  var sums = Map<Text, Amount>()
  for payslip in payslips {
    for row in payslip.trips {
      sums.get_or_insert("{row.trip} {row.currency}", 0) += row.amount
    }

    for row in payslip.withheld {
      sums.get_or_insert(
        "{row.due.trip} {row.due.allowance.kind} {row.due.moment}",
        0,
      ) += row.withheld
    }

    for account in payslip.currencies {
      sums.get_or_insert("{account.currency} allowances", 0) += account.allowances
      sums.get_or_insert("{account.currency} withheld", 0) += account.withheld
      sums.get_or_insert("{account.currency} advances", 0) += account.advances
    }
  }

  sums
}

test "however time is cut into periods, their payslips add up to that of the whole" (seed: u64) {
  Sample { tables, trips, payroll } = sample(seed)
  policy = Policy(tables)
  whole = Payroll { ..payroll, period: period(-100_000, 100_000) }.payslips(
    policy, trips,
  ) catch :member(_, :overlap(_, _)) {
    return
  }

  var rng = random.new(seed)
  cuts = Set.of(List.filled_by(12, _ => some_hour(edit rng)) + [-100_000, 100_000]).keys().sorted()
  var parts = List<Payslip>()
  for i in 1..cuts.size {
    parts += Payroll { ..payroll, period: period(cuts[i - 1], cuts[i]) }.payslips(policy, trips)
  }

  expect sums_of(parts) == sums_of(whole)
}

test "the shortest period that holds a trip pays all that its statement has" (seed: u64) {
  Sample { tables, trips, payroll } = sample(seed)
  policy = Policy(tables)
  for trip in trips {
    statement = Statement(policy, trip)
    spans = statement.planned_spans + statement.actual_spans
    from = spans.map(span => span.start).min() else continue
    to = spans.map(span => span.end).max() else continue
    crew: List<Member> = [Member { id: "C1", currency: "USD", trips: [trip.id] }]
    payslip = Payroll { ..payroll, period: period(from, to), crew }.payslips(policy, [trip])[0]
    expect payslip.trips.map(row => (row.currency, row.amount))
      == statement.currencies.map(section => (section.currency, section.totals.total)).sorted()
  }
}

// Runs the payrolls of seven periods in turn, and each trip first appears in any one of them.
fn payslips_as_trips_arrive(drawn: Sample, seed: u64) -> List<Payslip> {
  Sample { tables, trips, payroll } = drawn
  var rng = random.new(seed), payslips = List<Payslip>()
  cuts = Set.of(List.filled_by(6, _ => some_hour(edit rng)) + [-100_000, 100_000]).keys().sorted()
  member = payroll.crew[0]
  arrivals = Map.of(member.trips, id => (id, 1 + rng.below(cuts.size - 1)))
  for i in 1..cuts.size {
    known = member.trips.filter(id => arrivals[id] <= i)
    crew: List<Member> = [
      Member { ..member, trips: known, late: known.filter(id => arrivals[id] == i) },
    ]
    run = Payroll { ..payroll, period: period(cuts[i - 1], cuts[i]), crew }
    payslips += run.payslips(Policy(tables), trips)
  }

  payslips
}

test "whenever each trip's paperwork comes, the sums are as if it had been on time" (seed: u64) {
  drawn = sample(seed)
  run = Payroll { ..drawn.payroll, period: period(-100_000, 100_000) }
  whole = run.payslips(Policy(drawn.tables), drawn.trips) catch :member(_, :overlap(_, _)) {
    return
  }

  // A withholding that's given back adds up to 0, where the whole period has no row at all.
  var sums = sums_of(payslips_as_trips_arrive(drawn, seed))
  expected = sums_of(whole)
  sums.retain((name, amount) => amount != 0 or expected.has(name))
  expect sums == expected
}
