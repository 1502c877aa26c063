// Compares random members' payslips with the model, and checks rules that don't depend on it.
import json
import random
import ./clock { Instant }
import ./itinerary { Trip }
import ./json_report
import ./money { Amount, Currency, ExchangeRate }
import ./payroll { Payroll, PayrollError }
import ./payslip { Advance, Exchange, Member, PayPeriod, Payslip }
import ./payslip_model
import ./policy { Policy, Tables }
import ./random_trips

const currencies: List<Currency> = ["USD", "KWD", "JPY"]
const rates: List<ExchangeRate> = [0.5, 0.125, 0.0065, 1.52345678, 162.5]

// The payroll has one member.
data Sample { tables: Tables, trips: List<Trip>, payroll: Payroll }

fn period(from: Int, to: Int) -> PayPeriod {
  PayPeriod { from: Instant { minute: from }, to: Instant { minute: to } }
}

// Most windows open on the hour, so a period often begins or ends just as one does.
fn some_hour(edit rng: random.Rng) -> Int { (rng.below(96) - 24) * 60 }

fn sample(seed: u64) -> Sample {
  tables = random_trips.sample(seed).tables
  var rng = random.new(~seed), exchange: Exchange = Map()
  for home in currencies {
    for other in currencies.filter(each => each != home) {
      exchange.get_or_insert(home, Map())[other] = rates[rng.below(rates.size)]
    }
  }

  trips = random_trips.roster(edit rng, tables.duty)
  var member = Member {
    id: "C1",
    currency: currencies[rng.below(3)],
    trips: trips.map(trip => trip.id),
    owed: Amount(rng.below(100)),
  }

  rng.shuffle(edit member.trips)
  for _ in 0..rng.below(4) {
    (at, currency) = (Instant { minute: some_hour(edit rng) }, currencies[rng.below(3)])
    member.advances.push(Advance { at, currency, amount: Amount(rng.below(200)) })
  }

  from = some_hour(edit rng) - 1440
  payroll = Payroll { period: period(from, from + 3 * 1440), exchange, crew: [member] }
  Sample { tables, trips, payroll }
}

fn rows(list: json.Node) -> List<Text> {
  list.items().map(row => row.entries().map(field => field.value.text()).join(" "))
}

// Returns the kinds of outcome that it saw.
fn check_against_model(seed: u64) -> List<Text> {
  Sample { tables, trips, payroll } = sample(seed)
  expected = payslip_model.payslip(tables, trips, payroll, payroll.crew[0]) else {
    expect payroll.payslips(Policy(tables), trips) fails PayrollError.member("C1", :overlap(_, _))
    return ["overlap"]
  }

  payslip = payroll.payslips(Policy(tables), trips)[0]
  printed = json.parse(json_report.render_payslip(payslip))
  expect rows(printed.at("trips")) == expected.trips
  expect rows(printed.at("currencies")) == expected.currencies
  expect ["total", "owed", "paid", "carried"].map(name => printed.at(name).text()).join(" ")
    == expected.pay

  withheld = rows(printed.at("withheld"))
  expect withheld.size == expected.withheld.size
  expect List.filled_by(withheld.size, i => (expected.ranks[i], withheld[i])).sorted()
    == List.filled_by(withheld.size, i => (expected.ranks[i], expected.withheld[i])).sorted()

  var seen: List<Text> = [if payslip.carried > 0 { "carried" } else { "paid" }]
  for payment in payslip.withheld {
    seen.push(if payment.due.is_protected { "protected" } else { "earned" })
    seen.push(if payment.withheld < payment.due.amount { "part" } else { "whole" })
  }

  seen
}

test "a member's whole payslip matches the model" (seed: u64) {
  expect check_against_model(seed) succeeds
}

test "a fixed run of payslips matches the model, and has every kind of outcome" {
  set_time_limit(120s)
  var seen = Set<Text>()
  for seed in 0..300 { seen.extend(check_against_model(u64(seed))) }
  expect seen.keys().sorted().join(" ") == "carried earned overlap paid part protected whole"
}

// Adds up every trip's allowances, every withheld line and every currency's columns.
fn sums_of(payslips: [Payslip]) -> Map<Text, Amount> {
  var sums = Map<Text, Amount>()
  for payslip in payslips {
    for row in payslip.trips {
      sums.get_or_insert("{row.trip} {row.currency}", 0) += row.amount
    }

    for row in payslip.withheld {
      sums.get_or_insert(
        "{row.due.trip} {row.due.allowance.kind} {row.due.moment}",
        0,
      ) += row.withheld
    }

    for account in payslip.currencies {
      sums.get_or_insert("{account.currency} allowances", 0) += account.allowances
      sums.get_or_insert("{account.currency} withheld", 0) += account.withheld
      sums.get_or_insert("{account.currency} advances", 0) += account.advances
    }
  }

  sums
}

test "however time is cut into periods, their payslips add up to that of the whole" (seed: u64) {
  Sample { tables, trips, payroll } = sample(seed)
  policy = Policy(tables)
  whole = Payroll { ..payroll, period: period(-100_000, 100_000) }.payslips(
    policy, trips,
  ) catch :member(_, :overlap(_, _)) {
    return
  }

  var rng = random.new(seed)
  cuts = Set.of(List.filled_by(12, _ => some_hour(edit rng)) + [-100_000, 100_000]).keys().sorted()
  var parts = List<Payslip>()
  for i in 1..cuts.size {
    parts += Payroll { ..payroll, period: period(cuts[i - 1], cuts[i]) }.payslips(policy, trips)
  }

  expect sums_of(parts) == sums_of(whole)
}
