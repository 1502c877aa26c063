// A slow model of a payslip, built on the model of a statement. It follows NOTES.md, and must use
// none of the library's logic.
import ./itinerary { Trip }
import ./model
import ./payroll { Payroll }
import ./payslip { Member }
import ./policy { Tables }

// A row has the values of one of the JSON's objects. `ranks` has each withheld row's place in the
// order of lines, as far as its city, since the model doesn't know a statement's own order.
pub data Payslip {
  trips: List<Text> = [],
  withheld: List<Text> = [],
  ranks: List<Rank> = [],
  currencies: List<Text> = [],
  pay: Text = "",
}

pub type Rank = (Bool, Int, Int, Text)

// `number` tells the lines of one trip apart.
data Entry {
  trip: Text,
  number: Int,
  rank: Rank,
  due: model.Payment,
  counts_at: Int,
  withheld: Int = 0,
  is_correction: Bool = false,
}

// Returns none if two of the member's trips overlap.
pub fn payslip(tables: Tables, trips: [Trip], payroll: Payroll, member: Member) -> Payslip? {
  own = member.trips.flat_map(id => trips.filter(trip => trip.id == id))
  away = own.flat_map(trip => minutes_away(tables, trip))
  if Set.of(away).size < away.size { return none }

  (from, to, home) = (payroll.period.from.minute, payroll.period.to.minute, member.currency)
  as_paid = entries_of(tables, own.filter(trip => not member.late.has(trip.id)))
    .filter(entry => entry.counts_at < from)
  entries = entries_of(tables, own)
    .filter(entry => entry.counts_at < to)
    .filter_map(entry => outstanding(entry, as_paid))

  var slip = Payslip {}, total = 0
  for trip in own {
    for currency in ["JPY", "USD"] {
      lines = entries.filter(entry => entry.trip == trip.id and entry.due.currency == currency)
      amount = written(lines.sum(entry => entry.due.units), currency)
      mark = if member.late.has(trip.id) { " true" } else { "" }
      if lines.any(entry => not entry.is_correction) {
        slip.trips.push("{trip.id} {currency} {amount}{mark}")
      }
    }
  }

  for entry in entries.filter(each => each.withheld != 0) {
    due = entry.due
    amount = "{due.currency} {written(entry.withheld, due.currency)}"
    slip.withheld.push("{entry.trip} {due.city} {due.line.date} {due.line.kind} {amount}")
    slip.ranks.push(entry.rank)
  }

  for currency in ["JPY", "KWD", "USD"] {
    lines = entries.filter(entry => entry.due.currency == currency)
    drawn =
      member.advances.filter(each => each.currency == currency and from <= each.at.minute < to)
    if lines.is_empty() and drawn.is_empty() { continue }
    allowances = lines.sum(entry => entry.due.units)
    withheld = lines.sum(entry => entry.withheld)
    advances = drawn.sum(advance => advance.amount.units)
    balance = allowances - withheld - advances
    rate = if currency == home { 100_000_000 } else { payroll.exchange[home][currency].units }
    converted = rounded(balance * rate, home)
    sums =
      [allowances, withheld, advances, balance].map(units => written(units, currency)).join(" ")
    slip.currencies.push("{currency} {sums} {F64(rate) / 1e8} {written(converted, home)}")
    total += converted
  }

  owed = member.owed.units
  pay = [total, owed, max(total - owed, 0), max(owed - total, 0)]
  slip.pay = pay.map(units => written(units, home)).join(" ")
  slip
}

// Returns what's left to count of a line, after those that earlier payslips counted.
fn outstanding(take entry: Entry, as_paid: [Entry]) -> Entry? {
  paid = as_paid.first_where(each => each.trip == entry.trip and each.number == entry.number)
    else return entry
  if paid.withheld == entry.withheld { return none }
  entry.due.units = 0
  Entry { ..entry, withheld: entry.withheld - paid.withheld, is_correction: true }
}

fn minutes_away(tables: Tables, trip: Trip) -> List<Int> {
  if trip.actual.is_empty() { return [] }
  report = trip.actual[0].departs.minute - tables.duty.report_minutes
  release = trip.actual[trip.actual.size - 1].arrives.minute + tables.duty.release_minutes
  List.filled_by(release - report, elapsed => report + elapsed)
}

fn entries_of(tables: Tables, trips: [Trip]) -> List<Entry> {
  var entries = List<Entry>()
  for index, trip in trips {
    flights = trip.planned + trip.actual
    reports = flights.map(flight => flight.departs.minute - tables.duty.report_minutes).sorted()
    for number, due in model.statement(tables, trip).payments {
      rank: Rank = (due.line.basis.starts_with("protected"), due.moment, index, due.city)
      counts_at = if due.moment < reports[0] { reports[0] } else { due.moment }
      entries.push(Entry { trip: trip.id, number, rank, due, counts_at })
    }
  }

  entries.sort_by(entry => entry.rank)
  for i in 0..entries.size {
    entries[i].withheld = withheld_from(entries[i], entries[..i])
  }

  entries
}

fn withheld_from(entry: Entry, earlier: [Entry]) -> Int {
  repeated = earlier.filter(other => {
    gap = entry.due.moment - other.due.moment
    other.trip != entry.trip
      and other.due.line.kind == entry.due.line.kind
      and (gap.abs() < 12 * 60
        or (gap == 12 * 60 and entry.due.line.basis.starts_with("protected")))
      and other.due.units > other.withheld
  })

  if repeated.any(other => other.due.currency != entry.due.currency) { return entry.due.units }
  min(entry.due.units, repeated.sum(other => other.due.units - other.withheld))
}

table places(currency: Str) -> Int {
  "JPY" => 0
  "KWD" => 3
  else  => 2
}

// Rounds a number of trillionths to the currency's smallest coin, and returns it in units.
fn rounded(exact: Int, currency: Str) -> Int {
  coin = Int(10).pow(12 - places(currency))
  exact.sign() * ((exact.abs() + coin / 2) / coin) * coin / 100_000_000
}

fn written(units: Int, currency: Str) -> Text { (F64(units) / 10_000).to_fixed(places(currency)) }
