import json
import ./fixtures { dues, withheld_text }

const rates = `{"GBP": {"USD": 0.5, "EUR": 2}, "USD": {"JPY": 0.01}, "AUD": {"GBP": 2}}`

fn advance(minute: Int, currency: Str, amount: Amount) -> Advance {
  Advance { at: Instant { minute }, currency, amount }
}

// The payslip of a member who's paid in GBP, for the minutes from 0 to 10,000.
fn payslip_of(
  lines: [Str],
  advances: [Advance] = [],
  owed: Amount = 0,
  late: [Name] = [],
) -> Payslip {
  period = PayPeriod { from: Instant { minute: 0 }, to: Instant { minute: 10_000 } }
  member = Member { id: "C1", currency: "GBP", trips: ["B", "A"], advances, owed, late }
  Payslip(period, json.decode_strict<Exchange>(rates), member, dues(lines))
}

test "a period includes its first minute, and not its last" {
  (minute, total) = each((-1, 0), (0, 15), (9999, 15), (10_000, 0))
  payslip = payslip_of(["A earned lunch {minute} GBP 20"], [advance(minute, "GBP", 5)])
  expect payslip.total == Amount(total)
  expect payslip.trips.size == total.sign() and payslip.currencies.size == total.sign()
}

test "a withholding is in its own line's period, wherever the line that it repeats is" {
  inside = payslip_of(["B earned lunch -1 GBP 20", "A protected lunch 0 GBP 30"])
  expect inside.total == 10 and inside.withheld.map(payment => payment.withheld) == [20]
  outside = payslip_of(["B earned lunch 0 GBP 20", "A protected lunch -1 GBP 30"])
  expect outside.total == 20 and outside.withheld.is_empty()
}

test "trips are in the member's order, and currencies are alphabetical" {
  payslip = payslip_of([
    "B earned lunch 2000 USD 1",
    "B earned lunch 4000 USD 2",
    "B earned lunch 6000 EUR 4",
    "A earned lunch 0 GBP 8",
  ])
  expect payslip.trips.map(row => "{row.trip} {row.currency} {row.amount}")
    == ["B EUR 4.0000", "B USD 3.0000", "A GBP 8.0000"]
  expect payslip.currencies.map(account => account.currency) == ["EUR", "GBP", "USD"]
}

test "a balance is rounded, and not each of its lines" {
  expect payslip_of(["A earned lunch 0 USD 0.01", "A earned dinner 0 USD 0.01"]).total == 0.01
}

test "a shortfall is carried, and nothing is paid" {
  (owed, paid, carried) = each((19, 1, 0), (20, 0, 0), (21, 0, 1))
  payslip = payslip_of(["A earned lunch 0 GBP 20"], owed: Amount(owed))
  expect payslip.paid == Amount(paid) and payslip.carried == Amount(carried)
}

test "a balance of 0 needs a rate, which is never inverted or chained" {
  currency = each("AUD", "JPY")
  expect payslip_of(["A earned lunch 0 {currency} 0"]) fails PayslipError.no_rate(_, "GBP")
  expect payslip_of([], [advance(0, currency, 0)]) fails PayslipError.no_rate(_, "GBP")
  expect payslip_of(["A earned lunch -1 {currency} 5"], [advance(-1, currency, 5)]).total == 0
}

const huge: Amount = 900_000_000_000_000

test "any amount that's too large to hold is refused" {
  expect payslip_of([
    "B earned lunch 0 USD {huge}",
    "A earned dinner 0 USD {huge}",
  ]) fails PayslipError.too_large("USD")
  expect payslip_of(
    [],
    [advance(0, "USD", huge), advance(0, "USD", huge)],
  ) fails PayslipError.too_large("USD")
  expect payslip_of(["A earned lunch 0 EUR {huge}"]) fails PayslipError.too_large("GBP")
  expect payslip_of([
    "B earned lunch 0 USD {huge}",
    "A earned dinner 0 GBP {huge}",
  ]) fails PayslipError.too_large("GBP")
  expect payslip_of([], [advance(0, "GBP", huge)], owed: huge) fails PayslipError.too_large("GBP")
  expect payslip_of(["A earned lunch 0 GBP {huge}"], [advance(0, "GBP", huge)], huge).carried
    == huge
}

test "a late trip's lines count however old they are, but not before their own period" {
  (minute, total) = each((-1_000_000_000, 10), (-1, 10), (0, 10), (9999, 10), (10_000, 0))
  payslip = payslip_of(["A earned lunch {minute} USD 20"], late: ["A"])
  expect payslip.total == Amount(total) and payslip.trips.size == total.sign()
}

test "a late trip brings in no old advance, nor another trip's old line" {
  lines = ["B earned dinner -1 JPY 30", "A earned lunch -1 GBP 20"]
  expect payslip_of(lines, [advance(-1, "GBP", 5)], late: ["A"]).total == 20
}

test "a late trip's old line is withheld against one that was paid on time" {
  payslip = payslip_of(["B earned lunch -9 GBP 20", "A protected lunch -9 GBP 30"], late: ["A"])
  expect payslip.total == 10 and payslip.withheld.map(row => row.withheld) == [20]
}

fn withheld_on(payslip: Payslip) -> Text {
  withheld_text(payslip.withheld.map(entry => (entry.due.trip, entry.withheld)))
}

test "a late trip doesn't pay again for a meal that an earlier period paid" {
  (line, withheld, total) = each(
    ("A earned lunch -9 GBP 30", "B 20", 10),
    ("A earned lunch -9 GBP 15", "B 15", 0),
    ("A earned lunch -9 USD 30", "B 20", -5),
    ("A earned lunch 9 GBP 30", "B 20", 10),
    ("A earned lunch -729 GBP 30", "B 20", 10),
    ("A earned lunch -730 GBP 30", "", 30),
  )
  payslip = payslip_of(["B protected lunch -9 GBP 20", line], late: ["A"])
  expect withheld_on(payslip) == withheld and payslip.total == Amount(total)
  expect payslip.trips.map(row => row.trip) == ["A"]
}

test "what an earlier period withheld isn't withheld again" {
  paid: List<Str> = ["B earned lunch -9 GBP 10", "C protected lunch -9 GBP 50"]
  (amount, withheld) = each((10, "A 10"), (30, "A 10, C 20"))
  line = "A earned lunch -5 GBP {amount}"
  payslip = payslip_of(paid + [line[..]], late: ["A"])
  expect withheld_on(payslip) == withheld and payslip.total == 0
}

test "a withholding is given back if the line that it repeated no longer pays" {
  lines = [
    "B protected lunch -600 GBP 20",
    "C protected lunch -100 GBP 20",
    "A earned lunch -1100 GBP 20",
  ]
  payslip = payslip_of(lines, late: ["A"])
  expect withheld_on(payslip) == "B 20, C -20" and payslip.total == 20
}

test "a line that's in the period, or after it, is withheld as usual against a late one" {
  (minute, withheld) = each((0, "B 15"), (10_000, ""))
  (canceled, flown) = ("B protected lunch {minute} GBP 20", "A earned lunch {minute - 1} GBP 15")
  expect withheld_on(payslip_of([canceled, flown], late: ["A"])) == withheld
}

test "a correction needs a rate, and a balance that can be held" {
  expect payslip_of(["B protected lunch -9 JPY 20", "A earned lunch -9 GBP 30"], late: [
    "A",
  ]) fails PayslipError.no_rate("JPY", "GBP")
  expect payslip_of(
    ["B protected lunch -9 USD {huge}", "A earned lunch -9 GBP 30"],
    [advance(0, "USD", huge)],
    late: ["A"],
  ) fails PayslipError.too_large("USD")
}

test "a line that counts at its report is still ordered and repeated by its moment" {
  (other, withheld) = each((-30, "B 10"), (-90, "A 10"), (659, "B 10"), (660, ""))
  payslip = payslip_of(["B earned lunch {other}>700 GBP 10", "A earned lunch -60>0 GBP 30"])
  expect withheld_on(payslip) == withheld
}

test "a line that counts at a report in the period is paid there, and isn't a correction" {
  (report, allowances) = each((-1, 15), (0, 35))
  canceled = "B protected lunch -60>{report} GBP 20"
  account = payslip_of([canceled, "A earned lunch -60 GBP 15"], late: ["A"]).currencies[0]
  expect account.allowances == Amount(allowances) and account.withheld == 15
}
