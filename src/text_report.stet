// Lays a statement or a payslip out for people to read.
import printf
import unicode
import ./dating
import ./earning { Verdict }
import ./itinerary { Span }
import ./money
import ./payslip { Account, Entry, Payslip, TripTotal }
import ./policy { Policy }
import ./settlement { Line }
import ./statement { Statement }
import ./totals { CurrencySection, Totals }

pub fn render(policy: Policy, statement: Statement) -> Text {
  var text = "Trip {printf.replace_control_chars(statement.trip)}\n"
  text += block("Spans", statement.actual_spans.map(span => span_row(policy, span)), [])
  for section in statement.currencies {
    lines =
      section.cities.flat_map(city => city.lines.map(line => line_row(policy, statement, line)))
    text += block("Paid in {section.currency}", lines, [:left, :left, :left, :left, :right, :right])
  }

  text += block("Not earned", statement.unearned.map(verdict => unearned_row(policy, verdict)), [])
  if statement.currencies.is_empty() { return text + "\nNothing is due.\n" }

  var rows: List<List<Text>> = [["", "", "as planned", "moved", "added", "protected", "total"]]
  rows += statement.currencies.flat_map(total_rows)
  text + block("Totals", rows, [:left, :left, :right, :right, :right, :right, :right])
}

// An indented table under a title, or nothing if there are no rows.
fn block(title: Str, rows: [List<Text>], alignments: [unicode.Align]) -> Text {
  if rows.is_empty() { return "" }
  var text = "\n{title}\n"
  for line in unicode.format_table(rows, alignments).lines() { text += "  {line}\n" }
  text
}

fn span_row(policy: Policy, span: Span) -> List<Text> {
  (start, end) = span.local_times(policy)
  [span.city, span.kind.name, "{start} to {end}"]
}

fn line_row(policy: Policy, statement: Statement, line: Line) -> List<Text> {
  sitting_cells(policy, line.verdict) + [
    statement.span_of(line).kind.name,
    "{line.verdict.minutes} min",
    money.format(line.amount, line.allowance().currency),
    "{line.basis}",
  ]
}

fn unearned_row(policy: Policy, verdict: Verdict) -> List<Text> {
  reason = match verdict.outcome {
    :provided(:aboard) => "provided aboard"
    :provided(:hotel) => "provided by the hotel"
    :too_short =>
      "{verdict.minutes} of the {verdict.credited.allowance.window.min_minutes} min needed"
    :earned => panic("an earned sitting is always paid")
  }

  sitting_cells(policy, verdict) + [reason]
}

fn sitting_cells(policy: Policy, verdict: Verdict) -> List<Text> {
  cover = verdict.credited
  [cover.allowance.city, "{dating.date_of(cover, policy)}", cover.allowance.kind]
}

fn total_rows(section: CurrencySection) -> List<List<Text>> {
  cities = section.cities.map(city => total_row(section.currency, city.city, city.totals))
  cities + [total_row(section.currency, "total", section.totals)]
}

fn total_row(currency: Str, label: Str, totals: Totals) -> List<Text> {
  labels: List<Text> = [currency, label]
  amounts = [totals.as_planned, totals.moved, totals.added, totals.protected, totals.total]
  labels + amounts.map(amount => money.format(amount, currency))
}

pub fn render_payslip(payslip: Payslip) -> Text {
  trips = payslip.trips.map(trip_row)
  withheld = payslip.withheld.map(withheld_row)
  "Payslip {printf.replace_control_chars(payslip.member)}\n"
    + block("Trips", trips, [:left, :left, :right])
    + block("Withheld", withheld, [:left, :left, :left, :left, :left, :right])
    + currencies_block(payslip.currencies, payslip.currency)
    + pay_block(payslip)
}

fn trip_row(total: TripTotal) -> List<Text> {
  var row: List<Text> = [total.trip, total.currency, money.format(total.amount, total.currency)]
  if total.is_late { row.push("late") }
  row
}

fn withheld_row(entry: Entry) -> List<Text> {
  due = entry.due
  currency = due.allowance.currency
  amount = money.format(entry.withheld, currency)
  [due.trip, due.allowance.city, "{due.date}", due.allowance.kind, currency, amount]
}

fn currencies_block(accounts: [Account], home: Str) -> Text {
  if accounts.is_empty() { return "" }
  var rows: List<List<Text>> = [
    ["", "allowances", "withheld", "advances", "balance", "rate", "in {home}"],
  ]
  rows += accounts.map(account => account_row(account, home))
  block("Currencies", rows, [:left, :right, :right, :right, :right, :right, :right])
}

fn account_row(account: Account, home: Str) -> List<Text> {
  currency = account.currency
  [
    currency,
    money.format(account.allowances, currency),
    money.format(account.withheld, currency),
    money.format(account.advances, currency),
    money.format(account.balance, currency),
    money.format_rate(account.rate),
    money.format(account.converted, home),
  ]
}

fn pay_block(payslip: Payslip) -> Text {
  home = payslip.currency
  rows: List<List<Text>> = [
    ["total", money.format(payslip.total, home)],
    ["owed", money.format(payslip.owed, home)],
    ["paid", money.format(payslip.paid, home)],
    ["carried", money.format(payslip.carried, home)],
  ]

  block("Pay in {home}", rows, [:left, :right])
}
