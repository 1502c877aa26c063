// Writes a statement or a payslip as JSON. Amounts are strings, so that no reader rounds them.
import json { Json }
import time
import ./dating
import ./earning { Verdict }
import ./itinerary { Span }
import ./money
import ./payslip { Account, Entry, Payslip, TripTotal }
import ./policy { Policy }
import ./settlement { Line }
import ./statement { Statement }
import ./totals { CurrencySection, Totals }

data StatementView {
  trip: Text,
  planned_spans: List<SpanView>,
  actual_spans: List<SpanView>,
  currencies: List<CurrencyView>,
  unearned: List<UnearnedView>,
}

StatementView is Json

data SpanView { kind: Text, city: Text, start: Text, end: Text }
data CurrencyView { currency: Text, cities: List<CityView>, totals: TotalsView }
data CityView { city: Text, lines: List<LineView>, totals: TotalsView }
data TotalsView { as_planned: Text, moved: Text, added: Text, protected: Text, total: Text }

data LineView {
  date: time.Date,
  kind: Text,
  span: Text,
  minutes: Int,
  amount: Text,
  basis: Text,
  moved_from: Text?,
}

data UnearnedView { city: Text, date: time.Date, kind: Text, minutes: Int, reason: Text }

// Returns one line of JSON, without a line ending.
pub fn render(policy: Policy, statement: Statement) -> Text {
  json.encode(StatementView {
    trip: statement.trip,
    planned_spans: statement.planned_spans.map(span => span_view(policy, span)),
    actual_spans: statement.actual_spans.map(span => span_view(policy, span)),
    currencies: statement.currencies.map(section => currency_view(policy, statement, section)),
    unearned: statement.unearned.map(verdict => unearned_view(policy, verdict)),
  })
}

fn span_view(policy: Policy, span: Span) -> SpanView {
  (start, end) = span.local_times(policy)
  SpanView { kind: span.kind.name, city: span.city, start: "{start}", end: "{end}" }
}

fn currency_view(policy: Policy, statement: Statement, section: CurrencySection) -> CurrencyView {
  currency = section.currency
  cities = section.cities.map(city => CityView {
    city: city.city,
    lines: city.lines.map(line => line_view(policy, statement, line)),
    totals: totals_view(city.totals, currency),
  })

  CurrencyView { currency, cities, totals: totals_view(section.totals, currency) }
}

fn totals_view(totals: Totals, currency: Str) -> TotalsView {
  TotalsView {
    as_planned: money.format(totals.as_planned, currency),
    moved: money.format(totals.moved, currency),
    added: money.format(totals.added, currency),
    protected: money.format(totals.protected, currency),
    total: money.format(totals.total, currency),
  }
}

fn line_view(policy: Policy, statement: Statement, line: Line) -> LineView {
  LineView {
    date: dating.date_of(line.verdict.credited, policy),
    kind: line.allowance().kind,
    span: statement.span_of(line).kind.name,
    minutes: line.verdict.minutes,
    amount: money.format(line.amount, line.allowance().currency),
    basis: match line.basis {
      :as_planned => "as_planned"
      :moved(_) => "moved"
      :added => "added"
      :protected => "protected"
      :protected_rate => "protected_rate"
    },
    moved_from: if line.basis is :moved(city) { city } else { none },
  }
}

fn unearned_view(policy: Policy, verdict: Verdict) -> UnearnedView {
  cover = verdict.credited
  UnearnedView {
    city: cover.allowance.city,
    date: dating.date_of(cover, policy),
    kind: cover.allowance.kind,
    minutes: verdict.minutes,
    reason: match verdict.outcome {
      :provided(:aboard) => "provided_aboard"
      :provided(:hotel) => "provided_by_hotel"
      :too_short => "too_short"
      :earned => panic("an earned sitting is always paid")
    },
  }
}

data PayslipView {
  member: Text,
  currency: Text,
  trips: List<TripView>,
  withheld: List<WithheldView>,
  currencies: List<AccountView>,
  total: Text,
  owed: Text,
  paid: Text,
  carried: Text,
}

PayslipView is Json

data TripView { trip: Text, currency: Text, amount: Text, late: Bool? }

data WithheldView {
  trip: Text,
  city: Text,
  date: time.Date,
  kind: Text,
  currency: Text,
  amount: Text,
}

data AccountView {
  currency: Text,
  allowances: Text,
  withheld: Text,
  advances: Text,
  balance: Text,
  rate: Text,
  converted: Text,
}

// Returns one line of JSON, without a line ending.
pub fn render_payslip(payslip: Payslip) -> Text {
  home = payslip.currency
  json.encode(PayslipView {
    member: payslip.member,
    currency: home,
    trips: payslip.trips.map(trip_view),
    withheld: payslip.withheld.map(withheld_view),
    currencies: payslip.currencies.map(account => account_view(account, home)),
    total: money.format(payslip.total, home),
    owed: money.format(payslip.owed, home),
    paid: money.format(payslip.paid, home),
    carried: money.format(payslip.carried, home),
  })
}

fn trip_view(total: TripTotal) -> TripView {
  currency = total.currency
  late: Bool? = if total.is_late { true } else { none }
  TripView { trip: total.trip, currency, amount: money.format(total.amount, currency), late }
}

fn withheld_view(entry: Entry) -> WithheldView {
  allowance = entry.due.allowance
  WithheldView {
    trip: entry.due.trip,
    city: allowance.city,
    date: entry.due.date,
    kind: allowance.kind,
    currency: allowance.currency,
    amount: money.format(entry.withheld, allowance.currency),
  }
}

fn account_view(account: Account, home: Str) -> AccountView {
  currency = account.currency
  AccountView {
    currency,
    allowances: money.format(account.allowances, currency),
    withheld: money.format(account.withheld, currency),
    advances: money.format(account.advances, currency),
    balance: money.format(account.balance, currency),
    rate: money.format_rate(account.rate),
    converted: money.format(account.converted, home),
  }
}
