// Writes a statement as JSON, for payroll. Amounts are strings, so that no reader rounds them.
import json { Json }
import time
import ./earning { Verdict }
import ./itinerary { Span }
import ./money
import ./policy { Policy }
import ./settlement { Line }
import ./statement { Statement }
import ./totals { CurrencySection, Totals }

data StatementView {
  trip: Text,
  planned_spans: List<SpanView>,
  actual_spans: List<SpanView>,
  currencies: List<CurrencyView>,
  unearned: List<UnearnedView>,
}

StatementView is Json

data SpanView { kind: Text, city: Text, start: Text, end: Text }
data CurrencyView { currency: Text, cities: List<CityView>, totals: TotalsView }
data CityView { city: Text, lines: List<LineView>, totals: TotalsView }
data TotalsView { as_planned: Text, moved: Text, added: Text, protected: Text, total: Text }

data LineView {
  date: time.Date,
  kind: Text,
  span: Text,
  minutes: Int,
  amount: Text,
  basis: Text,
  moved_from: Text?,
}

data UnearnedView { city: Text, date: time.Date, kind: Text, minutes: Int, reason: Text }

// Returns one line of JSON, without a line ending.
pub fn render(policy: Policy, statement: Statement) -> Text {
  json.encode(StatementView {
    trip: statement.trip,
    planned_spans: statement.planned_spans.map(span => span_view(policy, span)),
    actual_spans: statement.actual_spans.map(span => span_view(policy, span)),
    currencies: statement.currencies.map(section => currency_view(policy, statement, section)),
    unearned: statement.unearned.map(verdict => unearned_view(policy, verdict)),
  })
}

fn span_view(policy: Policy, span: Span) -> SpanView {
  (start, end) = span.local_times(policy)
  SpanView { kind: span.kind.name, city: span.city, start: "{start}", end: "{end}" }
}

fn currency_view(policy: Policy, statement: Statement, section: CurrencySection) -> CurrencyView {
  currency = section.currency
  cities = section.cities.map(city => CityView {
    city: city.city,
    lines: city.lines.map(line => line_view(policy, statement, line)),
    totals: totals_view(city.totals, currency),
  })

  CurrencyView { currency, cities, totals: totals_view(section.totals, currency) }
}

fn totals_view(totals: Totals, currency: Str) -> TotalsView {
  TotalsView {
    as_planned: money.format(totals.as_planned, currency),
    moved: money.format(totals.moved, currency),
    added: money.format(totals.added, currency),
    protected: money.format(totals.protected, currency),
    total: money.format(totals.total, currency),
  }
}

fn line_view(policy: Policy, statement: Statement, line: Line) -> LineView {
  LineView {
    date: line.verdict.credited.date(policy),
    kind: line.allowance().kind,
    span: statement.span_of(line).kind.name,
    minutes: line.verdict.minutes,
    amount: money.format(line.amount, line.allowance().currency),
    basis: match line.basis {
      :as_planned => "as_planned"
      :moved(_) => "moved"
      :added => "added"
      :protected => "protected"
      :protected_rate => "protected_rate"
    },
    moved_from: if line.basis is :moved(city) { city } else { none },
  }
}

fn unearned_view(policy: Policy, verdict: Verdict) -> UnearnedView {
  cover = verdict.credited
  UnearnedView {
    city: cover.allowance.city,
    date: cover.date(policy),
    kind: cover.allowance.kind,
    minutes: verdict.minutes,
    reason: match verdict.outcome {
      :provided(:aboard) => "provided_aboard"
      :provided(:hotel) => "provided_by_hotel"
      :too_short => "too_short"
      :earned => panic("an earned sitting is always paid")
    },
  }
}
