// Works out what one crew member is paid for one period, in their home currency.
part proofs/payslip

import ./clock { Instant, Minute }
import ./ledger { Due }
import ./money { Amount, Currency, ExchangeRate }
import ./order { without_trips }
import ./policy { Name }
import ./withholding { Payment }

// It doesn't include `to`.
pub data PayPeriod { from: Instant, to: Instant }
  where from.minute < to.minute, "must end after it starts"

fn PayPeriod.holds(self, moment: Minute) -> Bool { @from.minute <= moment < @to.minute }

// No earlier period has paid a late trip's lines, however old they are.
fn PayPeriod.pays(self, due: Due, late: Set<Name>) -> Bool {
  if due.counts_at < @from.minute { late.has(due.trip) } else { due.counts_at < @to.minute }
}

// For each home currency, the rates at which others are converted to it.
pub type Exchange = Map<Currency, Map<Currency, ExchangeRate>>

pub type Debt = Amount where it >= 0, "can't be negative"

pub data Advance { at: Instant, currency: Currency, amount: Debt }

pub data Member {
  id: Name,
  currency: Currency,
  trips: List<Name>,
  advances: List<Advance> = [],
  owed: Debt = 0,         // This is what the last period carried, in the home currency.
  late: List<Name> = [],  // These trips were in none of the member's earlier payrolls.
}

// One trip's allowances in one currency, before anything is withheld.
pub data TripTotal { trip: Text, currency: Text, amount: Amount, is_late: Bool }

// What a payslip counts of one line. A correction to a line that's already been paid has no
// allowance, and only the change in what's withheld, which may be negative.
pub data Entry { due: Due, allowance: Amount, withheld: Amount }

// Only `converted` is in the home currency.
pub data Account {
  currency: Text,
  allowances: Amount,
  withheld: Amount,
  advances: Amount,
  balance: Amount,
  rate: ExchangeRate,
  converted: Amount,
}

pub data Payslip {
  member: Text,
  currency: Text,
  trips: List<TripTotal>,
  withheld: List<Entry>,
  currencies: List<Account>,
  total: Amount,
  owed: Amount,
  paid: Amount,
  carried: Amount,
}

pub type PayslipError = no_rate(from: Text, to: Text) | too_large(currency: Text)

pub PayslipError is Shown {
  fn text(self) -> Text {
    match self {
      :no_rate(from, to) => "there's no exchange rate from {from} to {to}"
      :too_large(currency) => "an amount in {currency} is too large to hold exactly"
    }
  }
}

// `on_time` has the payments as they are without the late trips.
spec fn PayPeriod.entries_among(
  self,
  payments: [Payment],
  on_time: [Payment],
  late: Set<Name>,
) -> [Entry] {
  last = payments.last() else return []
  earlier = payments[..payments.size - 1]
  as_paid = on_time.get(earlier.count(payment => not late.has(payment.due.trip))) else last
  @entries_among(earlier, on_time, late) + @entry_for(last, as_paid, late)
}

spec fn PayPeriod.entry_for(self, payment: Payment, as_paid: Payment, late: Set<Name>) -> [Entry] {
  due = payment.due
  if due.counts_at >= @to.minute {
    []
  } else if due.counts_at >= @from.minute or late.has(due.trip) {
    [Entry { due, allowance: due.amount, withheld: payment.withheld }]
  } else if payment.withheld != as_paid.withheld {
    [Entry { due, allowance: 0, withheld: payment.withheld - as_paid.withheld }]
  } else {
    []
  }
}

spec fn PayPeriod.advances_among(self, advances: [Advance]) -> [Advance] {
  advances.filter(advance => @from.minute <= advance.at.minute < @to.minute)
}

// A currency's allowances, withheld and advances, in exact units.
spec data Columns { allowances: Int, withheld: Int, advances: Int }

spec fn columns_of(currency: Str, entries: [Entry], advances: [Advance]) -> Columns {
  lines = entries.filter(entry => entry.due.allowance.currency == currency)
  drawn = advances.filter(advance => advance.currency == currency)
  Columns {
    allowances: lines.sum(entry => entry.allowance.units),
    withheld: lines.sum(entry => entry.withheld.units),
    advances: drawn.sum(advance => advance.amount.units),
  }
}

spec fn Account.columns(self) -> Columns {
  Columns { allowances: @allowances.units, withheld: @withheld.units, advances: @advances.units }
}

spec fn is_used(currency: Str, entries: [Entry], advances: [Advance]) -> Bool {
  (any entry in entries { entry.due.allowance.currency == currency })
    or (any advance in advances { advance.currency == currency })
}

// The balance is converted at the rate that was given for just these two currencies.
spec fn Account.is_converted(self, exchange: Exchange, home: Str) -> Bool {
  is_given = exchange.get(home) is some(rates) and rates.get(@currency) == @rate
  @balance.units == @allowances.units - @withheld.units - @advances.units
    and (if @currency == home { @rate == 1 } else { is_given })
    and money.is_conversion(@converted, @balance, @rate, home)
}

// The payslip counts each of these once, and nothing else.
spec fn Payslip.counts(self, entries: [Entry], advances: [Advance]) -> Bool {
  @withheld == entries.filter(entry => entry.withheld != 0)
    and (every account in @currencies {
      account.columns() == columns_of(account.currency, entries, advances)
    })
    and (every currency: Text {
      @currencies.count(account => account.currency == currency)
        == Int(is_used(currency, entries, advances))
    })
}

// `dues` has the lines of all the member's trips, in the period or not, as order.stet gives them.
pub fn Payslip.new(period: PayPeriod, exchange: Exchange, member: Member, dues: [Due]) -> Payslip
    fails PayslipError {
  claim if succeeds {
    result.member == member.id and result.currency == member.currency and result.owed == member.owed
  }

  claim if succeeds {
    result.counts(
      period.entries_among(
        withholding.withhold(dues),
        withholding.withhold(without_trips(dues, Set.of(member.late))),
        Set.of(member.late),
      ),
      period.advances_among(member.advances),
    )
  }

  claim if succeeds {
    every account in result.currencies { account.is_converted(exchange, member.currency) }
  }

  // No money appears or vanishes, and nobody is paid while they're in debt.
  claim if succeeds {
    result.total.units == result.currencies.sum(account => account.converted.units)
      and result.paid.units - result.carried.units == result.total.units - member.owed.units
      and min(result.paid, result.carried) == 0
  }

  late = Set.of(member.late)
  entries = period.entries(dues, late)
  advances = member.advances.filter(advance => period.holds(advance.at.minute))
  home = member.currency
  currencies = currencies_of(entries, advances)
    .map(currency => { account_in(currency, entries, advances, exchange, home) })

  total = add_up(currencies.map(account => account.converted), home)
  is_short = total < member.owed
  Payslip {
    member: member.id,
    currency: home,
    trips: trip_totals(member.trips, dues.filter(due => period.pays(due, late)), late),
    withheld: entries.filter(entry => entry.withheld != 0),
    currencies,
    total,
    owed: member.owed,
    paid: if is_short { 0 } else { total - member.owed },
    carried: if is_short { member.owed.checked_sub(total) else fail :too_large(home) } else { 0 },
  }
}

// A late trip can change what's withheld from a line whose period has been paid. That period is
// never reopened, so the change counts in this one, or the member would be paid twice for a meal.
fn PayPeriod.entries(self, dues: [Due], late: Set<Name>) -> List<Entry> {
  claim withholding.withhold(dues) returns _
  claim withholding.withhold(without_trips(dues, late)) returns _
  claim result == @entries_among(
    withholding.withhold(dues),
    withholding.withhold(without_trips(dues, late)),
    late,
  )

  payments = withholding.withhold(dues)

  // This is what the earlier payrolls found. It has the other trips' lines, in the same order.
  on_time: [Payment] = if late.is_empty() {
    payments
  } else {
    withholding.withhold(dues.filter(due => not late.has(due.trip)))
  }

  prove dues.filter(due => not late.has(due.trip)) == without_trips(dues, late)
  prove if late.is_empty() { without_trips(dues, late) == dues }
  var entries = List<Entry>(), next = 0
  for index, payment in payments {
    invariant entries == @entries_among(payments[..index], on_time, late)
    invariant next == payments[..index].count(done => not late.has(done.due.trip))

    due = payment.due
    if @pays(due, late) {
      entries.push(Entry { due, allowance: due.amount, withheld: payment.withheld })
    } else if due.counts_at < @from.minute {
      change = payment.withheld - on_time[next].withheld
      if change != 0 { entries.push(Entry { due, allowance: 0, withheld: change }) }
    }

    if not late.has(due.trip) { next += 1 }
  }

  entries
}

fn currencies_of(entries: [Entry], advances: [Advance]) -> List<Text> {
  claim every currency: Text {
    result.count(each => each == currency) == Int(is_used(currency, entries, advances))
  }

  var currencies = Set<Text>()
  for entry in entries { currencies.add(entry.due.allowance.currency) }
  for advance in advances { currencies.add(advance.currency) }
  prove every currency: Text {
    currencies.has(currency) == is_used(currency, entries, advances)
  }

  prove every currency: Text {
    currencies.keys().count(each => each == currency) == Int(currencies.has(currency))
  }

  currencies.keys().sorted()
}

fn account_in(
  currency: Str,
  all_entries: [Entry],
  all_advances: [Advance],
  exchange: Exchange,
  home: Str,
) -> Account fails PayslipError {
  claim if succeeds {
    result.currency == currency
      and result.columns() == columns_of(currency, all_entries, all_advances)
      and result.is_converted(exchange, home)
  }

  entries = all_entries.filter(entry => entry.due.allowance.currency == currency)
  drawn = all_advances.filter(advance => advance.currency == currency)
  allowances = add_up(entries.map(entry => entry.allowance), currency)
  withheld = add_up(entries.map(entry => entry.withheld), currency)
  advances = add_up(drawn.map(advance => advance.amount), currency)
  balance = add_up(entries.map(entry => entry.allowance - entry.withheld) + [-advances], currency)
  rate = rate_of(exchange, currency, home) else fail :no_rate(currency, home)
  converted = money.convert(balance, rate, home) else fail :too_large(home)
  Account { currency, allowances, withheld, advances, balance, rate, converted }
}

fn rate_of(exchange: Exchange, from: Str, to: Str) -> ExchangeRate? {
  if from == to { return 1 }
  (try exchange.get(to)).get(from)
}

fn trip_totals(trips: [Name], dues: [Due], late: Set<Name>) -> List<TripTotal> {
  by_trip = dues.group_by(due => due.trip)
  var totals = List<TripTotal>()
  for trip in trips {
    own = by_trip.get(trip) else continue
    by_currency = own.group_by(due => due.allowance.currency)
    for currency in by_currency.keys().sorted() {
      amount = add_up(by_currency[currency].map(due => due.amount), currency)
      totals.push(TripTotal { trip, currency, amount, is_late: late.has(trip) })
    }
  }

  totals
}

fn add_up(amounts: [Amount], currency: Str) -> Amount {
  money.sum(amounts) else fail PayslipError.too_large(currency)
}

spec fn Payslip.columns_in(self, currency: Str) -> Columns {
  account = @currencies.first_where(each => each.currency == currency)
    else return Columns { allowances: 0, withheld: 0, advances: 0 }
  account.columns()
}

spec fn Columns.plus(self, other: Columns) -> Columns {
  Columns {
    allowances: @allowances + other.allowances,
    withheld: @withheld + other.withheld,
    advances: @advances + other.advances,
  }
}

// Everything from before `end`, as one payslip would count it if every trip were on time.
spec fn columns_before(
  end: Minute,
  currency: Str,
  payments: [Payment],
  advances: [Advance],
) -> Columns {
  lines =
    payments.filter(each => each.due.allowance.currency == currency and each.due.counts_at < end)
  drawn = advances.filter(each => each.currency == currency and each.at.minute < end)
  Columns {
    allowances: lines.sum(payment => payment.due.amount.units),
    withheld: lines.sum(payment => payment.withheld.units),
    advances: drawn.sum(advance => advance.amount.units),
  }
}

// Added to what the earlier payrolls counted without the late trips, a payslip brings the member's
// sums to just what they'd be had every trip been on time. The next payslip starts from those sums,
// so no line is left out and no meal is paid twice, whenever each trip's paperwork comes.
pub proof fn payslip_catches_up(
  period: PayPeriod,
  exchange: Exchange,
  member: Member,
  dues: [Due],
  currency: Text,
) {
  claim if Payslip(period, exchange, member, dues) returns payslip
      and withholding.withhold(dues) returns payments
      and withholding.withhold(without_trips(dues, Set.of(member.late))) returns on_time {
    columns_before(period.from.minute, currency, on_time, member.advances)
        .plus(payslip.columns_in(currency))
      == columns_before(period.to.minute, currency, payments, member.advances)
  }

  if Payslip(period, exchange, member, dues) returns payslip
      and withholding.withhold(dues) returns payments
      and Set.of(member.late) returns late
      and withholding.withhold(without_trips(dues, late)) returns on_time {
    entries = period.entries_among(payments, on_time, late)
    has_columns_of(payslip, entries, period.advances_among(member.advances), currency)
    prove without_trips(payments.map(each => each.due), late) == on_time.map(each => each.due)
    entries_catch_up(period, payments, on_time, late, member.advances, currency)
  }
}

spec fn PayPeriod.unpaid_in(self, currency: Str, dues: [Due], late: [Name]) -> Int {
  dues.sum(due => {
    is_unpaid = due.counts_at < @to.minute and (due.counts_at >= @from.minute or late.has(due.trip))
    if is_unpaid and due.allowance.currency == currency { due.amount.units } else { 0 }
  })
}

// No line of a late trip is left out for being older than the period, and no other trip's old line
// is paid again.
pub proof fn no_late_line_is_left_out(
  period: PayPeriod,
  exchange: Exchange,
  member: Member,
  dues: [Due],
  currency: Text,
) {
  claim if Payslip(period, exchange, member, dues) returns payslip {
    payslip.columns_in(currency).allowances == period.unpaid_in(currency, dues, member.late)
  }

  if Payslip(period, exchange, member, dues) returns payslip
      and withholding.withhold(dues) returns payments
      and Set.of(member.late) returns late
      and withholding.withhold(without_trips(dues, late)) returns on_time {
    entries = period.entries_among(payments, on_time, late)
    has_columns_of(payslip, entries, period.advances_among(member.advances), currency)
    entries_have_all_unpaid(period, payments, on_time, late, member.late, currency)
    unpaid_ignores_order(period, payments.map(payment => payment.due), dues, member.late, currency)
  }
}

spec fn PayPeriod.is_cut_into(self, early: PayPeriod, later: PayPeriod) -> Bool {
  early.from == @from and early.to == later.from and later.to == @to
}

// Wherever a period is cut in two, the payslips of its parts add up to its own, even if their rates
// differ. Either part can be cut again, so this holds for any number of cuts. A trip is only late
// in the first part, since that's an earlier payroll to the second.
pub proof fn cutting_changes_nothing(
  early: PayPeriod,
  later: PayPeriod,
  both: PayPeriod,
  rates: [Exchange; 3],
  member: Member,
  dues: [Due],
  currency: Text,
) {
  require both.is_cut_into(early, later)

  claim if Payslip(early, rates[0], member, dues) returns first
      and Payslip(later, rates[1], Member { ..member, late: [] }, dues) returns second
      and Payslip(both, rates[2], member, dues) returns whole {
    first.columns_in(currency).plus(second.columns_in(currency)) == whole.columns_in(currency)
  }

  caught_up = Member { ..member, late: [] }
  if Payslip(early, rates[0], member, dues) returns _
      and Payslip(later, rates[1], caught_up, dues) returns _
      and Payslip(both, rates[2], member, dues) returns _ {
    prove without_trips(dues, Set.of(caught_up.late)) == dues
    prove withholding.withhold(dues) returns _
    prove withholding.withhold(without_trips(dues, Set.of(member.late))) returns _
    payslip_catches_up(early, rates[0], member, dues, currency)
    payslip_catches_up(later, rates[1], caught_up, dues, currency)
    payslip_catches_up(both, rates[2], member, dues, currency)
  }
}
