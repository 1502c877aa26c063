// Works out what one crew member is paid for one period, in their home currency.
part proofs/payslip

import ./clock { Instant, Minute }
import ./ledger { Due }
import ./money { Amount, Currency, ExchangeRate }
import ./order { without_trips }
import ./policy { Name }
import ./withholding { Book, Payment, payment_after, payments_of }

// It doesn't include `to`.
pub data PayPeriod { from: Instant, to: Instant }
  where from.minute < to.minute, "must end after it starts"

type Timing = earlier | within | later

fn PayPeriod.timing_of(self, minute: Minute) -> Timing {
  if minute < @from.minute { :earlier } else if minute < @to.minute { :within } else { :later }
}

// For each home currency, the rates at which others are converted to it.
pub type Exchange = Map<Currency, Map<Currency, ExchangeRate>>

pub type Debt = Amount where it >= 0, "can't be negative"

pub data Advance { at: Instant, currency: Currency, amount: Debt }

pub data Member {
  id: Name,
  currency: Currency,
  trips: List<Name>,
  advances: List<Advance> = [],
  owed: Debt = 0,         // This is what the last period carried, in the home currency.
  late: List<Name> = [],  // These trips were in none of the member's earlier payrolls.
}

// One trip's allowances in one currency, before anything is withheld.
pub data TripTotal { trip: Text, currency: Text, amount: Amount, is_late: Bool }

pub type EntryKind =
  | line        // This payslip pays the line, less what's withheld.
  | correction  // An earlier one paid it, and a late trip has changed what's withheld.

// What a payslip counts of one line. A correction's `withheld` is the change, and may be negative.
pub data Entry { kind: EntryKind, due: Due, withheld: Amount }

fn Entry.allowance(self) -> Amount {
  if @kind is :line { @due.amount } else { 0 }
}

// Only `converted` is in the home currency.
pub data Account {
  currency: Text,
  allowances: Amount,
  withheld: Amount,
  advances: Amount,
  balance: Amount,
  rate: ExchangeRate,
  converted: Amount,
}

pub data Payslip {
  member: Text,
  currency: Text,
  trips: List<TripTotal>,
  withheld: List<Entry>,
  currencies: List<Account>,
  total: Amount,
  owed: Amount,
  paid: Amount,
  carried: Amount,
}

pub type PayslipError = no_rate(from: Text, to: Text) | too_large(currency: Text)

pub PayslipError is Shown {
  fn text(self) -> Text {
    match self {
      :no_rate(from, to) => "there's no exchange rate from {from} to {to}"
      :too_large(currency) => "an amount in {currency} is too large to hold exactly"
    }
  }
}

spec fn PayPeriod.entries_among(self, dues: [Due], late: Set<Name>) -> [Entry] {
  last = dues.last() else return []
  earlier = dues[..dues.size - 1]
  payment = payment_after(payments_of(earlier), last)
  as_paid = payment_after(payments_of(without_trips(earlier, late)), last)
  @entries_among(earlier, late) + @entry_for(payment, as_paid, late)
}

// `as_paid` is the line's payment as it is without the late trips.
spec fn PayPeriod.entry_for(self, payment: Payment, as_paid: Payment, late: Set<Name>) -> [Entry] {
  due = payment.due
  if due.counts_at >= @to.minute {
    []
  } else if due.counts_at >= @from.minute or late.has(due.trip) {
    [Entry { kind: :line, due, withheld: payment.withheld }]
  } else if payment.withheld != as_paid.withheld {
    [Entry { kind: :correction, due, withheld: payment.withheld - as_paid.withheld }]
  } else {
    []
  }
}

spec fn PayPeriod.advances_among(self, advances: [Advance]) -> [Advance] {
  advances.filter(advance => @from.minute <= advance.at.minute < @to.minute)
}

// A currency's allowances, withheld and advances, in exact units.
spec data Columns { allowances: Int, withheld: Int, advances: Int }

spec fn columns_of(currency: Str, entries: [Entry], advances: [Advance]) -> Columns {
  lines = entries.filter(entry => entry.due.allowance.currency == currency)
  drawn = advances.filter(advance => advance.currency == currency)
  Columns {
    allowances: lines.sum(entry => if entry.kind is :line { entry.due.amount.units } else { 0 }),
    withheld: lines.sum(entry => entry.withheld.units),
    advances: drawn.sum(advance => advance.amount.units),
  }
}

spec fn Account.columns(self) -> Columns {
  Columns { allowances: @allowances.units, withheld: @withheld.units, advances: @advances.units }
}

spec fn is_used(currency: Str, entries: [Entry], advances: [Advance]) -> Bool {
  (any entry in entries { entry.due.allowance.currency == currency })
    or (any advance in advances { advance.currency == currency })
}

// The balance is converted at the rate that was given for just these two currencies.
spec fn Account.is_converted(self, exchange: Exchange, home: Str) -> Bool {
  is_given = exchange.get(home) is some(rates) and rates.get(@currency) == @rate
  @balance.units == @allowances.units - @withheld.units - @advances.units
    and (if @currency == home { @rate == 1 } else { is_given })
    and money.is_conversion(@converted, @balance, @rate, home)
}

// The payslip counts each of these once, and nothing else.
spec fn Payslip.counts(self, entries: [Entry], advances: [Advance]) -> Bool {
  @withheld == entries.filter(entry => entry.withheld != 0)
    and (every account in @currencies {
      account.columns() == columns_of(account.currency, entries, advances)
    })
    and (every currency: Text {
      @currencies.count(account => account.currency == currency)
        == Int(is_used(currency, entries, advances))
    })
}

// `dues` has the lines of all the member's trips, in the period or not, as order.stet gives them.
pub fn Payslip.new(period: PayPeriod, exchange: Exchange, member: Member, dues: [Due]) -> Payslip
    fails PayslipError {
  claim if succeeds {
    result.member == member.id and result.currency == member.currency and result.owed == member.owed
  }

  claim if succeeds {
    result.counts(
      period.entries_among(dues, Set.of(member.late)),
      period.advances_among(member.advances),
    )
  }

  claim if succeeds {
    every account in result.currencies { account.is_converted(exchange, member.currency) }
  }

  // No money appears or vanishes, and nobody is paid while they're in debt.
  claim if succeeds {
    result.total.units == result.currencies.sum(account => account.converted.units)
      and result.paid.units - result.carried.units == result.total.units - member.owed.units
      and min(result.paid, result.carried) == 0
  }

  late = Set.of(member.late)
  entries = period.entries(dues, late)
  advances = member.advances.filter(advance => period.timing_of(advance.at.minute) is :within)
  home = member.currency
  currencies = currencies_of(entries, advances)
    .map(currency => { account_in(currency, entries, advances, exchange, home) })

  total = add_up(currencies.map(account => account.converted), home)
  is_short = total < member.owed
  Payslip {
    member: member.id,
    currency: home,
    trips: trip_totals(member.trips, entries, late),
    withheld: entries.filter(entry => entry.withheld != 0),
    currencies,
    total,
    owed: member.owed,
    paid: if is_short { 0 } else { total - member.owed },
    carried: if is_short { member.owed.checked_sub(total) else fail :too_large(home) } else { 0 },
  }
}

// A late trip can change what's withheld from a line whose period has been paid. That period is
// never reopened, so the change counts in this one, or the member would be paid twice for a meal.
fn PayPeriod.entries(self, dues: [Due], late: Set<Name>) -> List<Entry> {
  claim result == @entries_among(dues, late)

  // The second book sees only the trips that the earlier payrolls had, so it pays what they did.
  var all_trips = Book(), on_time_trips = Book(), entries = List<Entry>()
  for index, due in dues {
    invariant entries == @entries_among(dues[..index], late)
    invariant all_trips.dues == dues[..index]
    invariant late.is_empty() or on_time_trips.dues == without_trips(dues[..index], late)

    is_late = late.has(due.trip)
    withheld = all_trips.pay(due)

    // With no late trip the books would agree, so the second is skipped.
    change = if is_late or late.is_empty() { 0 } else { withheld - on_time_trips.pay(due) }
    prove if late.is_empty() { without_trips(dues[..index], late) == dues[..index] }
    match @timing_of(due.counts_at) {
      :within => entries.push(Entry { kind: :line, due, withheld })
      // No earlier period has paid a late trip's lines, however old they are.
      :earlier if is_late => entries.push(Entry { kind: :line, due, withheld })
      :earlier if change != 0 => entries.push(Entry { kind: :correction, due, withheld: change })
      :earlier | :later => {}
    }
  }

  entries
}

fn currencies_of(entries: [Entry], advances: [Advance]) -> List<Text> {
  claim every currency: Text {
    result.count(each => each == currency) == Int(is_used(currency, entries, advances))
  }

  var currencies = Set<Text>()
  for entry in entries { currencies.add(entry.due.allowance.currency) }
  for advance in advances { currencies.add(advance.currency) }
  prove every currency: Text {
    currencies.has(currency) == is_used(currency, entries, advances)
  }

  prove every currency: Text {
    currencies.keys().count(each => each == currency) == Int(currencies.has(currency))
  }

  currencies.keys().sorted()
}

fn account_in(
  currency: Str,
  all_entries: [Entry],
  all_advances: [Advance],
  exchange: Exchange,
  home: Str,
) -> Account fails PayslipError {
  claim if succeeds {
    result.currency == currency
      and result.columns() == columns_of(currency, all_entries, all_advances)
      and result.is_converted(exchange, home)
  }

  entries = all_entries.filter(entry => entry.due.allowance.currency == currency)
  drawn = all_advances.filter(advance => advance.currency == currency)
  allowances = add_up(entries.map(entry => entry.allowance()), currency)
  withheld = add_up(entries.map(entry => entry.withheld), currency)
  advances = add_up(drawn.map(advance => advance.amount), currency)
  balance = add_up(entries.map(entry => entry.allowance() - entry.withheld) + [-advances], currency)
  rate = rate_of(exchange, currency, home) else fail :no_rate(currency, home)
  converted = money.convert(balance, rate, home) else fail :too_large(home)
  Account { currency, allowances, withheld, advances, balance, rate, converted }
}

fn rate_of(exchange: Exchange, from: Str, to: Str) -> ExchangeRate? {
  if from == to { return 1 }
  (try exchange.get(to)).get(from)
}

fn trip_totals(trips: [Name], entries: [Entry], late: Set<Name>) -> List<TripTotal> {
  var by_trip = Map<Text, Map<Text, List<Amount>>>()
  for entry in entries {
    if entry.kind is :correction { continue }
    edit by_currency = by_trip.get_or_insert(entry.due.trip, Map())
    by_currency.get_or_insert(entry.due.allowance.currency, []).push(entry.due.amount)
  }

  var totals = List<TripTotal>()
  for trip in trips {
    by_currency = by_trip.get(trip) else continue
    for currency in by_currency.keys().sorted() {
      amount = add_up(by_currency[currency], currency)
      totals.push(TripTotal { trip, currency, amount, is_late: late.has(trip) })
    }
  }

  totals
}

fn add_up(amounts: [Amount], currency: Str) -> Amount {
  money.sum(amounts) else fail PayslipError.too_large(currency)
}

spec fn Payslip.columns_in(self, currency: Str) -> Columns {
  account = @currencies.first_where(each => each.currency == currency)
    else return Columns { allowances: 0, withheld: 0, advances: 0 }
  account.columns()
}

spec fn Columns.plus(self, other: Columns) -> Columns {
  Columns {
    allowances: @allowances + other.allowances,
    withheld: @withheld + other.withheld,
    advances: @advances + other.advances,
  }
}

// Everything from before `end`, as one payslip would count it if every trip were on time.
spec fn columns_before(
  end: Minute,
  currency: Str,
  payments: [Payment],
  advances: [Advance],
) -> Columns {
  lines =
    payments.filter(each => each.due.allowance.currency == currency and each.due.counts_at < end)
  drawn = advances.filter(each => each.currency == currency and each.at.minute < end)
  Columns {
    allowances: lines.sum(payment => payment.due.amount.units),
    withheld: lines.sum(payment => payment.withheld.units),
    advances: drawn.sum(advance => advance.amount.units),
  }
}

// Added to what the earlier payrolls counted without the late trips, a payslip brings the member's
// sums to just what they'd be had every trip been on time. The next payslip starts from those sums,
// so no line is left out and no meal is paid twice, whenever each trip's paperwork comes.
pub proof fn payslip_catches_up(
  period: PayPeriod,
  exchange: Exchange,
  member: Member,
  dues: [Due],
  currency: Text,
) {
  spec late = Set.of(member.late)
  claim if Payslip(period, exchange, member, dues) returns payslip {
    columns_before(
      period.from.minute,
      currency,
      payments_of(without_trips(dues, late)),
      member.advances,
    ).plus(payslip.columns_in(currency))
      == columns_before(period.to.minute, currency, payments_of(dues), member.advances)
  }

  if Payslip(period, exchange, member, dues) returns payslip {
    has_columns_of(
      payslip,
      period.entries_among(dues, late),
      period.advances_among(member.advances),
      currency,
    )
    entries_catch_up(period, dues, late, member.advances, currency)
  }
}

spec fn PayPeriod.unpaid_in(self, currency: Str, dues: [Due], late: [Name]) -> Int {
  dues.sum(due => {
    is_unpaid = due.counts_at < @to.minute and (due.counts_at >= @from.minute or late.has(due.trip))
    if is_unpaid and due.allowance.currency == currency { due.amount.units } else { 0 }
  })
}

// No line of a late trip is left out for being older than the period, and no other trip's old line
// is paid again.
pub proof fn no_late_line_is_left_out(
  period: PayPeriod,
  exchange: Exchange,
  member: Member,
  dues: [Due],
  currency: Text,
) {
  claim if Payslip(period, exchange, member, dues) returns payslip {
    payslip.columns_in(currency).allowances == period.unpaid_in(currency, dues, member.late)
  }

  if Payslip(period, exchange, member, dues) returns payslip {
    late = Set.of(member.late)
    has_columns_of(
      payslip,
      period.entries_among(dues, late),
      period.advances_among(member.advances),
      currency,
    )
    entries_have_all_unpaid(period, dues, late, member.late, currency)
  }
}

spec fn PayPeriod.is_cut_into(self, early: PayPeriod, later: PayPeriod) -> Bool {
  early.from == @from and early.to == later.from and later.to == @to
}

// Wherever a period is cut in two, the payslips of its parts add up to its own, even if their rates
// differ. Either part can be cut again, so this holds for any number of cuts. A trip is only late
// in the first part, since that's an earlier payroll to the second.
pub proof fn cutting_changes_nothing(
  early: PayPeriod,
  later: PayPeriod,
  both: PayPeriod,
  rates: [Exchange; 3],
  member: Member,
  dues: [Due],
  currency: Text,
) {
  require both.is_cut_into(early, later)

  claim if Payslip(early, rates[0], member, dues) returns first
      and Payslip(later, rates[1], Member { ..member, late: [] }, dues) returns second
      and Payslip(both, rates[2], member, dues) returns whole {
    first.columns_in(currency).plus(second.columns_in(currency)) == whole.columns_in(currency)
  }

  caught_up = Member { ..member, late: [] }
  if Payslip(early, rates[0], member, dues) returns _
      and Payslip(later, rates[1], caught_up, dues) returns _
      and Payslip(both, rates[2], member, dues) returns _ {
    prove without_trips(dues, Set.of(caught_up.late)) == dues
    payslip_catches_up(early, rates[0], member, dues, currency)
    payslip_catches_up(later, rates[1], caught_up, dues, currency)
    payslip_catches_up(both, rates[2], member, dues, currency)
  }
}
