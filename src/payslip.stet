// Works out what one crew member is paid for one period, in their home currency.
import ./clock { Instant, Minute }
import ./ledger { Due }
import ./money { Amount, Currency, ExchangeRate }
import ./policy { Name }
import ./withholding { Payment }

// It doesn't include `to`.
pub data PayPeriod { from: Instant, to: Instant }
  where from.minute < to.minute, "must end after it starts"

fn PayPeriod.holds(self, moment: Minute) -> Bool { @from.minute <= moment < @to.minute }

// For each home currency, the rates at which others are converted to it.
pub type Exchange = Map<Currency, Map<Currency, ExchangeRate>>

pub type Debt = Amount where it >= 0, "can't be negative"

pub data Advance { at: Instant, currency: Currency, amount: Debt }

pub data Member {
  id: Name,
  currency: Currency,
  trips: List<Name>,
  advances: List<Advance> = [],
  owed: Debt = 0,  // This is what the last period carried, in the home currency.
}

// One trip's allowances in one currency, before anything is withheld.
pub data TripTotal { trip: Text, currency: Text, amount: Amount }

// Only `converted` is in the home currency.
pub data Account {
  currency: Text,
  allowances: Amount,
  withheld: Amount,
  advances: Amount,
  balance: Amount,
  rate: ExchangeRate,
  converted: Amount,
}

pub data Payslip {
  member: Text,
  currency: Text,
  trips: List<TripTotal>,
  withheld: List<Payment>,
  currencies: List<Account>,
  total: Amount,
  owed: Amount,
  paid: Amount,
  carried: Amount,
}

pub type PayslipError = no_rate(from: Text, to: Text) | too_large(currency: Text)

pub PayslipError is Shown {
  fn text(self) -> Text {
    match self {
      :no_rate(from, to) => "there's no exchange rate from {from} to {to}"
      :too_large(currency) => "an amount in {currency} is too large to hold exactly"
    }
  }
}

// `dues` has the lines of all the member's trips, in the period or not, in their order of trips.
pub fn Payslip.new(period: PayPeriod, exchange: Exchange, member: Member, dues: [Due]) -> Payslip
    fails PayslipError {
  payments = withholding.withhold(dues).filter(payment => period.holds(payment.due.moment))
  advances = member.advances.filter(advance => period.holds(advance.at.minute))
  home = member.currency
  currencies = currencies_of(payments, advances)
    .map(currency => { account_in(currency, payments, advances, exchange, home) })

  total = add_up(currencies.map(account => account.converted), home)
  is_short = total < member.owed
  Payslip {
    member: member.id,
    currency: home,
    trips: trip_totals(dues.filter(due => period.holds(due.moment))),
    withheld: payments.filter(payment => payment.withheld > 0),
    currencies,
    total,
    owed: member.owed,
    paid: if is_short { 0 } else { total - member.owed },
    carried: if is_short { member.owed.checked_sub(total) else fail :too_large(home) } else { 0 },
  }
}

fn currencies_of(payments: [Payment], advances: [Advance]) -> List<Text> {
  var currencies = Set<Text>()
  for payment in payments { currencies.add(payment.due.allowance.currency) }
  for advance in advances { currencies.add(advance.currency) }
  currencies.keys().sorted()
}

fn account_in(
  currency: Str,
  all_payments: [Payment],
  all_advances: [Advance],
  exchange: Exchange,
  home: Str,
) -> Account fails PayslipError {
  payments = all_payments.filter(payment => payment.due.allowance.currency == currency)
  drawn = all_advances.filter(advance => advance.currency == currency)
  allowances = add_up(payments.map(payment => payment.due.amount), currency)
  withheld = add_up(payments.map(payment => payment.withheld), currency)
  advances = add_up(drawn.map(advance => advance.amount), currency)
  balance = allowances - withheld - advances
  rate = rate_of(exchange, currency, home) else fail :no_rate(currency, home)
  converted = money.convert(balance, rate, home) else fail :too_large(home)
  Account { currency, allowances, withheld, advances, balance, rate, converted }
}

fn rate_of(exchange: Exchange, from: Str, to: Str) -> ExchangeRate? {
  if from == to { return 1 }
  (try exchange.get(to)).get(from)
}

fn trip_totals(dues: [Due]) -> List<TripTotal> {
  var totals = List<TripTotal>()
  for trip, own in dues.group_by(due => due.trip) {
    by_currency = own.group_by(due => due.allowance.currency)
    for currency in by_currency.keys().sorted() {
      amount = add_up(by_currency[currency].map(due => due.amount), currency)
      totals.push(TripTotal { trip, currency, amount })
    }
  }

  totals
}

fn add_up(amounts: [Amount], currency: Str) -> Amount {
  money.sum(amounts) else fail PayslipError.too_large(currency)
}
