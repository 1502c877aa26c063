// Why a payslip counts just what the earlier ones didn't.
part of payslip

proof fn has_columns_of(payslip: Payslip, entries: [Entry], advances: [Advance], currency: Text) {
  require payslip.counts(entries, advances)

  claim payslip.columns_in(currency) == columns_of(currency, entries, advances)

  if is_used(currency, entries, advances) {
    prove any account in payslip.currencies { account.currency == currency }
  } else {
    prove every account in payslip.currencies { account.currency != currency }
    prove entries.filter(entry => entry.due.allowance.currency == currency).is_empty()
    prove advances.filter(advance => advance.currency == currency).is_empty()
  }
}

proof fn payments_add_up(
  end: Minute,
  currency: Text,
  earlier: [Payment],
  last: Payment,
  advances: [Advance],
) {
  claim columns_before(end, currency, earlier + [last], advances)
    == columns_before(end, currency, earlier, advances)
      .plus(columns_before(end, currency, [last], []))
}

proof fn entries_add_up(currency: Text, earlier: [Entry], more: [Entry], advances: [Advance]) {
  claim columns_of(currency, earlier + more, advances)
    == columns_of(currency, earlier, advances).plus(columns_of(currency, more, []))
}

proof fn entry_catches_up(
  period: PayPeriod,
  payment: Payment,
  as_paid: Payment,
  late: Set<Name>,
  currency: Text,
) {
  require as_paid.due == payment.due, not late.has(payment.due.trip)

  claim columns_before(period.from.minute, currency, [as_paid], [])
      .plus(columns_of(currency, period.entry_for(payment, as_paid, late), []))
    == columns_before(period.to.minute, currency, [payment], [])
}

proof fn entries_catch_up(
  period: PayPeriod,
  payments: [Payment],
  on_time: [Payment],
  late: Set<Name>,
  advances: [Advance],
  currency: Text,
) {
  spec others = without_trips(payments.map(payment => payment.due), late)

  require others.is_prefix_of(on_time.map(payment => payment.due))

  spec entries = period.entries_among(payments, on_time, late)
  claim columns_before(period.from.minute, currency, on_time[..others.size], advances)
      .plus(columns_of(currency, entries, period.advances_among(advances)))
    == columns_before(period.to.minute, currency, payments, advances)

  if payments.last() is some(last) {
    earlier = payments[..payments.size - 1]
    next = without_trips(earlier.map(payment => payment.due), late).size
    prove next == earlier.count(payment => not late.has(payment.due.trip))
    entries_catch_up(period, earlier, on_time, late, advances, currency)
    if late.has(last.due.trip) {
      prove others.size == next
    } else {
      prove others.size == next + 1 and on_time[next].due == last.due
      prove on_time[..next + 1] == on_time[..next] + [on_time[next]]
      payments_add_up(period.from.minute, currency, on_time[..next], on_time[next], advances)
      prove payments == earlier + [last]
      payments_add_up(period.to.minute, currency, earlier, last, advances)
      entries_add_up(
        currency,
        period.entries_among(earlier, on_time, late),
        period.entry_for(last, on_time[next], late),
        period.advances_among(advances),
      )
      entry_catches_up(period, last, on_time[next], late, currency)
      prove entries
        == period.entries_among(earlier, on_time, late)
          + period.entry_for(last, on_time[next], late)
    }
  }
}

proof fn entries_have_all_unpaid(
  period: PayPeriod,
  payments: [Payment],
  on_time: [Payment],
  late: Set<Name>,
  listed: [Name],
  currency: Text,
) {
  require every trip: Name { late.has(trip) == listed.has(trip) }

  claim columns_of(currency, period.entries_among(payments, on_time, late), []).allowances
    == period.unpaid_in(currency, payments.map(payment => payment.due), listed)
}

proof fn unpaid_ignores_order(period: PayPeriod, a: [Due], b: [Due], late: [Name], currency: Text) {
  require is_permutation(a, b)

  claim period.unpaid_in(currency, a, late) == period.unpaid_in(currency, b, late)
}
