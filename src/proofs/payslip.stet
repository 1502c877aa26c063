// Why a payslip counts just what the earlier ones didn't.
part of payslip

proof fn has_columns_of(payslip: Payslip, entries: [Entry], advances: [Advance], currency: Text) {
  require payslip.counts(entries, advances)

  claim payslip.columns_in(currency) == columns_of(currency, entries, advances)

  if is_used(currency, entries, advances) {
    prove any account in payslip.currencies { account.currency == currency }
  } else {
    prove every account in payslip.currencies { account.currency != currency }
    prove entries.filter(entry => entry.due.allowance.currency == currency).is_empty()
    prove advances.filter(advance => advance.currency == currency).is_empty()
  }
}

proof fn payments_add_up(
  end: Minute,
  currency: Text,
  earlier: [Payment],
  last: Payment,
  advances: [Advance],
) {
  claim columns_before(end, currency, earlier + [last], advances)
    == columns_before(end, currency, earlier, advances)
      .plus(columns_before(end, currency, [last], []))
}

proof fn entries_add_up(currency: Text, earlier: [Entry], more: [Entry], advances: [Advance]) {
  claim columns_of(currency, earlier + more, advances)
    == columns_of(currency, earlier, advances).plus(columns_of(currency, more, []))
}

proof fn entry_catches_up(
  period: PayPeriod,
  payment: Payment,
  as_paid: Payment,
  late: Set<Name>,
  currency: Text,
) {
  require as_paid.due == payment.due, not late.has(payment.due.trip)

  claim columns_before(period.from.minute, currency, [as_paid], [])
      .plus(columns_of(currency, period.entry_for(payment, as_paid, late), []))
    == columns_before(period.to.minute, currency, [payment], [])
}

proof fn entries_catch_up(
  period: PayPeriod,
  dues: [Due],
  late: Set<Name>,
  advances: [Advance],
  currency: Text,
) {
  claim columns_before(
    period.from.minute,
    currency,
    payments_of(without_trips(dues, late)),
    advances,
  ).plus(columns_of(currency, period.entries_among(dues, late), period.advances_among(advances)))
    == columns_before(period.to.minute, currency, payments_of(dues), advances)

  last = dues.last() else return
  earlier = dues[..dues.size - 1]
  entries_catch_up(period, earlier, late, advances, currency)
  on_time = payments_of(without_trips(earlier, late))
  (payment, as_paid) = (payment_after(payments_of(earlier), last), payment_after(on_time, last))
  payments_add_up(period.to.minute, currency, payments_of(earlier), payment, advances)
  entries_add_up(
    currency,
    period.entries_among(earlier, late),
    period.entry_for(payment, as_paid, late),
    period.advances_among(advances),
  )
  if late.has(last.trip) {
    prove without_trips(dues, late) == without_trips(earlier, late)
  } else {
    prove without_trips(dues, late) == without_trips(earlier, late) + [last]
    prove payments_of(without_trips(dues, late)) == on_time + [as_paid]
    payments_add_up(period.from.minute, currency, on_time, as_paid, advances)
    entry_catches_up(period, payment, as_paid, late, currency)
  }
}

proof fn entries_have_all_unpaid(
  period: PayPeriod,
  dues: [Due],
  late: Set<Name>,
  listed: [Name],
  currency: Text,
) {
  require every trip: Name { late.has(trip) == listed.has(trip) }

  claim columns_of(currency, period.entries_among(dues, late), []).allowances
    == period.unpaid_in(currency, dues, listed)

  if dues.size > 0 {
    entries_have_all_unpaid(period, dues[..dues.size - 1], late, listed, currency)
  }
}
