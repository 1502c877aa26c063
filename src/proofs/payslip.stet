// Why the payslips of a period's parts add up to its own.
part of payslip

spec fn PayPeriod.columns(
  self,
  currency: Str,
  payments: [Payment],
  advances: [Advance],
) -> Columns {
  columns_of(currency, @entries_among(payments, payments, []), @advances_among(advances))
}

proof fn has_columns_of(payslip: Payslip, entries: [Entry], advances: [Advance], currency: Text) {
  require payslip.counts(entries, advances)

  claim payslip.columns_in(currency) == columns_of(currency, entries, advances)

  if is_used(currency, entries, advances) {
    prove any account in payslip.currencies { account.currency == currency }
  } else {
    prove every account in payslip.currencies { account.currency != currency }
    prove entries.filter(entry => entry.due.allowance.currency == currency).is_empty()
    prove advances.filter(advance => advance.currency == currency).is_empty()
  }
}

proof fn columns_add_up(
  early: PayPeriod,
  late: PayPeriod,
  both: PayPeriod,
  payments: [Payment],
  advances: [Advance],
  currency: Text,
) {
  require both.is_cut_into(early, late)

  claim early.columns(currency, payments, advances).plus(late.columns(currency, payments, advances))
    == both.columns(currency, payments, advances)
}
