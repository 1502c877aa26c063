// Why one day's lines are enough to decide a withholding, and why that pays no meal twice.
part of withholding

proof fn day_has_all_repeated(due: Due, earlier: [Payment], filed: [Payment]) {
  require filed == earlier.filter(other => other.is_filed_under(due.moment.floor_div(day)))

  claim repeated_by(due, filed) == repeated_by(due, earlier)
}

proof fn is_paid_once(payment: Payment, earlier: [Payment]) {
  require payment.allows_for(repeated_by(payment.due, earlier))

  claim every other in earlier {
    order.goes_before(payment.due, other.due) or not pay_twice(other, payment)
  }
}
