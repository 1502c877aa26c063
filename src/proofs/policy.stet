// Why the date line changes no meal's name.
part of policy

pub proof fn same_meals(a: Policy, b: Policy) {
  require a.is_same_but_for_dates(b)

  claim every name: Name { a.has_meal(name) == b.has_meal(name) }
}
