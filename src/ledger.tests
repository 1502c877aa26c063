import ./fixtures { diversion, instant, pacific }
import ./itinerary { Trip }

test "a moved meal has its own city's moment, and its protected rate has the plan's" {
  dues = Ledger(pacific(), Statement(pacific(), diversion())).dues
  (city, opened, is_protected, amount) = each(
    ("LAX", "2027-03-02T18:00-08:00", false, "46.25"),
    ("HNL", "2027-03-02T18:00-10:00", true, "8.75"),
  )
  [due] = dues.filter(due => due.moment == instant(opened).minute) else panic("there should be one")
  expect due.trip == "PAC-12" and due.allowance.city == city and "{due.date}" == "2027-03-02"
  expect due.is_protected == is_protected and due.amount == fixtures.amount(amount)
}

test "a crew is away from its first actual report, and not at all for a canceled trip" {
  flown = Ledger(pacific(), Statement(pacific(), diversion()))
  canceled = Ledger(pacific(), Statement(pacific(), Trip { ..diversion(), actual: [] }))
  expect flown.absence?.start == instant("2027-03-02T20:30+11:00").minute
  expect canceled.absence is none and canceled.dues.all(due => due.is_protected)
}
