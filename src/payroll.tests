import ./fixtures { flights, pacific, policy_from, policy_json }

fn flown(id: Str, lines: [Str]) -> Trip {
  Trip { id, base: "SYD", planned: flights(lines), actual: flights(lines) }
}

// LONG runs from 00:00 on the 2nd to 02:30 on the 4th, and is at home while MID is flown. NEXT
// reports just as it ends, and EARLY a minute sooner. OFF is canceled.
fn trips() -> List<Trip> {
  long = flown("LONG", [
    "SYD 2027-03-02T01:00Z SYD 2027-03-02T02:00Z",
    "SYD 2027-03-04T01:00Z SYD 2027-03-04T02:00Z",
  ])
  [
    long,
    flown("MID", ["SYD 2027-03-03T01:00Z SYD 2027-03-03T02:00Z"]),
    flown("NEXT", ["SYD 2027-03-04T03:30Z SYD 2027-03-04T05:00Z"]),
    flown("EARLY", ["SYD 2027-03-04T03:29Z SYD 2027-03-04T05:00Z"]),
    Trip { ..long, id: "OFF", actual: [] },
  ]
}

fn payroll_of(crew: [Member], exchange: Str = `{}`, month: Str = "03") -> Payroll {
  period = PayPeriod {
    from: fixtures.instant("2027-{month}-01T00:00Z"),
    to: fixtures.instant("2027-{month}-28T00:00Z"),
  }

  Payroll { period, exchange: json.decode_strict<Exchange>(exchange), crew }
}

fn flying(ids: [policy.Name]) -> Member { Member { id: "C1", currency: "AUD", trips: ids } }

// Gives what each member is paid, or the reason for a refusal.
fn outcome(payroll: Payroll, more_trips: [Trip] = []) -> Text {
  payslips = payroll.payslips(pacific(), trips() + more_trips) catch PayrollError(e) {
    return "{e}"
  }

  payslips.map(each => "{each.member} {money.format(each.paid, each.currency)}").join(", ")
}

test "members who share a trip are each paid for it, in the payroll's order" {
  expect outcome(payroll_of([Member { ..flying(["LONG"]), id: "C2" }, flying(["OFF", "LONG"])]))
    == "C2 70.20, C1 70.20"
  expect outcome(payroll_of([])) == ""
}

test "a trip is checked even if nobody lists it" {
  expect outcome(payroll_of([]), [trips()[1]]) == "trip MID is listed twice"
  expect outcome(payroll_of([]), [Trip { ..trips()[1], id: "X", base: "AKL" }])
    == "trip X: planned flight 1: it must leave from AKL, where the crew is"
  expect outcome(payroll_of([]), [Trip { id: "X", base: "XXX", planned: [], actual: [] }])
    == "trip X: its base, XXX, isn't a city in the policy"
}

test "a repeated member, and an unknown or repeated trip, are named" {
  expect outcome(payroll_of([flying([]), flying(["MID"])])) == "member C1 is listed twice"
  expect outcome(payroll_of([flying(["MID", "X"])])) == "member C1: there's no trip X"
  expect outcome(payroll_of([flying(["OFF", "MID", "OFF"])]))
    == "member C1: trip OFF is listed twice"
}

test "a currency's rate to itself is refused, even if it's 1 and nobody is paid in it" {
  expect outcome(payroll_of([], `{"GBP": {"USD": 2, "GBP": 1}}`))
    == "the exchange rate from GBP to itself is 1, and can't be given"
}

test "an advance has to be payable in its own currency, and a debt in the home currency" {
  long_ago = Instant { minute: 0 }
  advances = [
    payslip.Advance { at: long_ago, currency: "KWD", amount: 0.125 },
    payslip.Advance { at: long_ago, currency: "JPY", amount: 0.5 },
  ]
  expect outcome(payroll_of([Member { ..flying([]), advances }]))
    == "member C1: advance 2 has more decimals than its currency"
  expect outcome(payroll_of([Member { ..flying([]), owed: 0.125 }]))
    == "member C1: what's owed has more decimals than the home currency"
}

test "a member's trips may meet but not share a minute, even at home or outside the period" {
  month = each("03", "05")
  other = each("EARLY", "MID")
  expect outcome(payroll_of([flying([other, "OFF", "LONG"])], month: month))
    == "member C1: trips LONG and {other} overlap"
  expect outcome(payroll_of([flying(["NEXT", "LONG"])])) == "C1 70.20"
}

test "a missing rate names the member and both currencies" {
  expect outcome(payroll_of([Member { ..flying(["MID"]), currency: "GBP" }]))
    == "member C1: there's no exchange rate from AUD to GBP"
}

test "a trip is late only for the member who says so" {
  crew = [Member { ..flying(["LONG"]), id: "C2", late: ["LONG"] }, flying(["LONG"])]
  expect outcome(payroll_of(crew, month: "05")) == "C2 70.20, C1 0.00"
}

test "a late trip has to be one of the member's own, and be named once" {
  id = each("LONG", "X")
  expect outcome(payroll_of([Member { ..flying(["MID"]), late: ["MID", id] }]))
    == "member C1: late trip {id} isn't among their trips"
  expect outcome(payroll_of([Member { ..flying(["MID", "OFF"]), late: ["MID", "OFF", "MID"] }]))
    == "member C1: late trip MID is listed twice"
}

test "a late trip can't overlap one that was paid on time" {
  expect outcome(payroll_of([Member { ..flying(["LONG", "MID"]), late: ["MID"] }], month: "05"))
    == "member C1: trips LONG and MID overlap"
}

fn paid_for(policy: Policy, own: [Trip]) -> money.Amount {
  member = Member { id: "C1", currency: "USD", trips: own.map(trip => trip.id) }
  payroll_of([member]).payslips(policy, own)[0].paid
}

// The stay in Honolulu begins before the plan and ends after it, and has the higher rates.
test "a plan adds nothing to a longer stay that replaces it, however far apart their clocks are" {
  offset = clock.Offset { minutes: each(-23..=23) * 60 + each(-1, 0, 1, 30) }
  moved = policy_from(policy_json.replace("-08:00", "-11:00").replace("-11:00", "{offset}"))
  plan = flights([
    "LAX 2027-03-04T01:00Z PPG 2027-03-04T09:00Z",
    "PPG 2027-03-07T01:00Z LAX 2027-03-07T09:00Z",
  ])
  stay = flights([
    "LAX 2027-03-02T01:00Z HNL 2027-03-02T02:00Z",
    "HNL 2027-03-10T01:00Z LAX 2027-03-10T02:00Z",
  ])
  canceled = Trip { id: "OFF", base: "LAX", planned: plan, actual: [] }
  replacement = Trip { id: "NEW", base: "LAX", planned: [], actual: stay }

  expected = paid_for(moved, [replacement])
  expect paid_for(moved, [canceled, replacement]) == expected
  expect paid_for(moved, [Trip { ..canceled, actual: stay }]) == expected
}
