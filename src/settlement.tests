import ./dating
import ./fixtures { assessed, pacific, policy_from, policy_json }
import ./policy { Policy }

fn settled(planned: [Str], actual: [Str], policy: Policy = pacific()) -> Settlement {
  settle(assessed(policy, "SYD", planned), assessed(policy, "SYD", actual))
}

fn Settlement.paid(self, kind: Str) -> List<Text> {
  in_order = @lines.sorted_by(line => line.verdict.credited.opens)
  in_order.filter(line => line.allowance().kind == kind).map(line => {
    amount = money.format(line.amount, line.allowance().currency)
    "{dating.date_of(line.verdict.credited, pacific())} {line.allowance().city} {amount} {line.basis}"
  })
}

const outbound = "SYD 2027-03-02T13:00+11:00 AKL 2027-03-02T18:00+13:00"
const late_outbound = "SYD 2027-03-02T14:30+11:00 AKL 2027-03-02T19:30+13:00"
const inbound = "AKL 2027-03-03T15:00+13:00 SYD 2027-03-03T16:30+11:00"
const late_inbound = "AKL 2027-03-03T21:00+13:00 SYD 2027-03-03T22:30+11:00"

test "a trip that runs to plan is paid as planned" {
  settlement = settled([outbound, inbound], [outbound, inbound])
  expect settlement.lines.size == 5 and settlement.lines.all(line => line.basis is :as_planned)
}

test "a late return adds a meal" {
  expect settled([outbound, inbound], [outbound, late_inbound]).paid("dinner")
    == ["2027-03-02 AKL 62.00 as planned", "2027-03-03 AKL 62.00 added"]
}

test "a meal that a late start cuts short is protected" {
  expect settled([outbound, inbound], [late_outbound, inbound]).paid("lunch")
    == ["2027-03-02 SYD 35.10 protected", "2027-03-03 AKL 36.00 as planned"]
}

test "a planned meal that is then provided isn't protected, whether or not its window is covered" {
  fed = "{each(outbound, late_outbound)} lunch@2027-03-02T15:00+11:00"
  settlement = settled([outbound, inbound], [fed, inbound])
  expect settlement.paid("lunch") == ["2027-03-03 AKL 36.00 as planned"]
  expect settlement.unearned.count(verdict => verdict.outcome == :provided(:aboard)) == 1
}

test "a meal that was to be provided, and wasn't, is added" {
  expect settled(["{outbound} breakfast", inbound], [outbound, inbound]).paid("breakfast")
    == ["2027-03-03 AKL 30.00 added"]
}

test "a canceled trip is all protected, and an unplanned one is all added" {
  expect settled([outbound, inbound], []).lines.map(line => line.basis)
    == List.filled(5, Basis.protected)
  expect settled([], [outbound, inbound]).lines.map(line => line.basis)
    == List.filled(5, Basis.added)
}

fn night_in(city: Str) -> List<Text> {
  [
    "SYD 2027-03-02T11:00Z {city} 2027-03-03T01:00Z",
    "{city} 2027-03-03T20:00Z SYD 2027-03-04T01:00Z",
  ]
}

fn diverted(planned_city: Str, actual_city: Str) -> Settlement {
  (planned, actual) = (night_in(planned_city), night_in(actual_city))
  settled([planned[0], planned[1]], [actual[0], actual[1]])
}

test "a moved meal is paid once, and keeps a higher planned rate in the same currency" {
  expect diverted("LAX", "HNL").paid("dinner") == ["2027-03-02 HNL 55.00 moved from LAX"]
  expect diverted("HNL", "LAX").paid("dinner")
    == ["2027-03-02 LAX 46.25 moved from HNL", "2027-03-02 HNL 8.75 protected rate"]
}

test "a meal that moves across the date line isn't both added and protected" {
  expect diverted("AKL", "HNL").paid("dinner") == ["2027-03-02 HNL 55.00 moved from AKL"]
}

// The plan earns Los Angeles's dinner, which opens at 02:00Z. The crew turns back at Auckland, and
// is served dinner at 11:00Z, which is close to Sydney's window and not to the planned one.
test "only a layover meal is protected if it's served elsewhere, however little is covered" {
  (leaves, expected) = each(("03:00", ""), ("20:00", "2027-03-02 LAX 46.25 protected"))
  departs = each("10:00", "10:01", "10:59")  // That covers 60 minutes, 59 or 1.
  settlement = settled(
    [
      "SYD 2027-03-02T11:00Z LAX 2027-03-03T01:00Z",
      "LAX 2027-03-03T{leaves}Z SYD 2027-03-04T01:00Z",
    ],
    [
      "SYD 2027-03-03T{departs}Z AKL 2027-03-03T14:00Z dinner@2027-03-03T11:00Z",
      "AKL 2027-03-03T15:00Z SYD 2027-03-03T18:00Z",
    ],
  )
  expect settlement.paid("dinner").join(", ") == expected
  dinners = settlement.unearned.filter(verdict => verdict.credited.allowance.kind == "dinner")
  expect dinners.map(verdict => verdict.outcome) == [:provided(:aboard)]
}

// The plan's dinners open at 07:00Z and 02:00Z, and the hotel's opens between them, at 17:00Z.
// Leaving Los Angeles at 06:00Z makes the second a layover meal.
test "one served meal cancels only the closer of the planned ones that it can stand for" {
  (leaves, kept) = each(("02:00", "SYD 59.75"), ("06:00", "LAX 46.25"))
  settlement = settled(
    [
      "SYD 2027-03-02T07:00Z LAX 2027-03-02T21:00Z",
      "LAX 2027-03-03T{leaves}Z SYD 2027-03-03T20:00Z",
    ],
    [
      "SYD 2027-03-02T11:00Z PPG 2027-03-02T16:00Z dinner",
      "PPG 2027-03-02T23:00Z SYD 2027-03-03T04:00Z",
    ],
    policy_from(policy_json.replace("-11:00", "+01:00")),
  )
  expect settlement.paid("dinner") == ["2027-03-02 {kept} protected"]
}

// The plan's dinners open at 07:00Z in Sydney, where it's served aboard, and at 20:00Z. The actual
// dinner has that same window in Sydney, and Tokyo's at 08:30Z.
test "a meal that the plan provided doesn't use up another planned meal's protection" {
  (served, expected) = each(
    ("dinner@2027-03-02T08:00Z", "2027-03-02 PPG 30.00 protected"),
    ("", "2027-03-02 SYD 59.75 added, 2027-03-02 PPG 30.00 protected"),
  )
  settlement = settled(
    [
      "SYD 2027-03-02T01:00Z PPG 2027-03-02T18:00Z dinner@2027-03-02T08:00Z",
      "PPG 2027-03-02T19:00Z SYD 2027-03-03T06:00Z",
    ],
    [
      "SYD 2027-03-02T01:00Z TYO 2027-03-02T11:00Z {served}",
      "TYO 2027-03-02T13:00Z SYD 2027-03-02T23:00Z",
    ],
    policy_from(policy_json.replace("-11:00", "-02:00")),
  )
  expect settlement.paid("dinner").join(", ") == expected
}

test "a meal that moves to a city that pays nothing keeps its planned rate, in any currency" {
  evening = "SYD 2027-03-02T18:00+11:00 AKL 2027-03-02T23:00+13:00"
  policy = policy_from(policy_json.replace("59.75", "0"))
  expect settled([outbound, inbound], [evening, inbound], policy).paid("dinner")
    == ["2027-03-02 AKL 62.00 protected rate", "2027-03-02 SYD 0.00 moved from AKL"]
}

// The planned dinner has Los Angeles's window, whose middle is at 03:30Z, and Honolulu's, at
// 05:30Z. The crew has it in Pago Pago, at 06:30Z.
test "a layover meal's rate is protected unless a serving is near that layover's own window" {
  (served, protected) = each(("23:30", "2027-03-02 HNL 25.00 protected rate, "), ("23:31", ""))
  first = "SYD 2027-03-02T11:00Z LAX 2027-03-02T21:00Z"
  settlement = settled(
    [
      first,
      "LAX 2027-03-02T22:00Z HNL 2027-03-03T03:00Z",
      "HNL 2027-03-03T14:00Z SYD 2027-03-04T00:00Z",
    ],
    [
      first,
      "LAX 2027-03-02T22:00Z PPG 2027-03-03T04:00Z dinner@2027-03-02T{served}Z",
      "PPG 2027-03-03T14:00Z SYD 2027-03-04T00:00Z",
    ],
  )
  expect settlement.paid("dinner").join(", ") == "{protected}2027-03-02 PPG 30.00 moved from HNL"
}
