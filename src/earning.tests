import ./dating
import ./fixtures { assessed, pacific, policy_from, policy_json }

// Describes the verdicts on one kind of allowance. The base is where the first flight leaves from.
fn verdicts_on(kind: Str, lines: [Str], policy: Policy = pacific()) -> List<Text> {
  assessment = assessed(policy, lines[0][..3], lines)
  assessment.verdicts.filter(verdict => verdict.credited.allowance.kind == kind).map(verdict => {
    span = assessment.spans[verdict.credited.span]
    "{dating.date_of(verdict.credited, policy)} {span.kind} {span.city} {verdict.minutes} {verdict.outcome}"
  })
}

const to_auckland = "SYD 2027-03-02T15:00+11:00 AKL 2027-03-02T20:00+13:00"

test "a meal needs its minimum, to the minute" {
  back = "AKL 2027-03-02T20:00+13:00 SYD 2027-03-02T21:30+11:00"
  expect verdicts_on("lunch", ["SYD 2027-03-02T14:00+11:00 AKL 2027-03-02T19:00+13:00", back])
    == ["2027-03-02 duty SYD 60 earned"]
  expect verdicts_on("lunch", ["SYD 2027-03-02T14:01+11:00 AKL 2027-03-02T19:00+13:00", back])
    == ["2027-03-02 duty SYD 59 too_short"]
}

test "minutes on both sides of the date line add up to one meal, and a tie goes to the later city" {
  // Report is at 13:00, and the flights leave each city with 30 minutes of the window.
  policy = policy_from(policy_json.replace(`"report_minutes": 60`, `"report_minutes": 0`))
  hop: List<Str> = [
    "PPG 2027-03-01T13:00-11:00 APW 2027-03-02T13:30+13:00",
    "APW 2027-03-02T15:00+13:00 PPG 2027-03-01T15:30-11:00",
  ]
  expect verdicts_on("lunch", hop, policy) == ["2027-03-02 duty APW 60 earned"]
  expect verdicts_on(each("breakfast", "dinner", "overnight"), hop, policy).is_empty()
}

fn dinner_cover(name: Str, span: Size, minutes: Size) -> Cover {
  policy = pacific()
  city = policy.city(name) else panic("no such city")
  allowance = city.allowances.first_where(each => each.kind == "dinner") else panic("no dinner")
  Cover { span, allowance, opens: 0, start: 0, minutes }
}

// Judges a sitting whose covers are each in their own span of this kind.
fn judge_on(kind: itinerary.SpanKind, sitting: Sitting) -> Verdict {
  spans = sitting.covers.map(cover => {
    Span { kind, city: cover.allowance.city, start: cover.start, end: cover.start + cover.minutes }
  })

  judge(sitting, spans, Servings([]))
}

test "of two layovers that are enough, the one with more minutes pays, or the later in a tie" {
  (minutes, city) = each((89, "SYD"), (90, "AKL"), (91, "AKL"))
  sitting = Sitting { covers: [dinner_cover("SYD", 0, 90), dinner_cover("AKL", 1, minutes)] }
  expect judge_on(:layover, sitting).credited.allowance.city == city
}

test "a layover that's enough by itself pays, though two in another city have more minutes" {
  sitting = Sitting {
    covers: [dinner_cover("SYD", 0, 59), dinner_cover("AKL", 1, 60), dinner_cover("SYD", 2, 59)],
  }

  verdict = judge_on(:layover, sitting)
  expect verdict.credited.allowance.city == "AKL" and verdict.minutes == 178
}

test "a city whose minimum is met pays, though another has more minutes" {
  sitting = Sitting { covers: [dinner_cover("TYO", 0, 10), dinner_cover("SYD", 1, 40)] }
  verdict = judge_on(:duty, sitting)
  expect verdict.outcome == :earned and verdict.credited.allowance.city == "TYO"
}

test "a tie between cities goes to the one that the crew was in last" {
  sitting = Sitting {
    covers: [dinner_cover("SYD", 0, 20), dinner_cover("AKL", 1, 30), dinner_cover("SYD", 2, 10)],
  }

  expect judge_on(:duty, sitting).credited == sitting.covers[0]
}

test "an overnight needs enough of the night on a layover" {
  back = "AKL 2027-03-03T03:00+13:00 SYD 2027-03-03T04:30+11:00"
  expect verdicts_on("overnight", [to_auckland, back]) == ["2027-03-02 layover AKL 240 earned"]
  expect verdicts_on("overnight", [to_auckland, back.replace("03:00", "02:59")])
    == ["2027-03-02 layover AKL 239 too_short"]
}

test "a hotel provides its meal on each day that the crew is there for it" {
  (departs, last) = each(
    ("07:00", "duty AKL 180 earned"),
    ("07:01", "duty AKL 180 earned"),
    ("07:59", "duty AKL 180 earned"),
    ("08:00", "layover AKL 180 provided(hotel)"),
  )
  back = "AKL 2027-03-04T{departs}+13:00 SYD 2027-03-04T10:00+11:00"
  expect verdicts_on("breakfast", ["{to_auckland} breakfast", back])
    == ["2027-03-03 layover AKL 180 provided(hotel)", "2027-03-04 {last}"]
}

// Breakfast opens at 17:00Z, and half an hour later the clock goes forward or back by an hour.
test "a hotel's minutes add up across a change of the clock" {
  (offset, departs, verdict) = each(
    ("+14:00", "18:59", "duty AKL 120 earned"),
    ("+14:00", "19:00", "layover AKL 120 provided(hotel)"),
    ("+12:00", "19:29", "duty AKL 210 earned"),
    ("+12:00", "19:30", "layover AKL 210 provided(hotel)"),
  )
  policy =
    policy_from(policy_json.replace("04-03T14:00Z", "03-02T17:30Z").replace("+12:00", offset))
  back = "AKL 2027-03-02T{departs}Z SYD 2027-03-02T23:00Z"
  expect verdicts_on("breakfast", ["{to_auckland} breakfast", back], policy)
    == ["2027-03-03 {verdict}"]
}

test "a meal aboard cancels its own sitting, and not the other on that date" {
  expect verdicts_on("dinner", [
    "SYD 2027-03-02T11:00+11:00 LAX 2027-03-02T06:00-08:00 dinner@2027-03-02T17:00+11:00",
    "LAX 2027-03-02T22:30-08:00 SYD 2027-03-04T08:30+11:00",
  ]) == ["2027-03-02 duty SYD 180 provided(aboard)", "2027-03-02 layover LAX 180 earned"]
}

test "a meal aboard counts until six hours from the middle of its window" {
  (served, outcome) = each(
    ("02T13:30", "earned"),
    ("02T13:31", "provided(aboard)"),
    ("03T01:29", "provided(aboard)"),
    ("03T01:30", "earned"),
  )
  expect verdicts_on("dinner", [
    "SYD 2027-03-02T12:00+11:00 LAX 2027-03-02T07:00-08:00 dinner@2027-03-{served}+11:00",
    "LAX 2027-03-02T22:30-08:00 SYD 2027-03-04T08:30+11:00",
  ])[0] == "2027-03-02 duty SYD 180 {outcome}"
}

// Dinner opens at 08:30Z in Tokyo, 16:00Z in Helsinki and 02:00Z in Los Angeles.
test "two days' dinners stay two, though other cities' windows come between them" {
  (served, first) = each(("", "earned"), ("dinner@2027-03-02T09:00Z", "provided(aboard)"))
  policy = policy_from(policy_json.replace("PPG", "HEL").replace("-11:00", "+02:00"))
  dinners = verdicts_on(
    "dinner",
    [
      "TYO 2027-03-02T00:00Z HEL 2027-03-02T12:00Z {served}",
      "HEL 2027-03-02T13:00Z LAX 2027-03-02T23:00Z",
      "LAX 2027-03-03T00:00Z TYO 2027-03-03T10:00Z",
    ],
    policy,
  )
  expect dinners == ["2027-03-02 duty HEL 360 {first}", "2027-03-02 duty LAX 210 earned"]
}

test "a hotel's meal takes the same minimum, though the break is too short for a layover" {
  (departs, span, outcome) = each(
    ("14:30", "layover", "provided(hotel)"),
    ("14:29", "duty", "provided(hotel)"),
    ("14:00", "duty", "provided(hotel)"),
    ("13:59", "duty", "earned"),
    ("13:01", "duty", "earned"),
  )
  back = "AKL 2027-03-02T{departs}+13:00 SYD 2027-03-02T16:00+11:00"
  expect verdicts_on("lunch", ["SYD 2027-03-02T04:00+11:00 AKL 2027-03-02T09:00+13:00 lunch", back])
    == ["2027-03-02 {span} AKL 120 {outcome}"]
}

test "a hotel's meal takes the same minimum, though the hotel is at base" {
  (departs, expected) =
    each(("08:30", "90 provided(hotel)"), ("08:00", "120 provided(hotel)"), ("07:59", "121 earned"))
  expect verdicts_on("breakfast", [
    to_auckland,
    "AKL 2027-03-02T21:00+13:00 SYD 2027-03-02T22:30+11:00 breakfast",
    "SYD 2027-03-03T{departs}+11:00 AKL 2027-03-03T13:30+13:00",
    "AKL 2027-03-03T15:00+13:00 SYD 2027-03-03T16:30+11:00",
  ]) == ["2027-03-03 duty SYD {expected}"]
}
