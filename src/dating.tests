import ./fixtures { pacific, policy_from, policy_json, span }
import ./itinerary { Span }

fn night_moments(stay: Span, policy: Policy = pacific()) -> List<Minute> {
  covers = coverage.find_covers(policy, [stay]).filter(cover => cover.allowance.kind == "overnight")
  covers.map(cover => moment_of(cover, policy))
}

test "a night's moment is when it really opened, on either side of a change of the clock" {
  (city, opened, after_change) = each(
    ("LAX", "2027-03-13T22:00-08:00", "2027-03-14T04:00-07:00"),
    ("AKL", "2027-04-03T22:00+13:00", "2027-04-04T04:00+12:00"),
    ("APW", "2011-12-29T22:00-10:00", "2011-12-31T04:00+14:00"),
  )
  stay = span(:layover, city, opened, after_change)
  expect night_moments(stay) == [stay.start, stay.start]
  expect night_moments(Span { ..stay, start: stay.end - 1 }) == [stay.start]
}

test "a window opens at a change that skips its start, and the first time if that's repeated" {
  (city, opened, later) = each(
    ("LAX", "2027-03-14T03:00-07:00", "2027-03-14T05:00-07:00"),
    ("AKL", "2027-04-04T02:30+13:00", "2027-04-04T05:00+12:00"),
  )
  policy = policy_from(policy_json.replace(`"22:00", "to": "06:00"`, `"02:30", "to": "08:00"`))
  stay = span(:layover, city, opened, later)
  expect night_moments(Span { ..stay, start: stay.end - 1 }, policy) == [stay.start]
}
