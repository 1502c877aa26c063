import ./dating
import ./fixtures { pacific, policy_from, policy_json, span }
import ./grouping { group_sittings }

// Describes each sitting by the date and the minutes of each of its covers.
fn sittings_of(kind: Str, spans: [Span], policy: Policy = pacific()) -> List<Text> {
  covers = find_covers(policy, spans).filter(cover => cover.allowance.kind == kind)
  group_sittings(covers).map(sitting => {
    sitting.covers.map(cover => "{dating.date_of(cover, policy)} {cover.minutes}").join(", ")
  })
}

test "a window includes its first minute, and not its last" {
  stay = span(:layover, "HNL", "2027-03-01T14:00-10:00", "2027-03-03T12:00-10:00")
  expect sittings_of("lunch", [stay]) == ["2027-03-02 120"]
  expect sittings_of("lunch", [Span { ..stay, start: stay.start - 1, end: stay.end + 1 }])
    == ["2027-03-01 1", "2027-03-02 120", "2027-03-03 1"]
}

test "a duty covers no night, and time at home covers nothing" {
  duty = span(:duty, "SYD", "2027-03-01T18:00+11:00", "2027-03-02T09:00+11:00")
  expect sittings_of("dinner", [duty]) == ["2027-03-01 180"]
  expect sittings_of("overnight", [duty]).is_empty()
  expect find_covers(pacific(), [Span { ..duty, kind: :home }]).is_empty()
}

test "a lunch that straddles the date line is one sitting" {
  expect sittings_of("lunch", [
    span(:duty, "HNL", "2027-03-01T04:00-10:00", "2027-03-01T13:30-10:00"),
    span(:layover, "AKL", "2027-03-02T12:30+13:00", "2027-03-02T20:00+13:00"),
  ]) == ["2027-03-01 90, 2027-03-02 90"]
}

test "two dinners on a date that the crew lives twice are two sittings" {
  expect sittings_of("dinner", [
    span(:duty, "SYD", "2027-03-02T10:00+11:00", "2027-03-02T06:00-08:00"),
    span(:layover, "LAX", "2027-03-02T06:00-08:00", "2027-03-02T23:00-08:00"),
  ]) == ["2027-03-02 180", "2027-03-02 180"]
}

test "a date that a city skips has no windows" {
  stay = span(:layover, "APW", "2011-12-29T10:00-10:00", "2011-12-31T15:00+14:00")
  expect sittings_of("lunch", [stay]) == ["2011-12-29 120", "2011-12-31 120"]
  expect sittings_of("overnight", [stay]) == ["2011-12-29 120, 2011-12-29 360"]
}

test "a date that a city repeats has its windows twice" {
  policy = policy_from(
    policy_json.replace(
      `{"offset": "-11:00"}`,
      `{"offset": "+13:00", "changes": [{"at": "1892-07-05T00:00+13:00", "offset": "-11:00"}]}`,
    )
  )
  stay = span(:layover, "PPG", "1892-07-04T10:00+13:00", "1892-07-04T15:00-11:00")
  expect sittings_of("lunch", [stay], policy) == ["1892-07-04 120", "1892-07-04 120"]
}

test "a night on which the clocks change has the minutes that really passed" {
  spring = span(:layover, "LAX", "2027-03-13T20:00-08:00", "2027-03-14T10:00-07:00")
  autumn = span(:layover, "AKL", "2027-04-03T20:00+13:00", "2027-04-04T10:00+12:00")
  expect sittings_of("overnight", [spring]) == ["2027-03-13 180, 2027-03-13 240"]
  expect sittings_of("overnight", [autumn]) == ["2027-04-03 300, 2027-04-03 240"]
}

test "windows exactly 12 hours apart are two sittings, and a minute closer are one" {
  (offset, expected) = each(("-01:00", 2), ("-00:59", 1))
  spans = [
    span(:duty, "SYD", "2027-03-01T00:00Z", "2027-03-01T10:00Z"),
    span(:layover, "PPG", "2027-03-01T10:00Z", "2027-03-01T20:00Z"),
  ]
  expect sittings_of("lunch", spans, policy_from(policy_json.replace("-11:00", offset))).size
    == expected
}
