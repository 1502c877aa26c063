import ./fixtures { instant }

// Samoa went from 29 to 31 December 2011, and ended its summer time on 1 April.
fn samoa() -> OffsetTable {
  json.decode<OffsetTable>(
    `{"offset": "-10:00", "changes": [{"at": "2011-12-30T10:00Z", "offset": "+14:00"},`
      + `{"at": "2012-03-31T14:00Z", "offset": "+13:00"}]}`
  )
}

test "a time is read with any offset, with or without its seconds" {
  expect instant("1970-01-01T00:01Z").minute == 1
  expect instant("1970-01-01T00:00:00+05:45").minute == -345
  expect instant("2027-03-02T11:00+11:00").minute == instant("2027-03-01T16:00-08:00").minute
}

test "a time that is vague, or would have to be rounded, is refused" {
  text = each("", "2027-03-02T11:00", "2027-03-02T11:00:30Z", "2027-02-30T11:00Z")
  expect Instant.read(text) is none
}

test "times run from the year 1 to the year 9998" {
  expect Instant.read(each("0001-01-01T00:00Z", "9998-12-31T23:59Z")) is not none
  expect Instant.read(each("0000-12-31T23:59Z", "9999-01-01T00:00Z")) is none
}

test "what is printed reads back" (given: Instant, offset: Offset, wall: TimeOfDay) {
  expect Instant.read("{given}") == given
  expect Instant.read("{LocalTime { minute: given.minute, offset }}") == given
  expect Offset.read("{offset}") == offset
  expect TimeOfDay.read("{wall}") == wall
}

test "an offset needs a sign, and is less than a day" {
  expect Offset.read("-03:30") == Offset { minutes: -210 }
  expect Offset.read(each("", "10:00", "010:00", "+24:00", "+10", "−10:00")) is none
}

test "a change applies from its own minute" {
  expect "{samoa().local(instant("2011-12-30T09:59Z").minute)}" == "2011-12-29T23:59-10:00"
  expect "{samoa().local(instant("2011-12-30T10:00Z").minute)}" == "2011-12-31T00:00+14:00"
}

test "time is cut only at the changes inside it" {
  (first, second) = (instant("2011-12-30T10:00Z").minute, instant("2012-03-31T14:00Z").minute)
  between = Period { start: first, end: second, offset: Offset { minutes: 840 } }
  expect samoa().periods(first, second) == [between]
  expect samoa().periods(first - 1, second + 1) == [
    Period { start: first - 1, end: first, offset: Offset { minutes: -600 } },
    between,
    Period { start: second, end: second + 1, offset: Offset { minutes: 780 } },
  ]
}

test "changes that tie or are out of order are refused" {
  second = each("2027-01-01T00:00Z", "2026-01-01T00:00Z")
  text = `{"offset": "+00:00", "changes": [{"at": "2027-01-01T00:00Z", "offset": "+01:00"},`
    + `{"at": "`
    + second
    + `", "offset": "+02:00"}]}`
  expect json.decode<OffsetTable>(text) fails json.Error { .. }
}
