import ./fixtures { dues, withheld_text }

// The lines come back in the order that they're paid.
fn withheld_from(lines: [Str]) -> Text {
  var book = Book()
  withheld_text(dues(lines).map(due => (due.trip, book.pay(due))))
}

expect withheld_from([]) == ""

test "earned lines come first, then the earlier moment, then the member's order of trips" {
  expect withheld_from(["A protected lunch 0 USD 30", "B earned lunch 60 USD 20"]) == "B 0, A 20"
  expect withheld_from(["A earned lunch 60 USD 20", "B earned lunch 0 USD 30"]) == "B 0, A 20"
  expect withheld_from(["B earned lunch 0 USD 20", "A earned lunch 0 USD 20"]) == "B 0, A 20"
}

test "a line repeats one less than 12 hours before or after it, at any time of day" {
  moment = each(-1441, -720, -1, 0, 719, 720, 1439)
  (gap, withheld) = each((-720, 0), (-719, 20), (719, 20), (721, 0))
  expect withheld_from([
    "A earned lunch {moment} USD 20",
    "B protected lunch {moment + gap} USD 30",
  ]) == "A 0, B {withheld}"
}

test "only a protected line repeats one exactly 12 hours before it, at any time of day" {
  moment = each(-1441, -720, -1, 0, 719, 720, 1439)
  (basis, withheld) = each(("protected", 20), ("earned", 0))
  expect withheld_from([
    "A {each("earned", basis)} lunch {moment} USD 20",
    "B {basis} lunch {moment + 720} USD 30",
  ]) == "A 0, B {withheld}"
}

test "a line doesn't repeat one of its own trip, or of another kind" {
  expect withheld_from(["A earned lunch 0 USD 20", "A protected lunch 0 USD 5"]) == "A 0, A 0"
  expect withheld_from(["A earned lunch 0 USD 20", "B earned dinner 0 USD 5"]) == "A 0, B 0"
}

test "what the earlier lines still pay is added up" {
  expect withheld_from([
    "A earned lunch 0 USD 20",
    "B protected lunch 0 USD 25",
    "C protected lunch 0 USD 60",
  ]) == "A 0, B 20, C 25"
}

test "one earlier line in another currency withholds everything" {
  expect withheld_from([
    "A earned lunch 0 USD 1",
    "B earned lunch 1000 JPY 1",
    "C protected lunch 500 USD 60",
  ]) == "A 0, B 0, C 60"
}

test "a line that pays nothing isn't repeated" {
  expect withheld_from(["A earned lunch 0 JPY 0", "B protected lunch 0 USD 20"]) == "A 0, B 0"
  expect withheld_from([
    "A earned lunch 0 USD 20",
    "B protected lunch 500 EUR 20",
    "C protected lunch 1000 USD 20",
  ]) == "A 0, B 20, C 0"
}

test "a protected rate is withheld against the same payment as its meal" {
  expect withheld_from([
    "A earned lunch 0 GBP 18",
    "B earned lunch 0 GBP 18",
    "B protected lunch 0 GBP 2",
  ]) == "A 0, B 18, B 2"
}

test "the earlier lines may come to more than an amount can hold" {
  expect withheld_from([
    "A earned lunch 0 USD 900000000000000",
    "B earned lunch 1000 USD 900000000000000",
    "C protected lunch 500 USD 910000000000000",
  ]) == "A 0, B 0, C 910000000000000"
}
