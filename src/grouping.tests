import ./fixtures { pacific, span }

// Groups windows that open at these hours.
fn grouped(hours: [Int]) -> Text {
  stay = span(:layover, "HNL", "2027-03-01T12:00-10:00", "2027-03-01T14:00-10:00")
  lunch = coverage.find_covers(pacific(), [stay])[0]
  sittings = group_sittings(hours.map(hour => Cover { ..lunch, opens: hour * 60 }))
  sittings.map(sitting => sitting.covers.map(cover => "{cover.opens / 60}").join(" ")).join(", ")
}

test "a run of windows that lasts 12 hours is cut at its widest gap, and a tie goes to the later" {
  expect grouped([0, 6, 11]) == "0 6 11"
  expect grouped([0, 1, 12]) == "0 1, 12"
  expect grouped([12, 0, 11, 11]) == "0, 11 11 12"
  expect grouped([0, 8, 16, 24, 32]) == "0 8, 16 24, 32"
  expect grouped([]) == ""
}
