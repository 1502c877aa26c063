// The statements that the command prints, and the trips that it refuses.
import json
import server/scenarios { CommandResult, run_command, write_file }
import ./checks
import ./command { damaged, refusal, summer_time_policy, test_file, with_tool }
import ./fixtures { diversion_json, idle_trip, pacific, trips_json }
import ./itinerary { Trip }
import ./statement { Statement }
import ./text_report

const diversion_text: Str = embed "../examples/diversion.txt"

// Its extra stop shifts the actual spans, so a protected line has to name one of the plan's.
test "a diversion's statement shows what moved, and the rates that were protected" with scenarios {
  with_tool(() => {
    expect run_command("policy -", input: diversion_json)
      == CommandResult { stdout: diversion_text }
  })
}

test "an unknown base is refused, even with no flights" with scenarios {
  with_tool(() => {
    expect run_command("policy -", input: "[{idle_trip.replace("SYD", "XXX")}]")
      == refusal("trip A: its base, XXX, isn't a city in the policy")
  })
}

test "a mistake is named, and no statement is printed" with scenarios {
  with_tool(() => {
    expect run_command("policy -", input: "[{idle_trip}, {idle_trip}]")
      == refusal("trip A is listed twice")
    expect run_command(
      "policy -",
      input: "[{idle_trip}, {trips_json[1..].replace("breakfast", "brunch")}",
    ) == refusal("trip PAC-11: actual flight 1: the policy has no meal brunch")
    expect run_command("policy -", input: trips_json.replace("05T13:30", "04T13:30"))
      == refusal(`trips: "[0].actual[1]": must arrive after it departs`)
    expect run_command("policy -", input: trips_json.replace("hotel_meals", "hotel")).exit_code == 1
  })
}

test "a mistake in the plan says that it's there" with scenarios {
  with_tool(() => {
    expect run_command("policy -", input: trips_json.replace(`"base": "SYD"`, `"base": "AKL"`))
      == refusal("trip PAC-11: planned flight 1: it must leave from AKL, where the crew is")
  })
}

test "damaged trips are refused or give a statement" (position: u16, new_byte: u8?) {
  trips = json.decode_strict<List<Trip>>(damaged(trips_json, position, new_byte)) catch _ { return }
  for flights in [trips[0].planned, trips[0].actual] {
    checks.check_route(pacific(), trips[0].base, flights) catch _ { continue }
    spans = itinerary.cut_spans(pacific(), trips[0].base, flights)
    expect spans.all(span => span.start < span.end)
  }

  statement = Statement(pacific(), trips[0]) catch _ { return }
  expect text_report.render(pacific(), statement).contains("Totals")
}

// The allowance team's own cases are in test/cases/. They were written with 60 for a night in Los
// Angeles, where the payroll team's, and so test/policy.json, have 70.
fn allowance_team_policy() -> Text {
  test_file("policy.json").replace(`46.25, "overnight": 70`, `46.25, "overnight": 60`)
}

fn run_case(name: Str, policy: Str = allowance_team_policy(), flags: Str = "") -> CommandResult {
  write_file("policy", policy)
  run_command("{flags} policy -", input: test_file("cases/{name}.json"))
}

fn check_statement(name: Str, policy: Str = allowance_team_policy(), flags: Str = "") {
  with_tool(() => {
    expect run_case(name, policy, flags) == CommandResult { stdout: test_file("cases/{name}.txt") }
  })
}

test "a dinner aboard doesn't cancel a layover's dinner hours later" with scenarios {
  check_statement("layover_dinner")
}

test "a layover meal's minimum, and its six hours, hold to the minute" with scenarios {
  check_statement("layover_limits")
}

test "a layover's dinner is protected if the flight that served one lands too late" with scenarios {
  check_statement("layover_missed")
}

test "a trip that's rerouted to a clock 12 hours away pays each meal once" with scenarios {
  check_statement("twelve_hours")
}

test "a hotel's breakfast that there's no time to eat doesn't cancel the allowance" with scenarios {
  check_statement("hotel_breakfast")
}

test "a hotel's breakfast that's listed on the flight home is refused" with scenarios {
  reason = "it's the last flight, and hotel meals go on the flight before the stay"
  with_tool(() => {
    expect run_case("hotel_on_last_flight") == refusal("trip FRA-2: actual flight 2: {reason}")
  })
}

test "a trip with a mistyped year is refused" with scenarios {
  reason = "it lasts more than 60 days, from 2027-02-02T16:00Z to 2072-02-04T15:00Z"
  with_tool(() => {
    expect run_case("mistyped_year") == refusal("trip TYO-2: {reason}")
  })
}

test "the planned and actual flights may take 60 days, and not a minute more" with scenarios {
  reason = "it lasts more than 60 days, from 2027-02-02T10:00Z to 2027-04-03T10:01Z"
  with_tool(() => {
    expect run_case("sixty_days") == CommandResult { stdout: test_file("cases/sixty_days.txt") }
    expect run_case("over_sixty_days") == refusal("trip FRA-4: {reason}")
  })
}

test "--json gives the whole of each statement" with scenarios {
  check_statement("whole_json", flags: "--json")
}

test "a night that a change of the clock shortens needs its minimum in real minutes"
    with scenarios {
  check_statement("spring_night", summer_time_policy())
}

test "a date that vanishes during a layover earns nothing, and loses nothing" with scenarios {
  check_statement("vanished_date")
}

test "time at home earns nothing, and a rate of 0 leaves the planned one protected" with scenarios {
  (usual, free) = (`12, "lunch": 18, "dinner": 30`, `0, "lunch": 18, "dinner": 0`)
  check_statement("home_and_zero_rate", test_file("policy.json").replace(usual, free))
}

test "a repeated id is named before an earlier trip's own mistake" with scenarios {
  with_tool(() => {
    expect run_case("repeated_id") == refusal("trip FRA-1 is listed twice")
  })
}
