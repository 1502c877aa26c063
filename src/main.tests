// These tests run the real main on a simulated machine.
import server/scenarios { CommandResult, run_command, start_command, write_file }
import ./fixtures { pacific, policy_from, policy_json }

const trips_json: Str = embed "../examples/trips.json"
const statement_text: Str = embed "../examples/statement.txt"
const diversion_json: Str = embed "../examples/diversion.json"
const diversion_text: Str = embed "../examples/diversion.txt"

fn with_tool(scene: fn()) {
  scenarios.run(
    main,
    autostart: false,
    files: [("policy", policy_json), ("trips", trips_json)],
    scene,
  )
}

fn refusal(message: Str) -> CommandResult {
  CommandResult { exit_code: 1, stderr: "allowances: {message}\n" }
}

test "the example's statement, from a file or from standard input" with scenarios {
  with_tool(() => {
    expect run_command("policy trips") == CommandResult { stdout: statement_text }
    expect run_command("policy -", input: trips_json) == CommandResult { stdout: statement_text }
  })
}

// Its extra stop shifts the actual spans, so a protected line has to name one of the plan's.
test "a diversion's statement shows what moved, and the rates that were protected" with scenarios {
  with_tool(() => {
    expect run_command("policy -", input: diversion_json)
      == CommandResult { stdout: diversion_text }
  })
}

const idle_trip = `{"id": "A", "base": "SYD", "planned": [], "actual": []}`

test "no trips, and a trip that earns nothing" with scenarios {
  with_tool(() => {
    expect run_command("policy -", input: "[]") == CommandResult {}
    expect run_command("policy -", input: "[{idle_trip}]").stdout == "Trip A\n\nNothing is due.\n"
  })
}

test "an unknown base is refused, even with no flights" with scenarios {
  with_tool(() => {
    expect run_command("policy -", input: "[{idle_trip.replace("SYD", "XXX")}]")
      == refusal("trip A: its base, XXX, isn't a city in the policy")
  })
}

test "--json prints a line for each trip" with scenarios {
  with_tool(() => {
    output = run_command("--json policy -", input: "[{idle_trip}, {trips_json[1..]}").stdout
    [idle, delayed] = output.lines() else panic("there should be two lines")
    expect idle == `{"trip":"A","planned_spans":[],"actual_spans":[],"currencies":[],"unearned":[]}`
    for part in [
      `{"kind":"layover","city":"LAX","start":"2027-03-02T06:30-08:00","end":"2027-03-03T21:30-08:00"}`,
      `"kind":"lunch","span":"duty","minutes":120,"amount":"35.10","basis":"protected"}`,
      `{"as_planned":"259.00","moved":"0.00","added":"60.00","protected":"22.50","total":"341.50"}`,
      `"date":"2027-03-03","kind":"breakfast","minutes":180,"reason":"provided_by_hotel"}`,
    ] {
      expect delayed.contains(part)
    }
  })
}

test "a mistake is named, and no statement is printed" with scenarios {
  with_tool(() => {
    expect run_command("policy -", input: "[{idle_trip}, {idle_trip}]")
      == refusal("trip A is listed twice")
    expect run_command(
      "policy -",
      input: "[{idle_trip}, {trips_json[1..].replace("breakfast", "brunch")}",
    ) == refusal("trip PAC-11: actual flight 1: the policy has no meal brunch")
    expect run_command("policy -", input: trips_json.replace("05T13:30", "04T13:30"))
      == refusal(`trips: "[0].actual[1]": must arrive after it departs`)
    expect run_command("policy -", input: trips_json.replace("hotel_meals", "hotel")).exit_code == 1

    write_file("policy", policy_json.replace(`"lunch": 28, `, ""))
    expect run_command("policy trips") == refusal("policy: LAX has no rate for lunch")
  })
}

// A misspelled field that was skipped would leave a city on the wrong clock or the wrong window.
test "a policy with an unknown field is refused" with scenarios {
  (good, bad) = each((`"changes"`, `"change"`), (`"windows": {"dinner"`, `"window": {"dinner"`))
  with_tool(() => {
    write_file("policy", policy_json.replace(good, bad))
    ended = run_command("policy trips")
    expect ended.exit_code == 1 and ended.stdout == ""
  })
}

// The path of every field inside this value, in the order that they're written.
fn field_paths(value: json.Node, path: Str) -> List<Text> {
  var paths = List<Text>()
  if value.json().starts_with("[") {
    for index, item in value.items() { paths += field_paths(item, "{path}[{index}]") }
  } else if value.json().starts_with(`{`) {
    for field in value.entries() {
      inner = if path.is_empty() { "{field.name}" } else { "{path}.{field.name}" }
      paths.push(inner)
      paths += field_paths(field.value, inner)
    }
  }

  paths
}

test "whichever of a policy's fields is wrong, the message gives its whole path" with scenarios {
  pieces = policy_json.split_text(": ").list()
  paths = field_paths(json.parse(policy_json).root(), "")
  expect paths.size == pieces.size - 1
  with_tool(() => {
    for index, path in paths {
      (before, after) = (pieces[..index + 1].join(": "), pieces[index + 1..].join(": "))
      write_file("policy", before + `: true, "x": ` + after)
      expect run_command("policy trips").stderr.starts_with("allowances: policy: \"{path}")
    }
  })
}

test "a mistake in the plan says that it's there" with scenarios {
  with_tool(() => {
    expect run_command("policy -", input: trips_json.replace(`"base": "SYD"`, `"base": "AKL"`))
      == refusal("trip PAC-11: planned flight 1: it must leave from AKL, where the crew is")
  })
}

test "statements are a line apart, and a trip's id can't add a line" with scenarios {
  with_tool(() => {
    output =
      run_command("policy -", input: "[{idle_trip}, {idle_trip.replace("A", `B\nC`)}]").stdout
    expect output.starts_with("Trip A\n\nNothing is due.\n\nTrip B") and output.lines().size == 7
  })
}

test "a missing file or operand exits with 2" with scenarios {
  with_tool(() => {
    expect run_command("x trips")
      == CommandResult { exit_code: 2, stderr: "allowances: \"x\": no such file or folder\n" }
    expect run_command("policy").exit_code == 2
    expect run_command("--help").stdout.contains("usage")
  })
}

fn damaged(text: Str, position: u16, new_byte: u8?) -> Text {
  var bytes = copy text.bytes
  index = Int(position) % bytes.size
  if new_byte is some(byte) { bytes[index] = byte } else { bytes.truncate(index) }
  bytes.utf8_lossy()
}

test "a damaged policy is refused or gives a statement" (position: u16, new_byte: u8?) {
  policy = policy_from(damaged(policy_json, position, new_byte)) catch _ { return }
  trips = json.decode_strict<List<Trip>>(trips_json)
  statement = Statement(policy, trips[0]) catch _ { return }
  expect text_report.render(policy, statement).contains("Totals")
}

test "damaged trips are refused or give a statement" (position: u16, new_byte: u8?) {
  trips = json.decode_strict<List<Trip>>(damaged(trips_json, position, new_byte)) catch _ { return }
  for flights in [trips[0].planned, trips[0].actual] {
    spans = itinerary.cut_spans(pacific(), trips[0].base, flights) catch _ { continue }
    expect spans.all(span => span.start < span.end)
  }

  statement = Statement(pacific(), trips[0]) catch _ { return }
  expect text_report.render(pacific(), statement).contains("Totals")
}

test "a reader that goes away ends the tool with 141" with scenarios {
  with_tool(() => {
    process = start_command("policy trips")
    process.close_output()
    expect process.wait_for_exit(1m) == 141
  })
}

// The allowance team's own cases, which share a policy.
const cases = embed "../test/cases/"

fn case_file(name: Str) -> Text {
  (_, bytes) = cases.first_where(file => file.0 == name) else panic("no such file")
  bytes.utf8_lossy()
}

fn run_case(name: Str) -> CommandResult {
  write_file("policy", case_file("policy.json"))
  run_command("policy -", input: case_file("{name}.json"))
}

fn check_statement(name: Str) {
  with_tool(() => {
    expect run_case(name) == CommandResult { stdout: case_file("{name}.txt") }
  })
}

test "a dinner aboard doesn't cancel a layover's dinner hours later" with scenarios {
  check_statement("layover_dinner")
}

test "a layover meal's minimum, and its six hours, hold to the minute" with scenarios {
  check_statement("layover_limits")
}

test "a layover's dinner is protected if the flight that served one lands too late" with scenarios {
  check_statement("layover_missed")
}

test "a trip that's rerouted to a clock 12 hours away pays each meal once" with scenarios {
  check_statement("twelve_hours")
}

test "a hotel's breakfast that there's no time to eat doesn't cancel the allowance" with scenarios {
  check_statement("hotel_breakfast")
}

test "a hotel's breakfast that's listed on the flight home is refused" with scenarios {
  reason = "it's the last flight, and hotel meals go on the flight before the stay"
  with_tool(() => {
    expect run_case("hotel_on_last_flight") == refusal("trip FRA-2: actual flight 2: {reason}")
  })
}

test "a trip with a mistyped year is refused" with scenarios {
  reason = "it lasts more than 60 days, from 2027-02-02T16:00Z to 2072-02-04T15:00Z"
  with_tool(() => {
    expect run_case("mistyped_year") == refusal("trip TYO-2: {reason}")
  })
}

test "the planned and actual flights may take 60 days, and not a minute more" with scenarios {
  reason = "it lasts more than 60 days, from 2027-02-02T10:00Z to 2027-04-03T10:01Z"
  with_tool(() => {
    expect run_case("sixty_days") == CommandResult { stdout: case_file("sixty_days.txt") }
    expect run_case("over_sixty_days") == refusal("trip FRA-4: {reason}")
  })
}

// The payroll team's own cases, which share a policy and their trips.
const payroll_cases = embed "../test/payroll/"

fn payroll_file(name: Str) -> Text {
  (_, bytes) = payroll_cases.first_where(file => file.0 == name) else panic("no such file")
  bytes.utf8_lossy()
}

fn run_payroll(payroll: Str, trips: Str? = none, flags: Str = "") -> CommandResult {
  write_file("policy", payroll_file("policy.json"))
  write_file("payroll", payroll)
  usual_trips = payroll_file("trips.json")
  run_command("{flags} --payroll payroll policy -", input: trips else usual_trips)
}

fn check_payslips(name: Str, flags: Str = "") {
  with_tool(() => {
    expect run_payroll(payroll_file("{name}.json"), flags: flags)
      == CommandResult { stdout: payroll_file("{name}.txt") }
  })
}

test "each member gets a payslip in their home currency, even with no trips" with scenarios {
  check_payslips("three_members")
}

test "a date that the crew lives twice is split between periods by real time" with scenarios {
  check_payslips(each("period_ends", "period_begins"))
}

test "a dinner that opens before the crew reports is paid in the report's period" with scenarios {
  check_payslips(each("report_march", "report_february"))
}

test "a meal that two of a member's trips pay is withheld from one" with scenarios {
  check_payslips("replaced")
}

test "a canceled trip is withheld against a replacement 12 hours away" with scenarios {
  check_payslips("twelve_hours")
}

test "--json prints a line for each payslip" with scenarios {
  check_payslips("replaced_json", "--json")
}

test "advances and debts that exceed the allowances are carried" with scenarios {
  check_payslips("shortfall")
}

test "if one member's trips overlap by a minute, nobody's payslip is printed" with scenarios {
  trips = payroll_file("trips.json").replace("2027-02-10T14:00Z", "2027-02-10T13:59Z")
  with_tool(() => {
    expect run_payroll(payroll_file("overlap.json"), trips)
      == refusal("member C7: trips MAN-AM and MAN-PM overlap")
  })
}

test "a rate the other way round isn't used" with scenarios {
  with_tool(() => {
    expect run_payroll(payroll_file("inverse_rate.json"))
      == refusal("member C1: there's no exchange rate from USD to GBP")
  })
}

test "a late trip is paid and marked, for just the member whose payroll it missed" with scenarios {
  (name, flags) = each(("late", ""), ("late_json", "--json"))
  check_payslips(name, flags)
}

test "a late trip's lines from after the period wait for their own" with scenarios {
  check_payslips("late_unfinished")
}

test "a late trip is marked even if none of its lines is old" with scenarios {
  check_payslips("late_shortfall")
}

test "a meal that two late trips pay is withheld from one" with scenarios {
  check_payslips("late_both")
}

test "a canceled trip that was paid is withheld from when its replacement is late" with scenarios {
  check_payslips("late_replacement")
}

test "a late trip that's unlisted, repeated or has no rate is refused" with scenarios {
  (name, message) = each(
    ("late_unlisted", "late trip JFK-1 isn't among their trips"),
    ("late_twice", "late trip JFK-1 is listed twice"),
    ("late_no_rate", "there's no exchange rate from USD to GBP"),
  )
  with_tool(() => {
    expect run_payroll(payroll_file("{name}.json")) == refusal("member C1: {message}")
  })
}

fn run_with_slip(good: Str, bad: Str) -> CommandResult {
  write_file("policy", payroll_file("policy.json").replace(good, bad))
  run_command("policy -", input: payroll_file("trips.json"))
}

test "a misspelled night, or a lunch that ends at 02:00, is refused" with scenarios {
  reason = "runs past midnight and lasts more than 6 hours, which only overnight may do"
  own_lunch = `"EUR", "windows": {"lunch": {"from": "12:00", "to": "02:00", "min_minutes": 60}}`
  with_tool(() => {
    expect run_with_slip("overnight", "Overnight")
      == refusal("policy: the window for Overnight {reason}")
    expect run_with_slip(`"EUR"`, own_lunch) == refusal("policy: FRA's window for lunch {reason}")
  })
}

test "a mistake in the policy names its city and meal, and its line" with scenarios {
  change = `{"at": "2027-03-28T01:00Z", "offset": "+02:00"}`
  repeated = `"+01:00", "changes": ` + "[{change}, {change}]"
  (good, bad, message) = each(
    (`"lunch": 24`, `"lunch": -24`, `"cities.FRA.rates.lunch, line 33": must be at least 0`),
    ("+01:00", "1", `"cities.FRA.clock.offset, line 31": must be an offset`),
    (`"+01:00"`, repeated[..], `"cities.FRA.clock, line 31": must list its changes in order`),
    ("EUR", "euro", `"cities.FRA.currency, line 32": must be three capital letters`),
    (`"currency": "EUR",`, "", `"cities.FRA.currency, line 34": is needed`),
    (`"EUR"`, `"EUR", "window": {}`, `"cities.FRA.window": line 32: window isn't allowed here`),
    ("14:00", "12:30", `"windows.lunch, line 5": must have min_minutes from 1 to its own length`),
  )
  with_tool(() => {
    ended = run_with_slip(good, bad)
    expect ended.exit_code == 1 and ended.stdout == ""
    expect ended.stderr.starts_with("allowances: policy: {message}")
  })
}

test "a mistake in the payroll file says where it is" with scenarios {
  (good, bad, message) = each(
    ("owed", "owes", `"crew[1].owes": line 11: owes isn't allowed here. Did you mean owed?`),
    ("0.7875", "0", `"exchange.GBP.USD": must be above 0`),
    ("0.7875", "0.123456789", `"exchange.GBP.USD": must have at most 8 digits after the point`),
    ("2027-03-01T00:00Z", "2027-02-01T01:00+01:00", `"period": must end after it starts`),
    ("100", "-100", `"crew[0].advances[0].amount": can't be negative`),
    ("1500", "-1", `"crew[1].owed": can't be negative`),
    ("1500", "1e15", `"crew[1].owed": is out of range`),
  )
  with_tool(() => {
    expect run_payroll(payroll_file("three_members.json").replace(good, bad))
      == refusal("payroll: {message}")
  })
}

test "a payroll file that can't be read exits with 2" with scenarios {
  with_tool(() => {
    expect run_command("--payroll x policy trips")
      == CommandResult { exit_code: 2, stderr: "allowances: \"x\": no such file or folder\n" }
  })
}

test "a member's or a trip's id can't add a line to a payslip" with scenarios {
  payroll = payroll_file("replaced.json").replace("C5", `C\n5`).replace("-OFF", `\nOFF`)
  with_tool(() => {
    output = run_payroll(payroll, payroll_file("trips.json").replace("-OFF", `\nOFF`)).stdout
    expect output.lines().size == payroll_file("replaced.txt").lines().size
  })
}

test "a damaged payroll is refused or gives payslips" (position: u16, new_byte: u8?) {
  source = damaged(payroll_file("three_members.json"), position, new_byte)
  payroll = json.decode_strict<Payroll>(source) catch _ { return }
  policy = policy_from(payroll_file("policy.json"))
  trips = json.decode_strict<List<Trip>>(payroll_file("trips.json"))
  payslips = payroll.payslips(policy, trips) catch _ { return }
  expect payslips.count(payslip => text_report.render_payslip(payslip).contains("carried")) == 3
}
