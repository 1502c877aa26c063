// How the command refuses a policy.
import json
import server/scenarios { CommandResult, run_command, write_file }
import ./command { damaged, refusal, test_file, with_tool }
import ./fixtures { policy_from, policy_json, trips_json }
import ./itinerary { Trip }
import ./statement { Statement }
import ./text_report

test "a missing rate is named, and no statement is printed" with scenarios {
  with_tool(() => {
    write_file("policy", policy_json.replace(`"lunch": 28, `, ""))
    expect run_command("policy trips") == refusal("policy: LAX has no rate for lunch")
  })
}

// A misspelled field that was skipped would leave a city on the wrong clock or the wrong window.
test "a policy with an unknown field is refused" with scenarios {
  (good, bad) = each((`"changes"`, `"change"`), (`"windows": {"dinner"`, `"window": {"dinner"`))
  with_tool(() => {
    write_file("policy", policy_json.replace(good, bad))
    ended = run_command("policy trips")
    expect ended.exit_code == 1 and ended.stdout == ""
  })
}

// The path of every field inside this value, in the order that they're written.
fn field_paths(value: json.Node, path: Str) -> List<Text> {
  var paths = List<Text>()
  if value.json().starts_with("[") {
    for index, item in value.items() { paths += field_paths(item, "{path}[{index}]") }
  } else if value.json().starts_with(`{`) {
    for field in value.entries() {
      inner = if path.is_empty() { "{field.name}" } else { "{path}.{field.name}" }
      paths.push(inner)
      paths += field_paths(field.value, inner)
    }
  }

  paths
}

test "whichever of a policy's fields is wrong, the message gives its whole path" with scenarios {
  pieces = policy_json.split_text(": ").list()
  paths = field_paths(json.parse(policy_json).root(), "")
  expect paths.size == pieces.size - 1
  with_tool(() => {
    for index, path in paths {
      (before, after) = (pieces[..index + 1].join(": "), pieces[index + 1..].join(": "))
      write_file("policy", before + `: true, "x": ` + after)
      expect run_command("policy trips").stderr.starts_with("allowances: policy: \"{path}")
    }
  })
}

fn run_with_slip(good: Str, bad: Str) -> CommandResult {
  write_file("policy", test_file("policy.json").replace(good, bad))
  run_command("policy -", input: test_file("payroll/trips.json"))
}

test "a misspelled night, or a lunch that ends at 02:00, is refused" with scenarios {
  reason = "runs past midnight and lasts more than 6 hours, which only overnight may do"
  own_lunch = `"EUR", "windows": {"lunch": {"from": "12:00", "to": "02:00", "min_minutes": 60}}`
  with_tool(() => {
    expect run_with_slip("overnight", "Overnight")
      == refusal("policy: the window for Overnight {reason}")
    expect run_with_slip(`"EUR"`, own_lunch) == refusal("policy: FRA's window for lunch {reason}")
  })
}

test "a mistake in the policy names its city and meal, and its line" with scenarios {
  change = `{"at": "2027-03-28T01:00Z", "offset": "+02:00"}`
  repeated = `"+01:00", "changes": ` + "[{change}, {change}]"
  (good, bad, message) = each(
    (`"lunch": 24`, `"lunch": -24`, `"cities.FRA.rates.lunch, line 33": must be at least 0`),
    ("+01:00", "1", `"cities.FRA.clock.offset, line 31": must be an offset`),
    (`"+01:00"`, repeated[..], `"cities.FRA.clock, line 31": must list its changes in order`),
    ("EUR", "euro", `"cities.FRA.currency, line 32": must be three capital letters`),
    (`"currency": "EUR",`, "", `"cities.FRA.currency, line 34": is needed`),
    (`"EUR"`, `"EUR", "window": {}`, `"cities.FRA.window": line 32: window isn't allowed here`),
    ("14:00", "12:30", `"windows.lunch, line 5": must have min_minutes from 1 to its own length`),
  )
  with_tool(() => {
    ended = run_with_slip(good, bad)
    expect ended.exit_code == 1 and ended.stdout == ""
    expect ended.stderr.starts_with("allowances: policy: {message}")
  })
}

test "a damaged policy is refused or gives a statement" (position: u16, new_byte: u8?) {
  policy = policy_from(damaged(policy_json, position, new_byte)) catch _ { return }
  trips = json.decode_strict<List<Trip>>(trips_json)
  statement = Statement(policy, trips[0]) catch _ { return }
  expect text_report.render(policy, statement).contains("Totals")
}
