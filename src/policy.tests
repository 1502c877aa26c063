import ./fixtures { pacific, policy_from, policy_json }

fn dinner_in(name: Str) -> Text {
  policy = pacific()
  city = policy.city(name) else panic("no such city")
  dinner = city.allowances.first_where(each => each.kind == "dinner") else panic("no dinner")
  "{dinner.window.from} {money.format(dinner.rate, dinner.currency)}"
}

test "a city's own window replaces the common one, in that city alone" {
  expect dinner_in("TYO") == "17:30 6500"
  expect dinner_in("PPG") == "18:00 30.00"
}

test "a window may run past midnight" {
  night = Window { from: TimeOfDay { minute: 1320 }, to: TimeOfDay { minute: 360 }, min_minutes: 1 }
  expect night.length() == 480
}

test "the overnight isn't a meal" {
  expect pacific().has_meal("lunch")
  expect not pacific().has_meal(each("overnight", "brunch"))
}

test "a meal may be one city's own" {
  with_tea = policy_json.replace(`{"dinner": {`, `{"tea": {`).replace("7000", `7000, "tea": 900`)
  expect policy_from(with_tea).has_meal("tea")
}

test "a duty may begin a day before its departure, and no more" {
  (report, hour) = (`"report_minutes": `, `"report_minutes": 60`)
  expect policy_from(policy_json.replace(hour, "{report}1440")).duty.report_minutes == 1440
  expect policy_from(policy_json.replace(hour, "{report}1441")) fails json.Error { .. }
}

test "a city's rates have to match its windows and its currency" {
  expect policy_from(policy_json.replace(`"lunch": 28, `, "")) fails :no_rate("LAX", "lunch")
  expect policy_from(policy_json.replace(`"lunch": 28`, `"lnch": 28`)) fails :no_window(
    "LAX",
    "lnch",
  )
  expect policy_from(policy_json.replace("6500", "6500.5")) fails :unpayable_rate("TYO", "dinner")
}

test "a value that makes no sense is refused as it's read" {
  (good, bad) = each(
    ("6500", "-1"),
    ("6500", "6500.00001"),
    ("JPY", "yen"),
    (`"min_minutes": 45`, `"min_minutes": 0`),
    (`"min_minutes": 45`, `"min_minutes": 181`),
    ("20:30", "17:30"),
    (`"report_minutes": 60`, `"report_minutes": -1`),
    (`"min_layover_minutes": 240`, `"min_layover_minutes": 0`),
    (`"HNL"`, `"LAX"`),
  )
  expect json.decode_strict<Tables>(policy_json.replace(good, bad)) fails json.Error { .. }
}

fn time_of_day(text: Str) -> TimeOfDay { TimeOfDay.read(text) else panic("not a time") }

test "only the night may run past midnight and last over 6 hours, in any city or none" {
  (from, to, is_night) = each(
    ("21:00", "03:00", false),
    ("21:00", "03:01", true),
    ("17:00", "00:00", false),
    ("17:00", "00:01", true),
    ("00:00", "23:59", false),
    ("23:59", "23:58", true),
  )
  kind: Name = each("supper", "Overnight", "overnight ", "overnight")
  window = Window { from: time_of_day(from), to: time_of_day(to), min_minutes: 1 }
  tables = json.decode_strict<Tables>(policy_json)
  unused = Tables { ..tables, windows: Map.of_pairs([(kind, window)]), cities: Map() }
  var own = copy tables
  own.cities["LAX"].windows[kind] = window
  own.cities["LAX"].rates[kind] = 10

  if is_night and kind != "overnight" {
    expect Policy(unused) fails :meal_all_night(none, kind)
    expect Policy(own) fails :meal_all_night("LAX", kind)
  } else {
    expect Policy(unused) succeeds
    expect Policy(own) succeeds
  }
}
