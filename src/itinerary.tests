import ./checks
import ./fixtures { flights, pacific, policy_from, policy_json }

const outbound = "SYD 2027-03-02T01:00Z AKL 2027-03-02T04:00Z"
const inbound = "AKL 2027-03-02T09:30Z SYD 2027-03-02T13:00Z"

fn hour(minute: Minute) -> Text { "{Instant { minute }}"[11..16] }

fn spans_of(lines: [Str], policy: Policy = pacific()) -> List<Text> {
  checks.check_route(policy, "SYD", flights(lines))
  spans = cut_spans(policy, "SYD", flights(lines))
  spans.map(span => "{span.kind} {span.city} {hour(span.start)}-{hour(span.end)}")
}

test "a break that's just long enough is a layover" {
  expect spans_of([outbound, inbound]) == [
    "duty SYD 00:00-04:00",
    "duty AKL 04:00-04:30",
    "layover AKL 04:30-08:30",
    "duty AKL 08:30-13:00",
    "duty SYD 13:00-13:30",
  ]
}

test "a break that's a minute shorter is part of the duty" {
  expect spans_of([outbound, inbound.replace("09:30", "09:29")])
    == ["duty SYD 00:00-04:00", "duty AKL 04:00-13:00", "duty SYD 13:00-13:30"]
}

test "a break at base is spent at home" {
  spans =
    spans_of([outbound, inbound, outbound.replace("02T", "03T"), inbound.replace("02T", "03T")])
  expect spans[5] == "home SYD 13:30-00:00"
}

test "no span is empty" {
  policy = policy_from(policy_json.replace(`"release_minutes": 30`, `"release_minutes": 0`))
  expect spans_of([outbound, inbound], policy)
    == ["duty SYD 00:00-04:00", "layover AKL 04:00-08:30", "duty AKL 08:30-13:00"]
  expect spans_of([]).is_empty()
}

test "a flight may depart as the previous one arrives" {
  expect spans_of([outbound, inbound.replace("09:30", "04:00")]).size == 3
}
