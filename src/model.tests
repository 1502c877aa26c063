// Checks random trips. The model follows NOTES.md and lives through a trip one minute at a time,
// using none of the library's logic.
import json
import random
import ./clock { Change, Offset }
import ./earning { Verdict }
import ./fixtures
import ./itinerary { Flight, Trip }
import ./policy { Policy, Tables }
import ./random_trips { Sample, cities, kinds, sample }
import ./settlement { Line }
import ./statement { Statement }

const base = "A"

// One minute that the crew spent inside a window.
data Tick { minute: Int, city: Text, opens: Int, length: Int, needed: Int, is_hotel_meal: Bool }

fn ticks_of(tables: Tables, flights: [Flight], kind: Str) -> List<Tick> {
  if flights.is_empty() { return [] }
  duty = tables.duty
  var ticks = List<Tick>()
  first_report = flights[0].departs.minute - duty.report_minutes
  last_release = flights[flights.size - 1].arrives.minute + duty.release_minutes
  for minute in first_report..last_release {
    landed = flights.count(flight => flight.arrives.minute <= minute)
    city: Str = if landed == 0 { base } else { flights[landed - 1].to }
    var is_resting = false
    if 0 < landed < flights.size {
      release = flights[landed - 1].arrives.minute + duty.release_minutes
      report = flights[landed].departs.minute - duty.report_minutes
      is_resting = report - release >= duty.min_layover_minutes and release <= minute < report
    }

    if (is_resting and city == base) or (kind == "overnight" and not is_resting) { continue }

    clock = tables.cities[city].clock
    offset =
      clock.changes.last_where(change => change.at.minute <= minute)?.offset else clock.offset
    window = tables.cities[city].windows[kind]
    length = (window.to.minute + 1440 - window.from.minute) % 1440
    elapsed = (minute + offset.minutes - window.from.minute).floor_mod(1440)
    if elapsed >= length { continue }

    is_hotel_meal = is_resting and flights[landed - 1].hotel_meals.any(meal => meal == kind)
    ticks.push(Tick {
      minute,
      city,
      opens: minute - elapsed,
      length,
      needed: window.min_minutes,
      is_hotel_meal,
    })
  }

  ticks
}

// Lists the city, minutes and amount of each allowance of one kind that the flights earn.
fn model(tables: Tables, flights: [Flight], kind: Str) -> List<Text> {
  ticks = ticks_of(tables, flights, kind).sorted_by(tick => tick.opens)
  var served = Set<Int>(), sittings = List<List<Tick>>()
  for flight in flights {
    for meal in flight.meals {
      if meal.meal == kind { served.add(meal.at.minute) }
    }
  }

  for index, tick in ticks {
    if tick.is_hotel_meal { served.add(tick.opens + tick.length / 2) }
    if index == 0 or tick.opens - ticks[index - 1].opens >= 720 { sittings.push([]) }
    sittings[sittings.size - 1].push(tick)
  }

  sittings.filter_map(sitting => {
    if sitting.any(tick => served.any(at => is_near(tick, at))) { return none }
    payers =
      cities.filter(city => sitting.any(tick => tick.city == city and tick.needed <= sitting.size))
    payer = try payers.max_by(city => {
      minutes = sitting.filter(tick => tick.city == city).map(tick => tick.minute).sorted()
      (minutes.size, minutes[minutes.size - 1])
    })

    "{kind} {payer} {sitting.size} {tables.cities[payer].rates[kind]}"
  })
}

fn is_near(tick: Tick, at: Int) -> Bool {
  middle = F64(tick.opens) + F64(tick.length) / 2
  0 <= at - tick.opens < tick.length or (F64(at) - middle).abs() < 360
}

fn lines_of(policy: Policy, trip: Trip) -> List<Line> {
  statement = Statement(policy, trip)
  statement.currencies.flat_map(section => section.cities.flat_map(city => city.lines))
}

fn describe(line: Line) -> Text {
  "{line.allowance().kind} {line.allowance().city} {line.verdict.minutes} {line.amount}"
}

test "what's earned matches the model, whatever was planned" (seed: u64) {
  Sample { tables, trip } = sample(seed)
  earned = lines_of(Policy(tables), trip).filter(line => not line.basis.is_protected())
  expect earned.map(describe).sorted()
    == kinds.flat_map(kind => model(tables, trip.actual, kind)).sorted()
}

fn across_date_line(offset: Offset) -> Offset {
  Offset { minutes: offset.minutes - 1440 * offset.minutes.sign() }
}

test "moving clocks across the date line changes no payment" (seed: u64) {
  Sample { tables, trip } = sample(seed)
  var moved = copy tables, rng = random.new(~seed)
  for name in cities {
    edit clock = moved.cities[name].clock
    if rng.below(2) == 0 { clock.offset = across_date_line(clock.offset) }
    clock.changes = clock.changes.map(change => {
      if rng.below(2) == 0 {
        Change { ..change, offset: across_date_line(change.offset) }
      } else {
        change
      }
    })
  }

  expect lines_of(Policy(moved), trip).map(line => "{describe(line)} {line.basis}")
    == lines_of(Policy(tables), trip).map(line => "{describe(line)} {line.basis}")
}

test "a trip that runs to plan has nothing added or protected" (seed: u64) {
  Sample { tables, trip } = sample(seed)
  expect lines_of(Policy(tables), Trip { ..trip, actual: trip.planned })
    .all(line => line.basis is :as_planned)
}

test "no change costs a crew an overnight, or pays for one sitting twice" (seed: u64) {
  Sample { tables, trip } = sample(seed)
  check_protection(tables, trip)
}

const rerouted_policy: Str = embed "../test/rerouted_policy.json"

// A random search found this trip. The plan and the actual flights share a window, but credit its
// sitting to windows that are far apart.
test "a rerouted meal isn't both added and protected" {
  planned = fixtures.flights([
    "A 1969-12-31T06:59Z A 1969-12-31T20:59Z lunch",
    "A 1970-01-01T11:59Z C 1970-01-01T20:59Z",
    "C 1970-01-02T06:59Z B 1970-01-02T16:59Z lunch",
    "B 1970-01-03T07:59Z A 1970-01-03T15:58Z lunch@1970-01-03T07:59Z",
  ])
  actual = fixtures.flights([
    "A 1969-12-31T11:30Z A 1969-12-31T20:29Z",
    "A 1970-01-01T01:29Z A 1970-01-01T04:59Z lunch",
    "A 1970-01-01T11:59Z A 1970-01-01T17:29Z",
    "A 1970-01-01T19:29Z A 1970-01-02T08:29Z lunch",
  ])
  check_protection(json.decode_strict<Tables>(rerouted_policy), Trip {
    id: "T",
    base: "A",
    planned,
    actual,
  })
}

fn check_protection(tables: Tables, trip: Trip) {
  lines = lines_of(Policy(tables), trip).filter(line => line.basis is not :protected_rate)
  expect lines.count(line => line.allowance().kind == "overnight")
    >= model(tables, trip.planned, "overnight").size

  for kept in lines.filter(line => line.basis is :protected) {
    for other in lines.filter(line => line.basis is not :protected) {
      if kept.allowance().kind != other.allowance().kind { continue }
      gap = (kept.verdict.credited.opens.minute - other.verdict.credited.opens.minute).abs()
      expect gap >= if other.basis is :added { 720 } else { 1 }
      if other.basis is :added { expect not share_a_window(kept.verdict, other.verdict) }
    }
  }
}

fn share_a_window(a: Verdict, b: Verdict) -> Bool {
  a.sitting.covers.any(one => b.sitting.covers.any(other => one.opens.minute == other.opens.minute))
}
