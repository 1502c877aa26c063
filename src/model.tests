// Checks random trips among three cities with random clocks. The model follows NOTES.md and lives
// through a trip one minute at a time, using none of the library's logic.
import random
import ./clock { Change, Instant, Offset, OffsetTable, TimeOfDay }
import ./earning { Verdict }
import ./itinerary { Flight, MealAboard, Trip }
import ./money
import ./policy { CityTable, DutyRules, Policy, Tables, Window }
import ./settlement { Line }
import ./statement { Statement }

const cities: List<Text> = ["A", "B", "C"]
const base = "A"
const kinds: List<Text> = ["lunch", "overnight"]

// Times are mostly whole hours, so that ties and exact boundaries are common.
fn some_minutes(edit rng: random.Rng, hours: Int) -> Int {
  rng.below(hours) * 60 + [0, 0, 0, 0, 1, 30, 59][rng.below(7)]
}

fn some_offset(edit rng: random.Rng) -> Offset {
  Offset { minutes: some_minutes(edit rng, 27) - 720 }
}

fn some_window(edit rng: random.Rng, earliest: Int) -> Window {
  from = earliest + some_minutes(edit rng, 2)
  length = 60 + some_minutes(edit rng, 14)
  Window {
    from: TimeOfDay { minute: from },
    to: TimeOfDay { minute: (from + length) % 1440 },
    min_minutes: 30 * (1 + rng.below(length / 30)),
  }
}

fn some_tables(edit rng: random.Rng) -> Tables {
  duty = DutyRules {
    report_minutes: some_minutes(edit rng, 2),
    release_minutes: some_minutes(edit rng, 2),
    min_layover_minutes: 240,
  }

  var tables = Tables { duty, windows: Map(), cities: Map() }
  for name in cities {
    change = Change {
      at: Instant { minute: some_minutes(edit rng, 72) - 1440 },
      offset: some_offset(edit rng),
    }

    var city = CityTable {
      clock: OffsetTable { offset: some_offset(edit rng), changes: [change] },
      currency: if name == base { "JPY" } else { "USD" },
      rates: Map(),
    }

    for index, kind in kinds {
      city.windows[kind] = some_window(edit rng, 660 + 600 * index)
      city.rates[kind] = money.Amount(rng.below(90))
    }

    tables.cities[name] = city
  }

  tables
}

// The trip starts before 1970, so that its minutes have both signs.
fn some_flights(edit rng: random.Rng) -> List<Flight> {
  var flights = List<Flight>(), now = -1440, from: Text = base
  for left in reverse 0..1 + rng.below(4) {
    to = if left == 0 { cities[0] } else { cities[rng.below(3)] }
    departs = Instant { minute: now + some_minutes(edit rng, [8, 40][rng.below(2)]) }
    now = departs.minute + 60 + some_minutes(edit rng, 15)
    var flight = Flight { from, to, departs, arrives: Instant { minute: now } }
    if rng.below(3) == 0 { flight.meals.push(MealAboard { meal: "lunch", at: departs }) }
    if rng.below(4) == 0 { flight.hotel_meals.push("lunch") }
    flights.push(flight)
    from = to
  }

  flights
}

// One minute that the crew spent inside a window.
data Tick { minute: Int, city: Text, opens: Int, length: Int, needed: Int, is_hotel_meal: Bool }

fn ticks_of(tables: Tables, flights: [Flight], kind: Str) -> List<Tick> {
  duty = tables.duty
  var ticks = List<Tick>()
  first_report = flights[0].departs.minute - duty.report_minutes
  last_release = flights[flights.size - 1].arrives.minute + duty.release_minutes
  for minute in first_report..last_release {
    landed = flights.count(flight => flight.arrives.minute <= minute)
    city: Str = if landed == 0 { base } else { flights[landed - 1].to }
    var is_resting = false
    if 0 < landed < flights.size {
      release = flights[landed - 1].arrives.minute + duty.release_minutes
      report = flights[landed].departs.minute - duty.report_minutes
      is_resting = report - release >= duty.min_layover_minutes and release <= minute < report
    }

    if (is_resting and city == base) or (kind == "overnight" and not is_resting) { continue }

    clock = tables.cities[city].clock
    offset = if minute < clock.changes[0].at.minute {
      clock.offset
    } else {
      clock.changes[0].offset
    }

    window = tables.cities[city].windows[kind]
    length = (window.to.minute + 1440 - window.from.minute) % 1440
    elapsed = (minute + offset.minutes - window.from.minute).floor_mod(1440)
    if elapsed >= length { continue }

    is_hotel_meal = is_resting and flights[landed - 1].hotel_meals.any(meal => meal == kind)
    ticks.push(Tick {
      minute,
      city,
      opens: minute - elapsed,
      length,
      needed: window.min_minutes,
      is_hotel_meal,
    })
  }

  ticks
}

// Lists the city, minutes and amount of each allowance of one kind that the flights earn.
fn model(tables: Tables, flights: [Flight], kind: Str) -> List<Text> {
  ticks = ticks_of(tables, flights, kind).sorted_by(tick => tick.opens)
  var served = Set<Int>(), sittings = List<List<Tick>>()
  for flight in flights {
    for meal in flight.meals {
      if meal.meal == kind { served.add(meal.at.minute) }
    }
  }

  for index, tick in ticks {
    if tick.is_hotel_meal { served.add(tick.opens + tick.length / 2) }
    if index == 0 or tick.opens - ticks[index - 1].opens >= 720 { sittings.push([]) }
    sittings[sittings.size - 1].push(tick)
  }

  sittings.filter_map(sitting => {
    if sitting.any(tick => served.any(at => is_near(tick, at))) { return none }
    payers =
      cities.filter(city => sitting.any(tick => tick.city == city and tick.needed <= sitting.size))
    payer = try payers.max_by(city => {
      minutes = sitting.filter(tick => tick.city == city).map(tick => tick.minute).sorted()
      (minutes.size, minutes[minutes.size - 1])
    })

    "{kind} {payer} {sitting.size} {tables.cities[payer].rates[kind]}"
  })
}

fn is_near(tick: Tick, at: Int) -> Bool {
  middle = F64(tick.opens) + F64(tick.length) / 2
  0 <= at - tick.opens < tick.length or (F64(at) - middle).abs() < 360
}

fn lines_of(tables: Tables, planned: [Flight], actual: [Flight]) -> List<Line> {
  statement = Statement(Policy(tables), Trip { id: "T", base, planned, actual })
  statement.currencies.flat_map(section => section.cities.flat_map(city => city.lines))
}

fn describe(line: Line) -> Text {
  "{line.allowance().kind} {line.allowance().city} {line.verdict.minutes} {line.amount}"
}

test "what's earned matches the model, whatever was planned" (seed: u64) {
  var rng = random.new(seed)
  (tables, planned, actual) =
    (some_tables(edit rng), some_flights(edit rng), some_flights(edit rng))
  earned = lines_of(tables, planned, actual).filter(line => not line.basis.is_protected())
  expect earned.map(describe).sorted()
    == kinds.flat_map(kind => model(tables, actual, kind)).sorted()
}

fn across_date_line(offset: Offset) -> Offset {
  Offset { minutes: offset.minutes - 1440 * offset.minutes.sign() }
}

test "moving clocks across the date line changes no payment" (seed: u64) {
  var rng = random.new(seed)
  (tables, planned, actual) =
    (some_tables(edit rng), some_flights(edit rng), some_flights(edit rng))
  var moved = copy tables
  for name in cities {
    edit clock = moved.cities[name].clock
    if rng.below(2) == 0 { clock.offset = across_date_line(clock.offset) }
    if rng.below(2) == 0 {
      clock.changes[0].offset = across_date_line(clock.changes[0].offset)
    }
  }

  expect lines_of(moved, planned, actual).map(line => "{describe(line)} {line.basis}")
    == lines_of(tables, planned, actual).map(line => "{describe(line)} {line.basis}")
}

test "a trip that runs to plan has nothing added or protected" (seed: u64) {
  var rng = random.new(seed)
  (tables, flights) = (some_tables(edit rng), some_flights(edit rng))
  expect lines_of(tables, flights, flights).all(line => line.basis is :as_planned)
}

test "no change costs a crew an overnight, or pays for one sitting twice" (seed: u64) {
  check_protection(seed)
}

// With this seed, the plan and the actual flights share a window, but credit its sitting to windows
// that are far apart.
test "a rerouted meal isn't both added and protected" { check_protection(16670) }

fn check_protection(seed: u64) {
  var rng = random.new(seed)
  (tables, planned, actual) =
    (some_tables(edit rng), some_flights(edit rng), some_flights(edit rng))
  lines = lines_of(tables, planned, actual).filter(line => line.basis is not :protected_rate)
  expect lines.count(line => line.allowance().kind == "overnight")
    >= model(tables, planned, "overnight").size

  for kept in lines.filter(line => line.basis is :protected) {
    for other in lines.filter(line => line.basis is not :protected) {
      if kept.allowance().kind != other.allowance().kind { continue }
      gap = (kept.verdict.credited.opens.minute - other.verdict.credited.opens.minute).abs()
      expect gap >= if other.basis is :added { 720 } else { 1 }
      if other.basis is :added { expect not share_a_window(kept.verdict, other.verdict) }
    }
  }
}

fn share_a_window(a: Verdict, b: Verdict) -> Bool {
  a.sitting.covers.any(one => b.sitting.covers.any(other => one.opens.minute == other.opens.minute))
}
