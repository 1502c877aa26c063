// Makes random trips among three cities with random clocks, windows and rates.
import random
import ./clock { Change, Instant, Offset, OffsetTable, TimeOfDay }
import ./itinerary { Flight, MealAboard, Trip }
import ./money { Amount }
import ./policy { CityTable, DutyRules, Tables, Window }

pub const cities: List<Text> = ["A", "B", "C"]
pub const kinds: List<Text> = ["lunch", "dinner", "overnight"]
const base = "A"

pub data Sample { tables: Tables, trip: Trip }

pub fn sample(seed: u64) -> Sample {
  var rng = random.new(seed)
  tables = some_tables(edit rng)
  planned = some_flights(edit rng)
  actual = if rng.below(3) == 0 { delayed(edit rng, planned) } else { some_flights(edit rng) }
  Sample { tables, trip: Trip { id: "T", base, planned: ended(planned), actual: ended(actual) } }
}

// Trips that were all planned for the same days. Those that are flown follow each other closely,
// and a few of them overlap by a minute.
pub fn roster(edit rng: random.Rng, duty: DutyRules) -> List<Trip> {
  var trips = List<Trip>(), released = -1440
  for number in 0..2 + rng.below(3) {
    var actual = ended(some_flights(edit rng))
    if actual.is_empty() or rng.below(3) == 0 {
      actual = []
    } else {
      report = released + [-1, 0, 0, 0, 1, 30, 60, 600][rng.below(8)]
      delay = report + duty.report_minutes - actual[0].departs.minute
      actual = actual.map(flight => moved_by(delay, flight))
      released = actual[actual.size - 1].arrives.minute + duty.release_minutes
    }

    trips.push(Trip { id: "T{number}", base, planned: ended(some_flights(edit rng)), actual })
  }

  trips
}

fn moved_by(minutes: Int, take flight: Flight) -> Flight {
  for edit meal in flight.meals { meal.at.minute += minutes }
  Flight {
    ..flight,
    departs: Instant { minute: flight.departs.minute + minutes },
    arrives: Instant { minute: flight.arrives.minute + minutes },
  }
}

// No hotel follows the last flight.
fn ended(take flights: List<Flight>) -> List<Flight> {
  if not flights.is_empty() { flights[flights.size - 1].hotel_meals = [] }
  flights
}

// Times are mostly whole hours, so that ties and exact boundaries are common.
fn some_minutes(edit rng: random.Rng, hours: Int) -> Int {
  rng.below(hours) * 60 + [0, 0, 0, 0, 1, 30, 59][rng.below(7)]
}

fn some_offset(edit rng: random.Rng) -> Offset {
  Offset { minutes: some_minutes(edit rng, 27) - 720 }
}

fn some_clock(edit rng: random.Rng) -> OffsetTable {
  var changes = List<Change>(), earliest = -1440
  for _ in 0..rng.below(4) {
    minute = earliest + some_minutes(edit rng, 72)
    changes.push(Change { at: Instant { minute }, offset: some_offset(edit rng) })
    earliest = minute + 1
  }

  OffsetTable { offset: some_offset(edit rng), changes }
}

fn some_window(edit rng: random.Rng, kind: Str, earliest: Int) -> Window {
  var from = earliest + some_minutes(edit rng, 2)
  var length = 60 + some_minutes(edit rng, [3, 14][rng.below(2)])

  // A meal that runs past midnight keeps its last 6 hours, or else is moved to end at midnight.
  end = from + length
  if kind != "overnight" and end > 1440 {
    (from, length) = if end <= 1440 + 180 { (end - 360, 360) } else { (1440 - length, length) }
  }

  Window {
    from: TimeOfDay { minute: from },
    to: TimeOfDay { minute: (from + length) % 1440 },
    min_minutes: 30 * (1 + rng.below(length / 30)),
  }
}

// Dollar rates often tie, or differ by a cent.
fn some_rate(edit rng: random.Rng, currency: Str) -> Amount {
  close: List<Amount> = [29.99, 30, 30.01]
  if currency == "USD" and rng.below(2) == 0 { close[rng.below(3)] } else { Amount(rng.below(90)) }
}

fn some_tables(edit rng: random.Rng) -> Tables {
  duty = DutyRules {
    report_minutes: some_minutes(edit rng, 2),
    release_minutes: some_minutes(edit rng, 2),
    min_layover_minutes: 240,
  }

  var tables = Tables { duty, windows: Map(), cities: Map() }
  for name in cities {
    currency = if name == base { "JPY" } else { "USD" }
    var city = CityTable { clock: some_clock(edit rng), currency, rates: Map() }
    for index, kind in kinds {
      city.windows[kind] = some_window(edit rng, kind, 660 + 300 * index)
      city.rates[kind] = some_rate(edit rng, currency)
    }

    tables.cities[name] = city
  }

  tables
}

// The trip starts before 1970, so that its minutes have both signs.
fn some_flights(edit rng: random.Rng) -> List<Flight> {
  if rng.below(20) == 0 { return [] }
  var flights = List<Flight>(), now = -1440, from: Text = base
  for left in reverse 0..1 + rng.below(4) {
    to = if left == 0 { cities[0] } else { cities[rng.below(3)] }
    departs = Instant { minute: now + some_minutes(edit rng, [8, 40][rng.below(2)]) }
    now = departs.minute + 60 + some_minutes(edit rng, 15)
    flights.push(catered(edit rng, Flight { from, to, departs, arrives: Instant { minute: now } }))
    from = to
  }

  flights
}

// The same route, on which each flight is at least as late as the one before.
fn delayed(edit rng: random.Rng, planned: [Flight]) -> List<Flight> {
  var flights = List<Flight>(), delay = 0
  for flight in planned {
    delay += some_minutes(edit rng, [1, 4, 26][rng.below(3)])
    departs = Instant { minute: flight.departs.minute + delay }
    arrives = Instant { minute: flight.arrives.minute + delay }
    flights.push(catered(edit rng, Flight { from: flight.from, to: flight.to, departs, arrives }))
  }

  flights
}

fn catered(edit rng: random.Rng, take flight: Flight) -> Flight {
  for meal in kinds[..2] {
    minute = min(flight.departs.minute + some_minutes(edit rng, 10), flight.arrives.minute)
    if rng.below(3) == 0 {
      flight.meals.push(MealAboard { meal, at: Instant { minute } })
    }

    if rng.below(4) == 0 { flight.hotel_meals.push(meal) }
  }

  flight
}
