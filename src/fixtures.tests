// Helpers that several modules' tests share.
import json
import time
import ./checks
import ./clock { Instant, TimeOfDay }
import ./earning { Assessment }
import ./itinerary { Flight, MealAboard, Span, SpanKind, Trip }
import ./ledger { Due, Ledger }
import ./money { Amount }
import ./order
import ./policy { Allowance, Name, Policy, Tables, Window }

pub const policy_json: Str = embed "../examples/policy.json"
pub const trips_json: Str = embed "../examples/trips.json"
pub const diversion_json: Str = embed "../examples/diversion.json"
pub const idle_trip = `{"id": "A", "base": "SYD", "planned": [], "actual": []}`

pub fn policy_from(text: Str) -> Policy { Policy.new(json.decode_strict<Tables>(text)) }

pub fn pacific() -> Policy { policy_from(policy_json) }

pub fn diversion() -> Trip { json.decode_strict<List<Trip>>(diversion_json)[0] }

pub fn instant(text: Str) -> Instant { Instant.read(text) else panic("not a time") }

// Reads a line such as "SYD 2027-03-02T11:00+11:00 LAX 2027-03-02T06:00-08:00". Further words are
// provided meals: "breakfast" at the hotel, or "lunch@2027-03-02T12:30+11:00" aboard.
fn flight(line: Str) -> Flight {
  words = line.words().list()
  var meals = List<MealAboard>(), hotel_meals = List<Name>()
  for word in words[4..] {
    match word.cut('@') {
      (meal, some(at)) => meals.push(MealAboard { meal, at: instant(at) })
      (meal, none) => hotel_meals.push(meal)
    }
  }

  (departs, arrives) = (instant(words[1]), instant(words[3]))
  Flight { from: words[0], to: words[2], departs, arrives, meals, hotel_meals }
}

pub fn flights(lines: [Str]) -> List<Flight> { lines.map(flight) }

// `assess` takes only flights that have been checked.
pub fn assessed(policy: Policy, base: Str, lines: [Str]) -> Assessment {
  route = flights(lines)
  checks.check_route(policy, base, route)
  earning.assess(policy, base, route)
}

pub fn amount(text: Str) -> Amount { Amount.read(text) else panic("not an amount") }

// Reads a line such as "A earned lunch 720 USD 28.50", where A is its trip and 720 its moment. With
// "720>750", it counts at 750. Its city is LAX, unless another word names one.
fn due(line: Str) -> Due {
  words = line.words().list()
  [trip, basis, kind, minutes, currency, digits, ..] = words else panic("not a line")
  city = words.get(6) else "LAX"
  times = minutes.split('>').map(minute => minute.to_int() else panic("not a minute"))
  (moment, rate) = (times[0], amount(digits))
  window = Window { from: TimeOfDay { minute: 0 }, to: TimeOfDay { minute: 60 }, min_minutes: 60 }
  Due {
    trip,
    allowance: Frozen.of(Allowance { kind, city, window, currency, rate }),
    date: time.Date.from_day_number(moment.floor_div(1440)),
    moment,
    counts_at: times.get(1) else moment,
    is_protected: basis == "protected",
    amount: rate,
  }
}

// Puts the lines in order, for a member who lists their trips as they first appear here.
pub fn dues(lines: [Str]) -> List<Due> {
  by_trip = lines.map(due).group_by(each => each.trip)
  ledgers =
    Map.of(by_trip.entry_list(), own => (Text(own.key), Ledger { dues: own.value, absence: none }))
  order.in_order(by_trip.keys(), ledgers)
}

// Gives each line's trip and what's withheld from it, as in "A 0, B 28.5".
pub fn withheld_text(rows: [(Name, Amount)]) -> Text {
  rows.map(((trip, withheld)) => "{trip} {withheld.text().without_trailing_zeros()}").join(", ")
}

pub fn span(kind: SpanKind, city: Str, start: Str, end: Str) -> Span {
  Span { kind, city, start: instant(start).minute, end: instant(end).minute }
}
