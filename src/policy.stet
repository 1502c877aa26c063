// What the allowance team sets: the length of a duty, local windows, and each city's clock and
// rates.
import json { Json }
import ./clock { OffsetTable, TimeOfDay, day }
import ./money { Currency, Rate }

// The name of a city, a meal or a trip.
pub type Name = Text where not it.is_blank(), "can't be blank"

// Each kind of allowance has a name. This one is the night's, and any other is a meal's.
pub const overnight = "overnight"

// A stretch of local time that comes each day, and the minutes of it that have to be covered. It
// doesn't include `to`, and runs past midnight if that is before `from`.
pub data Window { from: TimeOfDay, to: TimeOfDay, min_minutes: Int }
  where 1 <= min_minutes <= (to.minute - from.minute).floor_mod(day),
    "must have min_minutes from 1 to its own length"

pub fn Window.length(self) -> Int { (@to.minute - @from.minute).floor_mod(day) }

pub type Margin = Int where 0 <= it <= day

pub data DutyRules {
  report_minutes: Margin,    // A duty begins this long before its first departure.
  release_minutes: Margin,   // It ends this long after its last arrival.
  min_layover_minutes: Int,  // A shorter break than this is part of the duty.
} where min_layover_minutes >= 1, "must have min_layover_minutes of at least 1"

pub data CityTable {
  clock: OffsetTable,
  currency: Currency,
  rates: Map<Name, Rate>,
  windows: Map<Name, Window> = Map(),  // These add to the common windows, or replace them.
}

// The policy as it's supplied, before its parts have been checked against each other.
pub data Tables { duty: DutyRules, windows: Map<Name, Window>, cities: Map<Name, CityTable> }

pub Tables is Json

pub data Allowance { kind: Text, city: Text, window: Window, currency: Text, rate: Rate }
pub data City { clock: OffsetTable, allowances: List<Frozen<Allowance>> }

// A policy in which every city has a rate for each of its windows.
pub type Policy { pub readonly duty: DutyRules, cities: Map<Text, City> }

pub type PolicyError =
  | no_rate(city: Text, kind: Text)
  | no_window(city: Text, kind: Text)
  | unpayable_rate(city: Text, kind: Text)

pub PolicyError is Shown {
  fn text(self) -> Text {
    match self {
      :no_rate(city, kind) => "{city} has no rate for {kind}"
      :no_window(city, kind) => "{city} has a rate for {kind}, but no window"
      :unpayable_rate(city, kind) => "{city}'s rate for {kind} has more decimals than its currency"
    }
  }
}

pub fn Policy.new(tables: Tables) -> Policy {
  var cities = Map<Text, City>()
  for name, supplied in tables.cities { cities[name] = city_of(name, supplied, tables.windows) }
  Policy { duty: tables.duty, cities }
}

fn city_of(name: Str, supplied: CityTable, common: Map<Name, Window>) -> City {
  var windows = copy common
  for kind, window in supplied.windows { windows[kind] = window }
  for kind, rate in supplied.rates {
    if not windows.has(kind) { fail PolicyError.no_window(name, kind) }
    if not money.is_payable(rate, supplied.currency) { fail PolicyError.unpayable_rate(name, kind) }
  }

  allowances = windows.map((kind, window) => {
    rate = supplied.rates.get(kind) else fail PolicyError.no_rate(name, kind)
    Frozen.of(Allowance { kind, city: name, window, currency: supplied.currency, rate })
  })

  City { clock: supplied.clock, allowances }
}

pub fn Policy.city(self, name: Str) -> read City? { @cities.get(name) }

// Returns true if some city has a meal of this name.
pub fn Policy.has_meal(self, name: Str) -> Bool {
  name != overnight and @cities.any((_, city) => city.allowances.any(each => each.kind == name))
}
