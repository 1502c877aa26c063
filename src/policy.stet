// What the allowance team sets: the length of a duty, local windows, and each city's clock and
// rates.
part proofs/policy

import json { Json }
import ./clock { OffsetTable, TimeOfDay, day }
import ./money { Currency, Rate }

// The name of a city, a meal, a trip or a crew member.
pub type Name = Text where not it.is_blank(), "can't be blank"

pub spec fn all_differ(names: [Name]) -> Bool {
  every j in 0..names.size {
    every i in 0..j { names[i] != names[j] }
  }
}

pub fn first_repeat(names: [Name]) -> Name? {
  claim (result is none) == all_differ(names)

  var seen = Set<Name>()
  for index, name in names {
    invariant every each: Name {
      seen.has(each) == any i in 0..index { names[i] == each }
    }

    if seen.has(name) { return name }
    seen.add(name)
  }

  none
}

// Each kind of allowance has a name. This one is the night's, and any other is a meal's.
pub const overnight = "overnight"

// A stretch of local time that comes each day, and the minutes of it that have to be covered. It
// doesn't include `to`, and runs past midnight if that is before `from`.
pub data Window { from: TimeOfDay, to: TimeOfDay, min_minutes: Int }
  where 1 <= min_minutes <= (to.minute - from.minute).floor_mod(day),
    "must have min_minutes from 1 to its own length"

pub fn Window.length(self) -> Int { (@to.minute - @from.minute).floor_mod(day) }

// A window that runs past midnight and is longer than this has to be the night's.
const max_late_meal_hours = 6

pub type Margin = Int where 0 <= it <= day

pub data DutyRules {
  report_minutes: Margin,    // A duty begins this long before its first departure.
  release_minutes: Margin,   // It ends this long after its last arrival.
  min_layover_minutes: Int,  // A shorter break than this is part of the duty.
} where min_layover_minutes >= 1, "must have min_layover_minutes of at least 1"

pub data CityTable {
  clock: OffsetTable,
  currency: Currency,
  rates: Map<Name, Rate>,
  windows: Map<Name, Window> = Map(),  // These add to the common windows, or replace them.
}

// The policy as it's supplied, before its parts have been checked against each other.
pub data Tables { duty: DutyRules, windows: Map<Name, Window>, cities: Map<Name, CityTable> }

pub Tables is Json

pub data Allowance { kind: Text, city: Text, window: Window, currency: Text, rate: Rate }
pub data City { clock: OffsetTable, allowances: List<Frozen<Allowance>> }

// A policy in which every city has a rate for each of its windows.
pub type Policy { pub readonly duty: DutyRules, cities: Map<Text, City> }
  claim every _, city in @cities { city.has_each_kind_once() }

pub spec fn City.has_each_kind_once(self) -> Bool {
  every i in 0..@allowances.size {
    every j in 0..i { @allowances[i].kind != @allowances[j].kind }
  }
}

// The city has the supplied clock, and an allowance at the supplied rate for each of its windows.
spec fn City.is_made_from(self, name: Str, supplied: CityTable, common: Map<Name, Window>) -> Bool {
  @clock == supplied.clock
    and (every each in @allowances {
      each.city == name
        and each.currency == supplied.currency
        and supplied.rates.get(each.kind) == each.rate
        and (supplied.windows.get(each.kind) else common.get(each.kind)) == each.window
    })
    and (every kind: Name {
      if supplied.windows.has(kind) or common.has(kind) {
        any each in @allowances { each.kind == kind }
      }
    })
}

pub type PolicyError =
  | no_rate(city: Text, kind: Text)
  | no_window(city: Text, kind: Text)
  | unpayable_rate(city: Text, kind: Text)
  | meal_all_night(city: Text?, kind: Text)  // A common window has no city.

pub PolicyError is Shown {
  fn text(self) -> Text {
    match self {
      :no_rate(city, kind) => "{city} has no rate for {kind}"
      :no_window(city, kind) => "{city} has a rate for {kind}, but no window"
      :unpayable_rate(city, kind) => "{city}'s rate for {kind} has more decimals than its currency"
      :meal_all_night(city, kind) => {
        whose = if city is some(name) { "{name}'s" } else { "the" }
        fault = "runs past midnight and lasts more than {max_late_meal_hours} hours"
        "{whose} window for {kind} {fault}, which only {overnight} may do"
      }
    }
  }
}

// The city has a rate for just the windows that it has, and each can be paid in its currency.
spec fn CityTable.is_complete(self, common: Map<Name, Window>) -> Bool {
  (every kind: Name { @rates.has(kind) == (@windows.has(kind) or common.has(kind)) })
    and (every _, rate in @rates { money.is_payable(rate, @currency) })
}

// A meal's minutes before and after midnight come to 6 hours at most, if it has some of each.
spec fn has_no_meal_all_night(windows: Map<Name, Window>) -> Bool {
  every kind, window in windows {
    if kind != "overnight" and 0 < window.to.minute < window.from.minute {
      (24 * 60 - window.from.minute) + window.to.minute <= 6 * 60
    }
  }
}

pub fn Policy.new(tables: Tables) -> Policy {
  claim succeeds
    == (has_no_meal_all_night(tables.windows) and every _, supplied in tables.cities {
      has_no_meal_all_night(supplied.windows) and supplied.is_complete(tables.windows)
    })

  claim if succeeds {
    result.duty == tables.duty
      and (every name, supplied in tables.cities {
        result.city(name) is some(city) and city.is_made_from(name, supplied, tables.windows)
      })
  }

  check_windows(tables.windows, none)
  var cities = Map<Text, City>()
  for name, supplied in tables.cities {
    check_windows(supplied.windows, name)
    cities[name] = city_of(name, supplied, tables.windows)
  }

  Policy { duty: tables.duty, cities }
}

// A misspelled night, or 02:00 for 14:00, would otherwise pay for meals that nobody earned.
fn check_windows(windows: Map<Name, Window>, city: Str?) {
  claim succeeds == has_no_meal_all_night(windows)

  for kind, window in windows {
    is_past_midnight = window.from.minute + window.length() > day
    if kind != overnight and is_past_midnight and window.length() > max_late_meal_hours * 60 {
      fail PolicyError.meal_all_night(city, kind)
    }
  }
}

fn city_of(name: Str, supplied: CityTable, common: Map<Name, Window>) -> City {
  claim succeeds == supplied.is_complete(common)
  claim if succeeds { result.is_made_from(name, supplied, common) }
  claim if succeeds { result.has_each_kind_once() }

  var windows = copy common
  for kind, window in supplied.windows {
    invariant every each: Name {
      windows.get(each)
        == if _rest.has(each) {
          common.get(each)
        } else {
          supplied.windows.get(each) else common.get(each)
        }
    }

    windows[kind] = window
  }

  for kind, rate in supplied.rates {
    if not windows.has(kind) { fail PolicyError.no_window(name, kind) }
    if not money.is_payable(rate, supplied.currency) { fail PolicyError.unpayable_rate(name, kind) }
  }

  allowances = windows.map((kind, window) => {
    rate = supplied.rates.get(kind) else fail PolicyError.no_rate(name, kind)
    Frozen.of(Allowance { kind, city: name, window, currency: supplied.currency, rate })
  })

  prove every each in allowances { windows.get(each.kind) == each.window }
  prove every kind, _ in windows {
    any each in allowances { each.kind == kind }
  }

  City { clock: supplied.clock, allowances }
}

pub fn Policy.city(self, name: Str) -> read City? { @cities.get(name) }

// Returns true if some city has a meal of this name.
pub fn Policy.has_meal(self, name: Str) -> Bool {
  name != overnight and @cities.any((_, city) => city.allowances.any(each => each.kind == name))
}

pub spec fn City.is_same_but_for_dates(self, other: City) -> Bool {
  @allowances == other.allowances and @clock.is_same_but_for_dates(other.clock)
}

// The policies differ only in which side of the date line each city is on, from each change on.
pub spec fn Policy.is_same_but_for_dates(self, other: Policy) -> Bool {
  @duty == other.duty
    and (every name: Text {
      if @city(name) is some(city) {
        other.city(name) is some(moved) and city.is_same_but_for_dates(moved)
      } else {
        other.city(name) is none
      }
    })
}
