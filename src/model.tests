// A slow model of a whole statement. It follows NOTES.md and lives through a trip one minute at a
// time. It must use none of the library's logic, or one slip would change both.
import time
import ./clock { LocalTime, Offset, OffsetTable }
import ./itinerary { Flight, Trip }
import ./policy { Tables }
import ./random_trips

// These have the fields of the JSON that's printed.
pub data Span { kind: Text, city: Text, start: Text, end: Text }

pub data Line {
  date: Text,
  kind: Text,
  span: Text,
  minutes: Int,
  amount: Text,
  basis: Text,
  moved_from: Text?,
}

pub data Unearned { city: Text, date: Text, kind: Text, minutes: Int, reason: Text }
pub data Totals { as_planned: Text, moved: Text, added: Text, protected: Text, total: Text }

// A unit is a ten-thousandth of the currency.
pub data Payment { currency: Text, city: Text, units: Int, moment: Int, line: Line }

pub data Statement {
  planned_spans: List<Span>,
  actual_spans: List<Span>,
  payments: List<Payment> = [],
  unearned: List<Unearned> = [],
}

pub fn statement(tables: Tables, trip: Trip) -> Statement {
  planned = stays_of(tables, trip.base, trip.planned)
  actual = stays_of(tables, trip.base, trip.actual)
  var expected = Statement {
    planned_spans: planned.map(stay => span_of(tables, stay)),
    actual_spans: actual.map(stay => span_of(tables, stay)),
  }

  for kind in random_trips.kinds {
    expected.settle(
      tables,
      live(tables, trip.planned, planned, kind),
      live(tables, trip.actual, actual, kind),
    )
  }

  expected
}

type Activity = duty | layover | home

// A run of minutes that are spent in one way, after `landed` flights.
data Stay { activity: Activity, landed: Int, city: Text, start: Int, end: Int }

fn stays_of(tables: Tables, base: Str, flights: [Flight]) -> List<Stay> {
  if flights.is_empty() { return [] }
  duty = tables.duty
  var stays = List<Stay>()
  first_report = flights[0].departs.minute - duty.report_minutes
  last_release = flights[flights.size - 1].arrives.minute + duty.release_minutes
  for minute in first_report..last_release {
    landed = flights.count(flight => flight.arrives.minute <= minute)
    city: Str = if landed == 0 { base } else { flights[landed - 1].to }
    var activity = Activity.duty
    if 0 < landed < flights.size {
      release = flights[landed - 1].arrives.minute + duty.release_minutes
      report = flights[landed].departs.minute - duty.report_minutes
      if report - release >= duty.min_layover_minutes and release <= minute < report {
        activity = if city == base { :home } else { :layover }
      }
    }

    if stays.last() is some(last) and last.activity == activity and last.landed == landed {
      stays[stays.size - 1].end += 1
    } else {
      stays.push(Stay { activity, landed, city, start: minute, end: minute + 1 })
    }
  }

  stays
}

fn offset_at(clock: OffsetTable, minute: Int) -> Offset {
  clock.changes.last_where(change => change.at.minute <= minute)?.offset else clock.offset
}

fn span_of(tables: Tables, stay: Stay) -> Span {
  clock = tables.cities[stay.city].clock
  start = LocalTime { minute: stay.start, offset: offset_at(clock, stay.start) }
  end = LocalTime { minute: stay.end, offset: offset_at(clock, stay.end) }
  Span { kind: stay.activity.name, city: stay.city, start: "{start}", end: "{end}" }
}

// One minute that the crew spent inside a window.
data Tick { minute: Int, stay: Stay, opens: Int, length: Int, needed: Int }

fn ticks_of(tables: Tables, stay: Stay, kind: Str) -> List<Tick> {
  if stay.activity is :home or (kind == "overnight" and stay.activity is :duty) { return [] }
  city = tables.cities[stay.city]
  window = city.windows.get(kind) else return []
  length = (window.to.minute + 1440 - window.from.minute) % 1440
  var ticks = List<Tick>()
  for minute in stay.start..stay.end {
    elapsed = (minute + offset_at(city.clock, minute).minutes - window.from.minute).floor_mod(1440)
    if elapsed >= length { continue }
    ticks.push(Tick { minute, stay, opens: minute - elapsed, length, needed: window.min_minutes })
  }

  ticks
}

data Serving { at: Int, reason: Text }

// `named` is the tick whose city, span and date are shown. A serving has to be near the window of
// one of the `deciding` ticks. `reason` says why it isn't earned.
data Meal {
  ticks: List<Tick>,
  named: Tick,
  is_on_layover: Bool,
  deciding: List<Tick>,
  reason: Text?,
}

// All that one list of flights brings of one kind of allowance.
data Diary { kind: Text, meals: List<Meal>, servings: List<Serving> }

// The breaks whose hotel has this meal, however short they are and wherever they're spent.
fn hotel_stays(tables: Tables, flights: [Flight], kind: Str) -> List<Stay> {
  var stays = List<Stay>()
  for landed in 1..flights.size {
    flight = flights[landed - 1]
    if not flight.hotel_meals.any(meal => meal == kind) { continue }
    start = flight.arrives.minute + tables.duty.release_minutes
    end = flights[landed].departs.minute - tables.duty.report_minutes
    stays.push(Stay { activity: :layover, landed, city: flight.to, start, end })
  }

  stays
}

fn live(tables: Tables, flights: [Flight], stays: [Stay], kind: Str) -> Diary {
  var servings = List<Serving>(), groups = List<List<Tick>>()
  for meal in flights.flat_map(flight => flight.meals) {
    if meal.meal == kind {
      servings.push(Serving { at: meal.at.minute, reason: "provided_aboard" })
    }
  }

  for stay in hotel_stays(tables, flights, kind) {
    at_hotel = ticks_of(tables, stay, kind)
    for opens, window in at_hotel.group_by(tick => tick.opens) {
      if at_hotel.count(tick => (tick.opens - opens).abs() < 720) < window[0].needed { continue }
      servings.push(Serving { at: opens + window[0].length / 2, reason: "provided_by_hotel" })
    }
  }

  ticks = stays.flat_map(stay => ticks_of(tables, stay, kind)).sorted_by(tick => tick.opens)
  firsts = first_openings(Set.of(ticks.map(tick => tick.opens)).keys())
  for index, tick in ticks {
    if firsts.has(tick.opens) and (index == 0 or ticks[index - 1].opens != tick.opens) {
      groups.push([])
    }

    groups[groups.size - 1].push(tick)
  }

  servings.sort_by(serving => serving.at)
  Diary { kind, meals: groups.map(group => meal_of(group, servings)), servings }
}

// Takes the moments at which windows open, in order, and returns those that begin a meal.
fn first_openings(all: [Int]) -> List<Int> {
  first = all.first() else return []
  near = all.filter(opens => opens - first < 720)
  if near == all { return [first] }
  gaps = List.filled_by(near.size, i => (all[i + 1] - all[i], i + 1))
  (_, next) = gaps.sorted()[gaps.size - 1]
  [first] + first_openings(all[next..])
}

fn meal_of(ticks: [Tick], servings: [Serving]) -> Meal {
  resting = ticks.filter(tick => tick.stay.activity is :layover)
  layovers = resting.group_by(tick => tick.stay.start).values()
  long_enough = layovers.filter(layover => layover.size >= layover[0].needed)
  if not long_enough.is_empty() {
    deciding = biggest(long_enough)
    return Meal {
      ticks,
      named: deciding[0],
      is_on_layover: true,
      deciding,
      reason: served_as(deciding, servings),
    }
  }

  is_enough = ticks.any(tick => tick.needed <= ticks.size)
  eligible = ticks.filter(tick => tick.needed <= ticks.size or not is_enough)
  in_city = biggest(eligible.group_by(tick => tick.stay.city).values())
  in_stay = biggest(in_city.group_by(tick => tick.stay.start).values())
  shortfall: Text? = if is_enough { none } else { "too_short" }
  Meal {
    ticks,
    named: in_stay[0],
    is_on_layover: false,
    deciding: ticks,
    reason: served_as(ticks, servings) else shortfall,
  }
}

fn biggest(groups: [List<Tick>]) -> List<Tick> {
  best =
    groups.max_by(group => (group.size, group.map(tick => tick.minute).sorted()[group.size - 1]))
  best else panic("a meal has a tick")
}

fn served_as(ticks: [Tick], servings: [Serving]) -> Text? {
  for tick in ticks {
    middle = F64(tick.opens) + F64(tick.length) / 2
    for serving in servings {
      if 0 <= serving.at - tick.opens < tick.length or (F64(serving.at) - middle).abs() < 360 {
        return serving.reason
      }
    }
  }

  none
}

// The indexes of a planned meal and an actual one that could stand for it.
data Match { planned: Int, actual: Int, gaps: (Int, Int) }

fn matches_of(planned: [Meal], actual: Diary) -> List<Match> {
  var possible = List<Match>(), chosen = List<Match>()
  for i, promised in planned {
    is_still_owed = promised.is_on_layover and served_as(promised.deciding, actual.servings) is none
    for j, meal in actual.meals {
      if is_still_owed and meal.reason is not none { continue }
      gaps = (closest_gap(promised, meal), (promised.named.opens - meal.named.opens).abs())
      is_first = meal.named.opens < promised.named.opens
      if (gaps.0 < 720 or (gaps.0 == 720 and is_first)) and meal.reason != "too_short" {
        possible.push(Match { planned: i, actual: j, gaps })
      }
    }
  }

  loop {
    best = possible.min_by(each => (each.gaps, each.planned, each.actual)) else return chosen
    chosen.push(best)
    possible.retain(each => each.planned != best.planned and each.actual != best.actual)
  }
}

fn closest_gap(a: Meal, b: Meal) -> Int {
  others = openings(b)
  gaps = openings(a).flat_map(one => others.map(other => (one - other).abs()))
  gaps.min() else panic("a meal has a tick")
}

fn openings(meal: Meal) -> List<Int> {
  var all = meal.ticks.map(tick => tick.opens)
  all.dedup()
  all
}

fn Statement.settle(edit self, tables: Tables, planned: Diary, actual: Diary) {
  kind = actual.kind
  promised = planned.meals.filter(meal => meal.reason != "too_short")
  matches = matches_of(promised, actual).filter(each => promised[each.planned].reason is none)
  for index, meal in actual.meals {
    if meal.reason is some(reason) {
      @unearned.push(unearned(tables, kind, meal, reason))
    } else if matches.first_where(each => each.actual == index) is some(found) {
      @payments += replacing(tables, actual, promised[found.planned], meal)
    } else {
      @payments.push(payment(tables, kind, meal, "added"))
    }
  }

  for index, meal in promised {
    if meal.reason is not none or matches.any(each => each.planned == index) { continue }
    match served_as(meal.deciding, actual.servings) {
      some(reason) => @unearned.push(unearned(tables, kind, meal, reason))
      none => @payments.push(payment(tables, kind, meal, "protected"))
    }
  }
}

// What's paid for an earned meal that stands for a planned one.
fn replacing(tables: Tables, actual: Diary, promised: Meal, meal: Meal) -> List<Payment> {
  (kind, from) = (actual.kind, promised.named.stay.city)
  if from == meal.named.stay.city { return [payment(tables, kind, meal, "as_planned")] }
  moved = payment(tables, kind, meal, "moved", moved_from: from)
  top_up = payment(tables, kind, promised, "protected_rate", less: moved.units)
  is_owed = (top_up.currency == moved.currency or moved.units == 0) and top_up.units > 0
  if is_owed and served_as(promised.deciding, actual.servings) is none {
    [moved, top_up]
  } else {
    [moved]
  }
}

fn payment(
  tables: Tables,
  kind: Str,
  meal: Meal,
  basis: Str,
  moved_from: Text? = none,
  less: Int = 0,
) -> Payment {
  stay = meal.named.stay
  city = tables.cities[stay.city]
  units = city.rates[kind].units - less
  line = Line {
    date: date_of(tables, meal.named),
    kind,
    span: stay.activity.name,
    minutes: meal.ticks.size,
    amount: written(units, city.currency),
    basis,
    moved_from,
  }

  moment = moment_of(tables, kind, meal.named)
  Payment { currency: city.currency, city: stay.city, units, moment, line }
}

// The first minute of the tick's window, for someone who had been in its city all along.
fn moment_of(tables: Tables, kind: Str, tick: Tick) -> Int {
  stay = Stay { ..tick.stay, activity: :layover, start: tick.opens - 1440, end: tick.minute + 1 }
  first = ticks_of(tables, stay, kind).first_where(each => (each.opens - tick.opens).abs() < 720)
  first?.minute else panic("the tick itself is in its window")
}

fn unearned(tables: Tables, kind: Str, meal: Meal, reason: Str) -> Unearned {
  date = date_of(tables, meal.named)
  Unearned { city: meal.named.stay.city, date, kind, minutes: meal.ticks.size, reason }
}

// The date on which the tick's window opened, on the side of the date line where the city was then.
fn date_of(tables: Tables, tick: Tick) -> Text {
  clock = tables.cities[tick.stay.city].clock
  (then, now) = (offset_at(clock, tick.opens).minutes, offset_at(clock, tick.minute).minutes)
  wall = tick.opens + if (then - now).abs() > 720 { then } else { now }
  "{time.Date.from_day_number(wall.floor_div(1440))}"
}

pub fn totals(payments: [Payment], currency: Str) -> Totals {
  Totals {
    as_planned: written(units_of(payments, "as_planned"), currency),
    moved: written(units_of(payments, "moved"), currency),
    added: written(units_of(payments, "added"), currency),
    protected: written(
      units_of(payments, "protected") + units_of(payments, "protected_rate"),
      currency,
    ),
    total: written(payments.sum(each => each.units), currency),
  }
}

fn units_of(payments: [Payment], basis: Str) -> Int {
  payments.filter(each => each.line.basis == basis).sum(each => each.units)
}

// Random trips are paid in yen and dollars.
fn written(units: Int, currency: Str) -> Text {
  whole = units / 10_000
  if currency == "JPY" { "{whole}" } else { "{whole}.{(units / 100 % 100).zero_pad(2)}" }
}
