// Decides which sittings one list of flights earns, and which span earns each.
import ./clock { Minute, day }
import ./coverage { Cover, Sitting }
import ./itinerary { Flight, Span }
import ./policy { Policy }

pub type Provider = aboard | hotel
pub data Serving { meal: Text, at: Minute, by: Provider }

// The meals that a crew was given, in order of time.
pub type Servings { pub readonly all: List<Serving> }
  claim every later in 0..@all.size {
    every earlier in 0..later { @all[earlier].at <= @all[later].at }
  }

pub fn Servings.new(all: [Serving]) -> Servings {
  claim every serving in all { result.all.has(serving) }

  Servings { all: all.sorted_by(serving => serving.at) }
}

// The meal was served in its window, or less than six hours from the window's middle.
pub spec fn feeds(serving: Serving, cover: Cover) -> Bool {
  opens = cover.opens
  closes = opens + cover.allowance.window.length()
  serving.meal == cover.allowance.kind
    and (opens <= serving.at < closes or (2 * serving.at - opens - closes).abs() < 2 * 6 * 60)
}

pub spec fn is_provided(sitting: Sitting, servings: Servings) -> Bool {
  any cover in sitting.covers {
    any serving in servings.all { feeds(serving, cover) }
  }
}

// Cabin service keeps no city's hours, so a meal counts this far from the middle of its window.
const serving_reach = 360

fn Servings.provider_for(self, cover: Cover) -> Provider? {
  claim (result is not none) == any serving in @all { feeds(serving, cover) }

  length = cover.allowance.window.length()
  start = cover.opens + min(0, length / 2 - serving_reach + 1)
  end = cover.opens + max(length, length.ceil_div(2) + serving_reach)
  first = @all.partition_point(serving => serving.at < start)
  for index in first..@all.size {
    serving = @all[index]
    if serving.at >= end { break }
    if serving.meal == cover.allowance.kind { return serving.by }
  }

  none
}

pub fn Servings.provider_of(self, sitting: Sitting) -> Provider? {
  claim (result is not none) == is_provided(sitting, self)

  for cover in sitting.covers {
    if @provider_for(cover) is some(provider) { return provider }
  }

  none
}

pub type Outcome = earned | provided(Provider) | too_short

// `credited` is the cover whose span and city the sitting belongs to, and `minutes` counts them
// all.
pub data Verdict { sitting: Sitting, credited: Cover, minutes: Int, outcome: Outcome }

pub fn judge(sitting: Sitting, servings: Servings) -> Verdict {
  spec covered = sitting.covers.sum(cover => cover.minutes)
  spec is_enough = any cover in sitting.covers { covered >= cover.allowance.window.min_minutes }

  claim (result.outcome is :earned) == (is_enough and not is_provided(sitting, servings))
  claim (result.outcome is :provided(_)) == is_provided(sitting, servings)
  claim result.sitting == sitting and result.minutes == covered

  // No city pays for a meal that the crew had no part of there, or that is under its own minimum.
  claim sitting.covers.has(result.credited)
  claim if result.outcome is :earned { covered >= result.credited.allowance.window.min_minutes }

  minutes = sitting.covers.sum(cover => cover.minutes)
  met = sitting.covers.filter(cover => minutes >= cover.allowance.window.min_minutes)
  credited = if met.is_empty() { largest(sitting.covers) } else { largest(met) }

  // Being provided comes first. A meal that's only too short leaves its planned one protected.
  outcome: Outcome = match servings.provider_of(sitting) {
    some(by) => :provided(by)
    none if met.is_empty() => :too_short
    none => :earned
  }

  Verdict { sitting, credited, minutes, outcome }
}

// Picks the city with the most minutes, and then its span with the most. A tie goes to the later.
fn largest(covers: [Cover]) -> Cover {
  claim covers.has(result)

  best = covers.max_by(cover => {
    in_city = covers.filter(other => other.allowance.city == cover.allowance.city)
    in_span = covers.filter(other => other.span == cover.span)
    (weight(in_city), weight(in_span))
  })

  best else panic("a sitting has a cover")
}

// Returns the covers' minutes, and the last span that they're in.
fn weight(covers: [Cover]) -> (Int, Int) {
  last_span = covers.map(cover => cover.span).max() else panic("a cover is in its own group")
  (covers.sum(cover => cover.minutes), last_span)
}

pub type Assessment {
  pub readonly spans: List<Span>,
  pub readonly servings: Servings,
  pub readonly verdicts: List<Verdict>,
}
  claim every verdict in @verdicts {
    if verdict.outcome is :earned {
      verdict.minutes >= verdict.credited.allowance.window.min_minutes
        and not is_provided(verdict.sitting, @servings)
    }
  }

// Judges every sitting that the flights cover. Those of each kind are in order of time.
pub fn assess(policy: Policy, base: Str, flights: [Flight]) -> Assessment {
  spans = itinerary.cut_spans(policy, base, flights)
  covers = coverage.find_covers(policy, spans)
  servings = Servings(served_aboard(flights) + served_by_hotels(spans, covers))
  by_kind = covers.group_by(cover => cover.allowance.kind)
  sittings = by_kind.values().flat_map(group => coverage.group_sittings(group))
  Assessment { spans, servings, verdicts: sittings.map(sitting => judge(sitting, servings)) }
}

fn served_aboard(flights: [Flight]) -> List<Serving> {
  meals = flights.flat_map(flight => flight.meals)
  meals.map(served => Serving { meal: served.meal, at: served.at.minute, by: :aboard })
}

// A hotel is taken to serve in the middle of each window that its layover touches.
fn served_by_hotels(spans: [Span], covers: [Cover]) -> List<Serving> {
  included =
    covers.filter(cover => spans[cover.span].hotel_meals.any(meal => meal == cover.allowance.kind))
  included.map(cover => {
    at = cover.opens + cover.allowance.window.length() / 2
    Serving { meal: cover.allowance.kind, at, by: :hotel }
  })
}
