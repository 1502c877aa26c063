// Decides which sittings one list of flights earns, and which span earns each.
part proofs/earning

import ./clock { Minute, day }
import ./coverage { Cover }
import ./grouping { Sitting }
import ./hotel
import ./itinerary { Flight, Span }
import ./policy { DutyRules, Policy }

pub type Provider = aboard | hotel
pub data Serving { meal: Text, at: Minute, by: Provider }

// The meals that a crew was given, in order of time.
pub type Servings { pub readonly all: List<Serving> }
  claim every later in 0..@all.size {
    every earlier in 0..later { @all[earlier].at <= @all[later].at }
  }

pub fn Servings.new(all: [Serving]) -> Servings {
  claim is_permutation(result.all, all)

  Servings { all: all.sorted_by(serving => serving.at) }
}

// The meal was served in its window, or less than six hours from the window's middle.
pub spec fn feeds(serving: Serving, cover: Cover) -> Bool {
  opens = cover.opens
  closes = opens + cover.allowance.window.length()
  serving.meal == cover.allowance.kind
    and (opens <= serving.at < closes or (2 * serving.at - opens - closes).abs() < 2 * 6 * 60)
}

pub spec fn is_provided(verdict: Verdict, servings: Servings) -> Bool {
  if verdict.is_layover_meal { return verdict.is_served_there(servings) }
  any cover in verdict.sitting.covers {
    any serving in servings.all { feeds(serving, cover) }
  }
}

// Cabin service keeps no city's hours, so a meal counts this far from the middle of its window.
const serving_reach = 360

fn Servings.provider_for(self, cover: Cover) -> Provider? {
  claim (result is not none) == any serving in @all { feeds(serving, cover) }

  length = cover.allowance.window.length()
  start = cover.opens + min(0, length / 2 - serving_reach + 1)
  end = cover.opens + max(length, length.ceil_div(2) + serving_reach)
  first = @all.partition_point(serving => serving.at < start)
  for index in first..@all.size {
    serving = @all[index]
    if serving.at >= end { break }
    if serving.meal == cover.allowance.kind { return serving.by }
  }

  none
}

pub fn Servings.provider_of(self, verdict: Verdict) -> Provider? {
  claim (result is not none) == is_provided(verdict, self)

  for cover in verdict.sitting.covers {
    if verdict.is_layover_meal and cover.span != verdict.credited.span { continue }
    if @provider_for(cover) is some(provider) { return provider }
  }

  none
}

pub type Outcome = earned | provided(Provider) | too_short

// `credited` is the cover whose span and city the sitting belongs to, and `minutes` counts them
// all. It's a layover meal if that span is a layover that has enough of them by itself.
pub data Verdict {
  sitting: Sitting,
  credited: Cover,
  minutes: Int,
  is_layover_meal: Bool,
  outcome: Outcome,
}

// The sitting is earned exactly when its minutes reach a minimum, and it wasn't provided.
spec fn Verdict.is_right(self, spans: [Span], servings: Servings) -> Bool {
  is_enough = any cover in @sitting.covers { @minutes >= cover.allowance.window.min_minutes }
  eligible = @sitting.covers.filter(cover => @minutes >= cover.allowance.window.min_minutes)
  @minutes == @sitting.covers.sum(cover => cover.minutes)
    and (@outcome is :earned) == (is_enough and not is_provided(self, servings))
    and (@outcome is :provided(_)) == is_provided(self, servings)
    // No city pays for a meal that the crew had no part of there, or that is under its own minimum.
    and @sitting.covers.has(@credited)
    and (@outcome is not :earned or @minutes >= @credited.allowance.window.min_minutes)
    and @is_layover_meal == @has_layover_in(spans)
    // For any other meal, no city whose minimum is met has more minutes than the one that pays.
    and (@is_layover_meal
      or (every cover in eligible {
        minutes_in_city(eligible, cover) <= minutes_in_city(eligible, @credited)
      }))
}

spec fn minutes_in_span(covers: [Cover], span: Int) -> Int {
  covers.filter(cover => cover.span == span).sum(cover => cover.minutes)
}

// The cover's span is a layover whose minutes of the meal reach its city's minimum by themselves.
spec fn is_enough_alone(cover: Cover, covers: [Cover], spans: [Span]) -> Bool {
  spans.get(cover.span) is some(span)
    and span.kind is :layover
    and minutes_in_span(covers, cover.span) >= cover.allowance.window.min_minutes
}

pub spec fn Verdict.has_layover_in(self, spans: [Span]) -> Bool {
  any cover in @sitting.covers { is_enough_alone(cover, @sitting.covers, spans) }
}

// A serving is in or near the window of the span that's credited.
pub spec fn Verdict.is_served_there(self, servings: Servings) -> Bool {
  any cover in @sitting.covers {
    cover.span == @credited.span and (any serving in servings.all { feeds(serving, cover) })
  }
}

// Of the layovers that are enough, this one has the most minutes, or is the later in a tie.
spec fn is_best_layover(best: Cover, covers: [Cover], spans: [Span]) -> Bool {
  most = minutes_in_span(covers, best.span)
  is_enough_alone(best, covers, spans)
    and (every cover in covers {
      if is_enough_alone(cover, covers, spans) {
        minutes_in_span(covers, cover.span) < most
          or (minutes_in_span(covers, cover.span) == most and cover.span <= best.span)
      }
    })
}

// A layover meal belongs to its layover, and is earned unless it's served there.
spec fn Verdict.keeps_to_its_layover(self, spans: [Span], servings: Servings) -> Bool {
  if not @has_layover_in(spans) { return true }
  is_best_layover(@credited, @sitting.covers, spans)
    and (@outcome is :earned) != @is_served_there(servings)
}

pub fn judge(sitting: Sitting, spans: [Span], servings: Servings) -> Verdict {
  claim result.sitting == sitting and result.is_right(spans, servings)
  claim result.keeps_to_its_layover(spans, servings)

  minutes = sitting.covers.sum(cover => cover.minutes)
  met = sitting.covers.filter(cover => minutes >= cover.allowance.window.min_minutes)
  layover = best_layover(sitting.covers, spans)
  is_layover_meal = layover is not none
  credited = layover else if met.is_empty() { largest(sitting.covers) } else { largest(met) }
  outcome: Outcome = if met.is_empty() { :too_short } else { :earned }
  var verdict = Verdict { sitting, credited, minutes, is_layover_meal, outcome }

  // Being provided outranks being too short, which would leave a planned meal protected.
  if servings.provider_of(verdict) is some(by) { verdict.outcome = :provided(by) }
  verdict
}

// Of the layovers that have enough minutes by themselves, picks the one with the most. A tie goes
// to the later.
fn best_layover(covers: [Cover], spans: [Span]) -> Cover? {
  claim (result is not none) == any cover in covers { is_enough_alone(cover, covers, spans) }
  claim if result is some(best) { covers.has(best) and is_best_layover(best, covers, spans) }

  enough = covers.filter(cover => {
    spans[cover.span].kind is :layover
      and span_minutes(covers, cover.span) >= cover.allowance.window.min_minutes
  })

  enough.max_by(cover => (span_minutes(covers, cover.span), cover.span))
}

fn span_minutes(covers: [Cover], span: Size) -> Int {
  claim result == minutes_in_span(covers, span)

  covers.sum(cover => if cover.span == span { cover.minutes } else { 0 })
}

spec fn minutes_in_city(covers: [Cover], cover: Cover) -> Int {
  covers.filter(other => other.allowance.city == cover.allowance.city).sum(other => other.minutes)
}

// Picks the city with the most minutes, and then its span with the most. A tie goes to the later.
fn largest(covers: [Cover]) -> Cover {
  claim covers.has(result)
  claim every cover in covers {
    minutes_in_city(covers, cover) <= minutes_in_city(covers, result)
  }

  best = covers.max_by(cover => {
    in_city = covers.filter(other => other.allowance.city == cover.allowance.city)
    in_span = covers.filter(other => other.span == cover.span)
    (weight(in_city), weight(in_span))
  })

  best else panic("a sitting has a cover")
}

// Returns the covers' minutes, and the last span that they're in.
fn weight(covers: [Cover]) -> (Int, Int) {
  last_span = covers.map(cover => cover.span).max() else panic("a cover is in its own group")
  (covers.sum(cover => cover.minutes), last_span)
}

pub type Assessment {
  pub readonly spans: List<Span>,
  pub readonly servings: Servings,
  pub readonly verdicts: List<Verdict>,
}
  claim every verdict in @verdicts { verdict.is_right(@spans, @servings) }
  claim every verdict in @verdicts { verdict.keeps_to_its_layover(@spans, @servings) }
  claim every verdict in @verdicts {
    @spans.get(verdict.credited.span) is some(span) and verdict.credited.is_inside(span)
  }
  claim grouping.are_separate_meals(@verdicts.map(verdict => verdict.sitting))
  claim grouping.end_at_widest_gaps(@verdicts.map(verdict => verdict.sitting), @covers())

spec fn Assessment.covers(self) -> [Cover] {
  grouping.all_covers(@verdicts.map(verdict => verdict.sitting))
}

spec fn Assessment.has_servings_of(self, policy: Policy, flights: [Flight]) -> Bool {
  every serving: Serving {
    @servings.all.has(serving)
      == (is_served_aboard(serving, flights) or is_served_by_hotel(serving, policy, flights))
  }
}

// The spans, windows and servings are exactly those of these flights.
spec fn Assessment.is_of(self, policy: Policy, base: Str, flights: [Flight]) -> Bool {
  itinerary.are_spans_of(@spans, policy.duty, base, flights)
    and coverage.are_covers_of(@covers(), policy, @spans)
    and @has_servings_of(policy, flights)
}

// Judges every sitting that the flights cover. Those of each kind are in order of time.
pub fn assess(policy: Policy, base: Str, flights: [Flight]) -> Assessment {
  proved require itinerary.is_route(policy, base, flights)
  claim result.is_of(policy, base, flights)

  spans = itinerary.cut_spans(policy, base, flights)
  covers = coverage.find_covers(policy, spans)
  judge_all(flights, spans, covers, served_by_hotels(policy, flights))
}

// This isn't given the policy, so no clock can affect it.
fn judge_all(
  flights: [Flight],
  take spans: List<Span>,
  covers: [Cover],
  by_hotels: [Serving],
) -> Assessment {
  proved require every cover in covers {
    spans.get(cover.span) is some(span) and cover.is_inside(span)
  }

  claim result.spans == old spans and is_permutation(result.covers(), covers)
  claim every serving: Serving {
    result.servings.all.has(serving)
      == (is_served_aboard(serving, flights) or by_hotels.has(serving))
  }

  servings = Servings(served_aboard(flights) + by_hotels)
  sittings = grouping.find_sittings(covers)
  verdicts = sittings.map(sitting => judge(sitting, spans, servings))
  prove verdicts.map(verdict => verdict.sitting) == sittings
  prove every verdict in verdicts { covers.has(verdict.credited) }
  proof grouping.widest_among_more(sittings, covers, grouping.all_covers(sittings))
  Assessment { spans, servings, verdicts }
}

spec fn is_served_aboard(serving: Serving, flights: [Flight]) -> Bool {
  serving.by is :aboard
    and (any flight in flights {
      any served in flight.meals {
        served.meal == serving.meal and served.at.minute == serving.at
      }
    })
}

fn served_aboard(flights: [Flight]) -> List<Serving> {
  claim every serving: Serving { result.has(serving) == is_served_aboard(serving, flights) }

  meals = flights.flat_map(flight => flight.meals)
  meals.map(served => Serving { meal: served.meal, at: served.at.minute, by: :aboard })
}

spec fn is_served_by_hotel(serving: Serving, policy: Policy, flights: [Flight]) -> Bool {
  any i in 1..flights.size {
    is_served_between(serving, policy, flights[i - 1], flights[i])
  }
}

fn served_by_hotels(policy: Policy, flights: [Flight]) -> List<Serving> {
  claim every serving: Serving {
    result.has(serving) == is_served_by_hotel(serving, policy, flights)
  }

  var servings = List<Serving>()
  for i in 1..flights.size {
    servings.append(served_between(policy, flights[i - 1], flights[i]))
  }

  servings
}

// A hotel is taken to serve in the middle of each window that's open for its city's minimum between
// a release and the next report.
spec fn is_served_between(serving: Serving, policy: Policy, flight: Flight, next: Flight) -> Bool {
  city = policy.city(flight.to) else return false
  release = flight.arrives.minute + policy.duty.release_minutes
  report = next.departs.minute - policy.duty.report_minutes
  serving.by is :hotel
    and (any meal in flight.hotel_meals { meal == serving.meal })
    and (any minute in release..report {
      hotel.has_window_around(city, serving.meal, minute, serving.at)
    })
    and hotel.is_open_enough(city, serving.meal, serving.at, release, report)
}

fn served_between(policy: Policy, flight: Flight, next: Flight) -> List<Serving> {
  claim every serving: Serving {
    result.has(serving) == is_served_between(serving, policy, flight, next)
  }

  stay = hotel_stay(policy.duty, flight, next) else return []
  spec layover = stay
  covers = coverage.find_covers(policy, [stay])
  proof hotel.windows_with_minimum(covers, policy, layover)
  included = covers.filter(cover => {
    flight.hotel_meals.any(meal => meal == cover.allowance.kind)
      and hotel.has_minimum(cover, covers)
  })

  included.map(cover => Serving {
    meal: cover.allowance.kind,
    at: hotel.middle_of(cover),
    by: :hotel,
  })
}

// A hotel feeds the crew as on a layover, even if the break is too short for one or is at base.
fn hotel_stay(duty: DutyRules, flight: Flight, next: Flight) -> Span? {
  release = flight.arrives.minute + duty.release_minutes
  report = next.departs.minute - duty.report_minutes
  if flight.hotel_meals.is_empty() or release >= report { return none }
  Span { kind: :layover, city: flight.to, start: release, end: report }
}
