// Why the date line changes nothing that a hotel serves, and no verdict.
part of earning

proof fn same_servings_between(a: Policy, b: Policy, flight: Flight, next: Flight) {
  require a.is_same_but_for_dates(b)

  claim if served_between(a, flight, next) returns one
      and served_between(b, flight, next) returns other {
    one == other
  }

  if hotel_stay(a.duty, flight, next) is some(stay) { coverage.same_covers(a, b, [stay]) }
}

proof fn same_hotel_servings(a: Policy, b: Policy, flights: [Flight]) {
  require a.is_same_but_for_dates(b)

  claim if served_by_hotels(a, flights) returns one and served_by_hotels(b, flights) returns other {
    one == other
  }

  prove every i in 1..flights.size {
    if served_between(a, flights[i - 1], flights[i]) returns one
        and served_between(b, flights[i - 1], flights[i]) returns other {
      one == other
    }
  } by {
    same_servings_between(a, b, flights[i - 1], flights[i])
  }

  prove every n in 0..flights.size + 1 {
    if served_by_hotels.given(a, flights).reaches(n)
        and served_by_hotels.given(b, flights).reaches(n) {
      served_by_hotels.given(a, flights).after(n).servings
        == served_by_hotels.given(b, flights).after(n).servings
    }
  }
}

// Moving cities across the date line changes no verdict.
pub proof fn same_assessment(a: Policy, b: Policy, base: Str, flights: [Flight]) {
  require a.is_same_but_for_dates(b)
  require itinerary.is_route(a, base, flights), itinerary.is_route(b, base, flights)

  claim if assess(a, base, flights) returns one and assess(b, base, flights) returns other {
    one == other
  }

  // An assessment is made from the spans, the hotels' servings and the covers.
  itinerary.same_spans(a, b, base, flights)
  same_hotel_servings(a, b, flights)
  if itinerary.cut_spans(a, base, flights) returns spans { coverage.same_covers(a, b, spans) }
}
