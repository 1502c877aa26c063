// Why the date line changes no span.
part of itinerary

// No clock has any effect on the spans.
pub proof fn same_spans(a: Policy, b: Policy, base: Str, flights: [Flight]) {
  require a.duty == b.duty, is_route(a, base, flights), is_route(b, base, flights)

  claim if cut_spans(a, base, flights) returns one and cut_spans(b, base, flights) returns other {
    one == other
  }

  prove every n in 0..flights.size + 1 {
    if cut_spans.given(a, base, flights).reaches(n)
        and cut_spans.given(b, base, flights).reaches(n) {
      cut_spans.given(a, base, flights).after(n).spans
          == cut_spans.given(b, base, flights).after(n).spans
        and cut_spans.given(a, base, flights).after(n).duty_start
          == cut_spans.given(b, base, flights).after(n).duty_start
    }
  }
}
