// Why the date line changes no span.
part of itinerary

// No clock has any effect on the spans.
pub proof fn same_spans(a: Policy, b: Policy, base: Str, flights: [Flight]) {
  require a.duty == b.duty, is_route(a, base, flights), is_route(b, base, flights)

  claim if cut_spans(a, base, flights) returns one and cut_spans(b, base, flights) returns other {
    one == other
  }
}
