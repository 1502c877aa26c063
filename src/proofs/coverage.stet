// Why the date line changes no cover. These lemmas follow the two runs through each of find_covers'
// loops, a pass at a time.
part of coverage

proof fn same_covers_of(
  allowance: Frozen<Allowance>,
  a: OffsetTable,
  b: OffsetTable,
  span: Span,
  index: Size,
) {
  require a.is_same_but_for_dates(b)

  claim if covers_of(allowance, a, span, index) returns one
      and covers_of(allowance, b, span, index) returns other {
    one == other
  }

  clock.same_periods(a, b, span.start, span.end)
  if a.periods(span.start, span.end) returns periods {
    prove every n in 0..periods.size + 1 {
      if covers_of.given(allowance, a, span, index).reaches(n)
          and covers_of.given(allowance, b, span, index).reaches(n) {
        covers_of.given(allowance, a, span, index).after(n).covers
          == covers_of.given(allowance, b, span, index).after(n).covers
      }
    }
  }
}

proof fn same_covers_in_city(a: City, b: City, span: Span, index: Size) {
  require a.is_same_but_for_dates(b) and a.has_each_kind_once()

  claim if covers_in_city(a, span, index) returns one
      and covers_in_city(b, span, index) returns other {
    one == other
  }

  prove every allowance in a.allowances {
    if covers_of(allowance, a.clock, span, index) returns one
        and covers_of(allowance, b.clock, span, index) returns other {
      one == other
    }
  } by {
    same_covers_of(allowance, a.clock, b.clock, span, index)
  }

  prove every n in 0..a.allowances.size + 1 {
    if covers_in_city.given(a, span, index).reaches(n)
        and covers_in_city.given(b, span, index).reaches(n) {
      covers_in_city.given(a, span, index).after(n).covers
        == covers_in_city.given(b, span, index).after(n).covers
    }
  }
}

pub proof fn same_covers(a: Policy, b: Policy, spans: [Span]) {
  require a.is_same_but_for_dates(b)

  claim if find_covers(a, spans) returns one and find_covers(b, spans) returns other {
    one == other
  }

  prove every index, span in spans {
    if a.city(span.city) is some(here) and b.city(span.city) is some(there) {
      if covers_in_city(here, span, index) returns one
          and covers_in_city(there, span, index) returns other {
        one == other
      }
    }
  } by {
    if a.city(span.city) is some(here) and b.city(span.city) is some(there) {
      same_covers_in_city(here, there, span, index)
    }
  }

  prove every n in 0..spans.size + 1 {
    if find_covers.given(a, spans).reaches(n) and find_covers.given(b, spans).reaches(n) {
      find_covers.given(a, spans).after(n).covers == find_covers.given(b, spans).after(n).covers
    }
  }
}
