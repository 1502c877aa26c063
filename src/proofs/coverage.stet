// Lemmas for counting and grouping covers, and for showing that the date line changes none of them.
// Those follow the two runs through each of find_covers' loops, a pass at a time.
part of coverage

proof fn count_by_sittings(sittings: [Sitting], cover: Cover) {
  claim all_covers(sittings).count(each => each == cover)
    == sittings.sum(sitting => sitting.covers.count(each => each == cover))

  if sittings.size > 0 { count_by_sittings(sittings[..sittings.size - 1], cover) }
}

proof fn permutation_by_counts(a: [Cover], b: [Cover]) {
  require every cover: Cover {
    a.count(each => each == cover) == b.count(each => each == cover)
  }

  claim is_permutation(a, b)
}

pub proof fn middles_of_layover(covers: [Cover], policy: Policy, stay: Span) {
  require stay.kind is :layover and are_covers_of(covers, policy, [stay])

  claim every kind: Text {
    every middle: Int {
      (any cover in covers {
        cover.allowance.kind == kind and cover.opens + cover.allowance.window.length() / 2 == middle
      })
        == (policy.city(stay.city) is some(city)
          and (any minute in stay.start..stay.end {
            has_window_around(city, kind, minute, middle)
          }))
    }
  }

  city = policy.city(stay.city) else return
  prove every cover in covers {
    has_window_around(
      city,
      cover.allowance.kind,
      cover.start,
      cover.opens + cover.allowance.window.length() / 2,
    )
  }

  prove every kind: Text {
    every minute in stay.start..stay.end {
      if is_in_window(policy, stay, kind, minute) {
        any cover in covers { cover.counts(kind, minute) }
      }
    }
  }
}

proof fn cut_is_widest(in_order: [Cover], start: Int, gap: Int, sitting: Sitting, covers: [Cover]) {
  require 0 <= start < in_order.size and runs_for_half_a_day(in_order, start, gap)
  require sitting.first_opens() == in_order[start].opens
  require every cover in in_order { covers.has(cover) and cover.allowance.kind == sitting.kind() }

  claim has_no_gap_over(gap, sitting, covers)

  prove every minute in sitting.first_opens()..sitting.first_opens() + 12 * 60 {
    opens_within(gap, minute, sitting.kind(), covers)
  } by {
    prove in_order[start..].find_where(cover => cover.opens > minute) is some(next)
      and minute < in_order[start + next].opens <= minute + gap
  }
}

pub proof fn widest_among_more(sittings: [Sitting], covers: [Cover], more: [Cover]) {
  require end_at_widest_gaps(sittings, covers)
  require every cover in covers { more.has(cover) }

  claim end_at_widest_gaps(sittings, more)
}

proof fn same_covers_of(
  allowance: Frozen<Allowance>,
  a: OffsetTable,
  b: OffsetTable,
  span: Span,
  index: Size,
) {
  require a.is_same_but_for_dates(b)

  claim if covers_of(allowance, a, span, index) returns one
      and covers_of(allowance, b, span, index) returns other {
    one == other
  }

  clock.same_periods(a, b, span.start, span.end)
  if a.periods(span.start, span.end) returns periods {
    prove every n in 0..periods.size + 1 {
      if covers_of.given(allowance, a, span, index).reaches(n)
          and covers_of.given(allowance, b, span, index).reaches(n) {
        covers_of.given(allowance, a, span, index).after(n).covers
          == covers_of.given(allowance, b, span, index).after(n).covers
      }
    }
  }
}

proof fn same_covers_in_city(a: City, b: City, span: Span, index: Size) {
  require a.is_same_but_for_dates(b) and a.has_each_kind_once()

  claim if covers_in_city(a, span, index) returns one
      and covers_in_city(b, span, index) returns other {
    one == other
  }

  prove every allowance in a.allowances {
    if covers_of(allowance, a.clock, span, index) returns one
        and covers_of(allowance, b.clock, span, index) returns other {
      one == other
    }
  } by {
    same_covers_of(allowance, a.clock, b.clock, span, index)
  }

  prove every n in 0..a.allowances.size + 1 {
    if covers_in_city.given(a, span, index).reaches(n)
        and covers_in_city.given(b, span, index).reaches(n) {
      covers_in_city.given(a, span, index).after(n).covers
        == covers_in_city.given(b, span, index).after(n).covers
    }
  }
}

pub proof fn same_covers(a: Policy, b: Policy, spans: [Span]) {
  require a.is_same_but_for_dates(b)

  claim if find_covers(a, spans) returns one and find_covers(b, spans) returns other {
    one == other
  }

  prove every index, span in spans {
    if a.city(span.city) is some(here) and b.city(span.city) is some(there) {
      if covers_in_city(here, span, index) returns one
          and covers_in_city(there, span, index) returns other {
        one == other
      }
    }
  } by {
    if a.city(span.city) is some(here) and b.city(span.city) is some(there) {
      same_covers_in_city(here, there, span, index)
    }
  }

  prove every n in 0..spans.size + 1 {
    if find_covers.given(a, spans).reaches(n) and find_covers.given(b, spans).reaches(n) {
      find_covers.given(a, spans).after(n).covers == find_covers.given(b, spans).after(n).covers
    }
  }
}
