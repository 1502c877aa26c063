// Lemmas for counting and grouping covers, and for showing that the date line changes none of them.
// Those follow the two runs through each of find_covers' loops, a pass at a time.
part of coverage

proof fn middles_of_layover(covers: [Cover], policy: Policy, stay: Span) {
  require stay.kind is :layover and are_covers_of(covers, policy, [stay])

  claim every kind: Text {
    every middle: Int {
      (any cover in covers {
        cover.allowance.kind == kind and cover.opens + cover.allowance.window.length() / 2 == middle
      })
        == (policy.city(stay.city) is some(city)
          and (any minute in stay.start..stay.end {
            has_window_around(city, kind, minute, middle)
          }))
    }
  }

  city = policy.city(stay.city) else return
  prove every cover in covers {
    has_window_around(
      city,
      cover.allowance.kind,
      cover.start,
      cover.opens + cover.allowance.window.length() / 2,
    )
  }

  prove every kind: Text {
    every minute in stay.start..stay.end {
      if is_in_window(policy, stay, kind, minute) {
        any cover in covers { cover.counts(kind, minute) }
      }
    }
  }
}

pub spec fn Cover.exact_middle(self) -> Int { @opens + @allowance.window.length() / 2 }

spec fn Cover.is_part_of(self, kind: Str, middle: Int) -> Bool {
  @allowance.kind == kind and (@exact_middle() - middle).abs() < 12 * 60
}

pub spec fn Cover.adds_up_to_minimum(self, covers: [Cover]) -> Bool {
  parts = covers.filter(other => other.is_part_of(@allowance.kind, @exact_middle()))
  parts.sum(part => part.minutes) >= @allowance.window.min_minutes
}

spec fn minutes_before(covers: [Cover], end: Int) -> Int {
  covers.sum(cover => max(0, min(Int(cover.minutes), end - cover.start)))
}

proof fn one_more_minute(covers: [Cover], minute: Int) {
  claim minutes_before(covers, minute + 1)
    == minutes_before(covers, minute)
      + covers.count(cover => cover.start <= minute < cover.start + cover.minutes)

  if covers.size > 0 { one_more_minute(covers[..covers.size - 1], minute) }
}

// Covers that hold each of a window's minutes once add up to those minutes.
proof fn parts_add_up(parts: [Cover], city: City, kind: Str, middle: Int, start: Int, end: Int) {
  require start <= end and (every part in parts { start <= part.start })
  require every minute in start..end {
    parts.count(part => part.start <= minute < part.start + part.minutes)
      == Int(has_window_near(city, kind, minute, middle))
  }

  decreases end - start

  claim minutes_before(parts, end) == minutes_open(city, kind, middle, start, end)

  if start < end {
    parts_add_up(parts, city, kind, middle, start, end - 1)
    one_more_minute(parts, end - 1)
  }
}

proof fn minute_is_in_one_part(
  covers: [Cover],
  policy: Policy,
  stay: Span,
  city: City,
  kind: Text,
  middle: Int,
  minute: Int,
) {
  require stay.kind is :layover and are_covers_of(covers, policy, [stay])
  require policy.city(stay.city) == city and stay.start <= minute < stay.end

  claim covers
      .filter(cover => cover.is_part_of(kind, middle))
      .count(part => part.start <= minute < part.start + part.minutes)
    == Int(has_window_near(city, kind, minute, middle))

  prove covers.count(cover => cover.counts(kind, minute))
    == Int(is_in_window(policy, stay, kind, minute))
  prove every cover in covers {
    if cover.counts(kind, minute) {
      cover.is_part_of(kind, middle) == has_window_near(city, kind, minute, middle)
    }
  }
}

proof fn minimum_in_layover(covers: [Cover], policy: Policy, stay: Span, city: City, cover: Cover) {
  require stay.kind is :layover and are_covers_of(covers, policy, [stay])
  require policy.city(stay.city) == city and covers.has(cover)

  claim cover.adds_up_to_minimum(covers)
    == is_open_enough(city, cover.allowance.kind, cover.exact_middle(), stay.start, stay.end)

  (kind, middle) = (cover.allowance.kind, cover.exact_middle())
  parts = covers.filter(other => other.is_part_of(kind, middle))
  prove every minute in stay.start..stay.end {
    parts.count(part => part.start <= minute < part.start + part.minutes)
      == Int(has_window_near(city, kind, minute, middle))
  } by {
    minute_is_in_one_part(covers, policy, stay, city, kind, middle, minute)
  }

  parts_add_up(parts, city, kind, middle, stay.start, stay.end)
  prove minutes_before(parts, stay.end) == parts.sum(part => part.minutes)
}

pub proof fn windows_with_minimum(covers: [Cover], policy: Policy, stay: Span) {
  require stay.kind is :layover and are_covers_of(covers, policy, [stay])

  claim every kind: Text {
    every middle: Int {
      (any cover in covers {
        cover.allowance.kind == kind
          and cover.exact_middle() == middle
          and cover.adds_up_to_minimum(covers)
      })
        == (policy.city(stay.city) is some(city)
          and (any minute in stay.start..stay.end { has_window_around(city, kind, minute, middle) })
          and is_open_enough(city, kind, middle, stay.start, stay.end))
    }
  }

  middles_of_layover(covers, policy, stay)
  city = policy.city(stay.city) else return
  prove every cover in covers {
    cover.adds_up_to_minimum(covers)
      == is_open_enough(city, cover.allowance.kind, cover.exact_middle(), stay.start, stay.end)
  } by {
    minimum_in_layover(covers, policy, stay, city, cover)
  }
}

proof fn same_covers_of(
  allowance: Frozen<Allowance>,
  a: OffsetTable,
  b: OffsetTable,
  span: Span,
  index: Size,
) {
  require a.is_same_but_for_dates(b)

  claim if covers_of(allowance, a, span, index) returns one
      and covers_of(allowance, b, span, index) returns other {
    one == other
  }

  clock.same_periods(a, b, span.start, span.end)
  if a.periods(span.start, span.end) returns periods {
    prove every n in 0..periods.size + 1 {
      if covers_of.given(allowance, a, span, index).reaches(n)
          and covers_of.given(allowance, b, span, index).reaches(n) {
        covers_of.given(allowance, a, span, index).after(n).covers
          == covers_of.given(allowance, b, span, index).after(n).covers
      }
    }
  }
}

proof fn same_covers_in_city(a: City, b: City, span: Span, index: Size) {
  require a.is_same_but_for_dates(b) and a.has_each_kind_once()

  claim if covers_in_city(a, span, index) returns one
      and covers_in_city(b, span, index) returns other {
    one == other
  }

  prove every allowance in a.allowances {
    if covers_of(allowance, a.clock, span, index) returns one
        and covers_of(allowance, b.clock, span, index) returns other {
      one == other
    }
  } by {
    same_covers_of(allowance, a.clock, b.clock, span, index)
  }

  prove every n in 0..a.allowances.size + 1 {
    if covers_in_city.given(a, span, index).reaches(n)
        and covers_in_city.given(b, span, index).reaches(n) {
      covers_in_city.given(a, span, index).after(n).covers
        == covers_in_city.given(b, span, index).after(n).covers
    }
  }
}

pub proof fn same_covers(a: Policy, b: Policy, spans: [Span]) {
  require a.is_same_but_for_dates(b)

  claim if find_covers(a, spans) returns one and find_covers(b, spans) returns other {
    one == other
  }

  prove every index, span in spans {
    if a.city(span.city) is some(here) and b.city(span.city) is some(there) {
      if covers_in_city(here, span, index) returns one
          and covers_in_city(there, span, index) returns other {
        one == other
      }
    }
  } by {
    if a.city(span.city) is some(here) and b.city(span.city) is some(there) {
      same_covers_in_city(here, there, span, index)
    }
  }

  prove every n in 0..spans.size + 1 {
    if find_covers.given(a, spans).reaches(n) and find_covers.given(b, spans).reaches(n) {
      find_covers.given(a, spans).after(n).covers == find_covers.given(b, spans).after(n).covers
    }
  }
}
