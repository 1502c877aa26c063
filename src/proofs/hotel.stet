// Why a stay's covers add up to just the minutes for which each window was open.
part of hotel

proof fn middles_of_layover(covers: [Cover], policy: Policy, stay: Span) {
  require stay.kind is :layover and are_covers_of(covers, policy, [stay])

  claim every kind: Text {
    every middle: Int {
      (any cover in covers {
        cover.allowance.kind == kind and cover.opens + cover.allowance.window.length() / 2 == middle
      })
        == (policy.city(stay.city) is some(city)
          and (any minute in stay.start..stay.end {
            has_window_around(city, kind, minute, middle)
          }))
    }
  }

  city = policy.city(stay.city) else return
  prove every cover in covers {
    has_window_around(
      city,
      cover.allowance.kind,
      cover.start,
      cover.opens + cover.allowance.window.length() / 2,
    )
  }

  prove every kind: Text {
    every minute in stay.start..stay.end {
      if is_in_window(policy, stay, kind, minute) {
        any cover in covers { cover.counts(kind, minute) }
      }
    }
  }
}

pub spec fn exact_middle(cover: Cover) -> Int { cover.opens + cover.allowance.window.length() / 2 }

spec fn is_part_of(cover: Cover, kind: Str, middle: Int) -> Bool {
  cover.allowance.kind == kind and (exact_middle(cover) - middle).abs() < 12 * 60
}

pub spec fn adds_up_to_minimum(cover: Cover, covers: [Cover]) -> Bool {
  parts = covers.filter(other => is_part_of(other, cover.allowance.kind, exact_middle(cover)))
  parts.sum(part => part.minutes) >= cover.allowance.window.min_minutes
}

spec fn minutes_before(covers: [Cover], end: Int) -> Int {
  covers.sum(cover => max(0, min(Int(cover.minutes), end - cover.start)))
}

proof fn one_more_minute(covers: [Cover], minute: Int) {
  claim minutes_before(covers, minute + 1)
    == minutes_before(covers, minute)
      + covers.count(cover => cover.start <= minute < cover.start + cover.minutes)

  if covers.size > 0 { one_more_minute(covers[..covers.size - 1], minute) }
}

// Covers that hold each of a window's minutes once add up to those minutes.
proof fn parts_add_up(parts: [Cover], city: City, kind: Str, middle: Int, start: Int, end: Int) {
  require start <= end and (every part in parts { start <= part.start })
  require every minute in start..end {
    parts.count(part => part.start <= minute < part.start + part.minutes)
      == Int(has_window_near(city, kind, minute, middle))
  }

  decreases end - start

  claim minutes_before(parts, end) == minutes_open(city, kind, middle, start, end)

  if start < end {
    parts_add_up(parts, city, kind, middle, start, end - 1)
    one_more_minute(parts, end - 1)
  }
}

proof fn minute_is_in_one_part(
  covers: [Cover],
  policy: Policy,
  stay: Span,
  city: City,
  kind: Text,
  middle: Int,
  minute: Int,
) {
  require stay.kind is :layover and are_covers_of(covers, policy, [stay])
  require policy.city(stay.city) == city and stay.start <= minute < stay.end

  claim covers
      .filter(cover => is_part_of(cover, kind, middle))
      .count(part => part.start <= minute < part.start + part.minutes)
    == Int(has_window_near(city, kind, minute, middle))

  prove covers.count(cover => cover.counts(kind, minute))
    == Int(is_in_window(policy, stay, kind, minute))
  prove every cover in covers {
    if cover.counts(kind, minute) {
      is_part_of(cover, kind, middle) == has_window_near(city, kind, minute, middle)
    }
  }
}

proof fn minimum_in_layover(covers: [Cover], policy: Policy, stay: Span, city: City, cover: Cover) {
  require stay.kind is :layover and are_covers_of(covers, policy, [stay])
  require policy.city(stay.city) == city and covers.has(cover)

  claim adds_up_to_minimum(cover, covers)
    == is_open_enough(city, cover.allowance.kind, exact_middle(cover), stay.start, stay.end)

  (kind, middle) = (cover.allowance.kind, exact_middle(cover))
  parts = covers.filter(other => is_part_of(other, kind, middle))
  prove every minute in stay.start..stay.end {
    parts.count(part => part.start <= minute < part.start + part.minutes)
      == Int(has_window_near(city, kind, minute, middle))
  } by {
    minute_is_in_one_part(covers, policy, stay, city, kind, middle, minute)
  }

  parts_add_up(parts, city, kind, middle, stay.start, stay.end)
  prove minutes_before(parts, stay.end) == parts.sum(part => part.minutes)
}

pub proof fn windows_with_minimum(covers: [Cover], policy: Policy, stay: Span) {
  require stay.kind is :layover and are_covers_of(covers, policy, [stay])

  claim every kind: Text {
    every middle: Int {
      (any cover in covers {
        cover.allowance.kind == kind
          and exact_middle(cover) == middle
          and adds_up_to_minimum(cover, covers)
      })
        == (policy.city(stay.city) is some(city)
          and (any minute in stay.start..stay.end { has_window_around(city, kind, minute, middle) })
          and is_open_enough(city, kind, middle, stay.start, stay.end))
    }
  }

  middles_of_layover(covers, policy, stay)
  city = policy.city(stay.city) else return
  prove every cover in covers {
    adds_up_to_minimum(cover, covers)
      == is_open_enough(city, cover.allowance.kind, exact_middle(cover), stay.start, stay.end)
  } by {
    minimum_in_layover(covers, policy, stay, city, cover)
  }
}
