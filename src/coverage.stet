// Finds the minutes of each local window that a trip covers.
//
// Everything here is in real time. A window is known by the moment at which it opens and never by
// its date, so a date that repeats or vanishes can't change what's earned.
part proofs/coverage

import ./clock { Minute, Offset, OffsetTable, Period, day }
import ./itinerary { Span, SpanKind }
import ./policy { Allowance, City, Policy, Window, overnight }

// The part from `start` to `end` of the window that opens at `opens`.
pub data Overlap { opens: Minute, start: Minute, end: Minute }

// A clock with this offset shows a time inside the window at this minute.
pub spec fn is_open(window: Window, offset: Offset, minute: Int) -> Bool {
  wall = (minute + offset.minutes).floor_mod(1440)
  (from, to) = (window.from.minute, window.to.minute)
  if from < to { from <= wall < to } else { wall >= from or wall < to }
}

// The last minute, up to this one, at which such a clock showed the window's first.
pub spec fn last_opened(window: Window, offset: Offset, minute: Int) -> Int {
  minute - (minute + offset.minutes - window.from.minute).floor_mod(1440)
}

// Returns the parts of the period during which the window is open, one for each day.
pub fn overlaps(window: Window, period: Period) -> List<Overlap> {
  claim every minute: Int {
    result.count(part => part.start <= minute < part.end)
      == if period.start <= minute < period.end and is_open(window, period.offset, minute) {
        1
      } else {
        0
      }
  }

  claim if period.start < period.end {
    every part in result {
      period.start <= part.start < part.end <= period.end
        and (every minute in part.start..part.end {
          is_open(window, period.offset, minute)
            and part.opens == last_opened(window, period.offset, minute)
        })
    }
  }

  opens_in_utc = (window.from.minute - period.offset.minutes).floor_mod(day)
  daily_overlaps(opens_in_utc, window.length(), period.start, period.end)
}

fn daily_overlaps(opens_in_utc: Int, length: Int, start: Minute, end: Minute) -> List<Overlap> {
  require 0 < length < day

  claim every minute: Int {
    result.count(part => part.start <= minute < part.end)
      == if start <= minute < end and (minute - opens_in_utc).floor_mod(day) < length {
        1
      } else {
        0
      }
  }

  claim if start < end {
    every part in result {
      max(start, part.opens) <= part.start < part.end <= min(end, part.opens + length)
        and (part.opens - opens_in_utc).floor_mod(day) == 0
    }
  }

  earliest = start - length + 1  // A window that opened before this has closed by `start`.
  var parts = List<Overlap>(), opens = earliest + (opens_in_utc - earliest).floor_mod(day)
  while opens < end {
    invariant (opens - opens_in_utc).floor_mod(day) == 0

    parts.push(Overlap { opens, start: max(start, opens), end: min(end, opens + length) })
    opens += day
  }

  parts
}

// The minutes, from `start` on, that one span covers of one day's window. `span` is that span's
// index. A cover has no offset or date, so no later step can depend on one.
pub data Cover {
  span: Size,
  allowance: Frozen<Allowance>,
  opens: Minute,
  start: Minute,
  minutes: Size,
}

table counts_toward(span: SpanKind, is_overnight: Bool) -> Bool {
  :layover | _     => true
  :duty    | false => true
  :duty    | true  => false
  :home    | _     => false
}

// Meals count anywhere but at home, and nights only on a layover.
spec fn can_earn(span: Span, kind: Str) -> Bool {
  if kind == "overnight" { span.kind is :layover } else { span.kind is not :home }
}

// The crew spends this minute in the span, and inside its city's window of this kind.
pub spec fn is_in_window(policy: Policy, span: Span, kind: Str, minute: Int) -> Bool {
  city = policy.city(span.city) else return false
  any allowance in city.allowances {
    allowance.kind == kind and is_due(city.clock, span, allowance, minute)
  }
}

spec fn is_due(offsets: OffsetTable, span: Span, allowance: Allowance, minute: Int) -> Bool {
  span.start <= minute < span.end
    and can_earn(span, allowance.kind)
    and is_open(allowance.window, offsets.in_force(minute), minute)
}

pub spec fn Cover.counts(self, kind: Str, minute: Int) -> Bool {
  @allowance.kind == kind and @start <= minute < @start + @minutes
}

pub spec fn Cover.is_inside(self, span: Span) -> Bool {
  span.start <= @start < @start + @minutes <= span.end
}

spec fn Cover.lies_in(self, offsets: OffsetTable, span: Span) -> Bool {
  @is_inside(span)
    and (every minute in @start..@start + @minutes {
      is_due(offsets, span, @allowance, minute)
        and @opens == last_opened(@allowance.window, offsets.in_force(minute), minute)
    })
}

// The cover has an allowance of its span's city, and each of its minutes is in that day's window.
spec fn Cover.is_real(self, policy: Policy, spans: [Span]) -> Bool {
  span = spans.get(@span) else return false
  city = policy.city(span.city) else return false
  city.allowances.has(@allowance) and @lies_in(city.clock, span)
}

// Each minute that the crew spends in a window is in one cover, and no other minute is in any.
pub spec fn are_covers_of(covers: [Cover], policy: Policy, spans: [Span]) -> Bool {
  (every cover in covers { cover.is_real(policy, spans) })
    and (every kind: Text {
      every minute: Int {
        covers.count(cover => cover.counts(kind, minute))
          == spans.count(span => is_in_window(policy, span, kind, minute))
      }
    })
}

pub fn find_covers(policy: Policy, spans: [Span]) -> List<Cover> {
  claim are_covers_of(result, policy, spans)

  var covers = List<Cover>()
  for index, span in spans {
    city = policy.city(span.city) else panic("a span's city was checked when it was cut")
    covers.append(covers_in_city(city, span, index))
  }

  covers
}

fn covers_in_city(city: City, span: Span, index: Size) -> List<Cover> {
  proved require city.has_each_kind_once()
  claim every cover in result {
    cover.span == index and city.allowances.has(cover.allowance) and cover.lies_in(city.clock, span)
  }

  claim every kind: Text {
    every minute: Int {
      result.count(cover => cover.counts(kind, minute)) == Int(any allowance in city.allowances {
        allowance.kind == kind and is_due(city.clock, span, allowance, minute)
      })
    }
  }

  var covers = List<Cover>()
  for allowance in city.allowances { covers.append(covers_of(allowance, city.clock, span, index)) }

  covers
}

fn covers_of(
  allowance: Frozen<Allowance>,
  offsets: OffsetTable,
  span: Span,
  index: Size,
) -> List<Cover> {
  claim every cover in result {
    cover.span == index and cover.allowance == allowance and cover.lies_in(offsets, span)
  }

  claim every kind: Text {
    every minute: Int {
      result.count(cover => cover.counts(kind, minute))
        == Int(allowance.kind == kind and is_due(offsets, span, allowance, minute))
    }
  }

  if not counts_toward(span.kind, allowance.kind == overnight) { return [] }
  periods = offsets.periods(span.start, span.end)
  var covers = List<Cover>()
  for at, period in periods {
    invariant every kind: Text {
      every minute: Int {
        covers.count(cover => cover.counts(kind, minute))
          == if allowance.kind == kind and is_due(offsets, span, allowance, minute) {
            periods[..at].count(done => done.start <= minute < done.end)
          } else {
            0
          }
      }
    }

    covers.append(overlaps(allowance.window, period).map(part => {
      Cover {
        span: index,
        allowance,
        opens: part.opens,
        start: part.start,
        minutes: part.end - part.start,
      }
    }))
  }

  covers
}
