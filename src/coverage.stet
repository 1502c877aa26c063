// Finds the minutes of each local window that a trip covers, and which of those windows are the
// same meal.
//
// Everything here is in real time. A window is known by the moment at which it opens and never by
// its date, so a date that repeats or vanishes can't change what's earned.
part proofs/coverage

import time
import ./clock { LocalTime, Minute, Offset, OffsetTable, Period, day }
import ./counting { count_by_groups }
import ./itinerary { Span, SpanKind }
import ./policy { Allowance, City, Policy, Window, overnight }

pub const half_day = 720

// The part from `start` to `end` of the window that opens at `opens`.
pub data Overlap { opens: Minute, start: Minute, end: Minute }

// A clock with this offset shows a time inside the window at this minute.
spec fn is_open(window: Window, offset: Offset, minute: Int) -> Bool {
  wall = (minute + offset.minutes).floor_mod(1440)
  (from, to) = (window.from.minute, window.to.minute)
  if from < to { from <= wall < to } else { wall >= from or wall < to }
}

// The last minute, up to this one, at which such a clock showed the window's first.
spec fn last_opened(window: Window, offset: Offset, minute: Int) -> Int {
  minute - (minute + offset.minutes - window.from.minute).floor_mod(1440)
}

// Returns the parts of the period during which the window is open, one for each day.
pub fn overlaps(window: Window, period: Period) -> List<Overlap> {
  claim every minute: Int {
    result.count(part => part.start <= minute < part.end)
      == if period.start <= minute < period.end and is_open(window, period.offset, minute) {
        1
      } else {
        0
      }
  }

  claim if period.start < period.end {
    every part in result {
      period.start <= part.start < part.end <= period.end
        and (every minute in part.start..part.end {
          is_open(window, period.offset, minute)
            and part.opens == last_opened(window, period.offset, minute)
        })
    }
  }

  opens_in_utc = (window.from.minute - period.offset.minutes).floor_mod(day)
  daily_overlaps(opens_in_utc, window.length(), period.start, period.end)
}

fn daily_overlaps(opens_in_utc: Int, length: Int, start: Minute, end: Minute) -> List<Overlap> {
  require 0 < length < day

  claim every minute: Int {
    result.count(part => part.start <= minute < part.end)
      == if start <= minute < end and (minute - opens_in_utc).floor_mod(day) < length {
        1
      } else {
        0
      }
  }

  claim if start < end {
    every part in result {
      max(start, part.opens) <= part.start < part.end <= min(end, part.opens + length)
        and (part.opens - opens_in_utc).floor_mod(day) == 0
    }
  }

  earliest = start - length + 1  // A window that opened before this has closed by `start`.
  var parts = List<Overlap>(), opens = earliest + (opens_in_utc - earliest).floor_mod(day)
  while opens < end {
    invariant (opens - opens_in_utc).floor_mod(day) == 0

    parts.push(Overlap { opens, start: max(start, opens), end: min(end, opens + length) })
    opens += day
  }

  parts
}

// Moving a clock to the other side of the date line changes nothing about what's covered.
pub proof fn date_line_is_ignored(window: Window, east: Period, west: Period) {
  require east.start == west.start and east.end == west.end
  require west.offset.minutes == east.offset.minutes + 1440

  claim overlaps(window, east) == overlaps(window, west)
}

// The minutes, from `start` on, that one span covers of one day's window. `span` is that span's
// index. A cover has no offset or date, so no later step can depend on one.
pub data Cover {
  span: Size,
  allowance: Frozen<Allowance>,
  opens: Minute,
  start: Minute,
  minutes: Size,
}

// The minute at which the window is half over, whichever part of it is covered.
pub fn Cover.middle(self) -> Minute { @opens + @allowance.window.length() / 2 }

table counts_toward(span: SpanKind, is_overnight: Bool) -> Bool {
  :layover | _     => true
  :duty    | false => true
  :duty    | true  => false
  :home    | _     => false
}

// Meals count anywhere but at home, and nights only on a layover.
spec fn can_earn(span: Span, kind: Str) -> Bool {
  if kind == "overnight" { span.kind is :layover } else { span.kind is not :home }
}

// The crew spends this minute in the span, and inside its city's window of this kind.
spec fn is_in_window(policy: Policy, span: Span, kind: Str, minute: Int) -> Bool {
  city = policy.city(span.city) else return false
  any allowance in city.allowances {
    allowance.kind == kind and is_due(city.clock, span, allowance, minute)
  }
}

// At this minute the city is inside a window of this kind, which is half over at `middle`.
pub spec fn has_window_around(city: City, kind: Str, minute: Int, middle: Int) -> Bool {
  offset = city.clock.in_force(minute)
  any allowance in city.allowances {
    allowance.kind == kind
      and is_open(allowance.window, offset, minute)
      and middle == last_opened(allowance.window, offset, minute) + allowance.window.length() / 2
  }
}

// At this minute the city is inside the window of this kind that's half over at `middle`, or one
// that's the same meal because a change of its clock has moved it by less than 12 hours.
spec fn has_window_near(city: City, kind: Str, minute: Int, middle: Int) -> Bool {
  offset = city.clock.in_force(minute)
  any allowance in city.allowances {
    allowance.kind == kind
      and is_open(allowance.window, offset, minute)
      and (
        last_opened(allowance.window, offset, minute) + allowance.window.length() / 2 - middle
      ).abs() < 12 * 60
  }
}

// That window is open for at least the city's minimum from `start` to `end`.
pub spec fn is_open_enough(city: City, kind: Str, middle: Int, start: Int, end: Int) -> Bool {
  minutes = minutes_open(city, kind, middle, start, end)
  any allowance in city.allowances {
    allowance.kind == kind and minutes >= allowance.window.min_minutes
  }
}

spec fn minutes_open(city: City, kind: Str, middle: Int, start: Int, end: Int) -> Int {
  range_list(start, end).count(minute => has_window_near(city, kind, minute, middle))
}

spec fn is_due(offsets: OffsetTable, span: Span, allowance: Allowance, minute: Int) -> Bool {
  span.start <= minute < span.end
    and can_earn(span, allowance.kind)
    and is_open(allowance.window, offsets.in_force(minute), minute)
}

spec fn Cover.counts(self, kind: Str, minute: Int) -> Bool {
  @allowance.kind == kind and @start <= minute < @start + @minutes
}

pub spec fn Cover.is_inside(self, span: Span) -> Bool {
  span.start <= @start < @start + @minutes <= span.end
}

spec fn Cover.lies_in(self, offsets: OffsetTable, span: Span) -> Bool {
  @is_inside(span)
    and (every minute in @start..@start + @minutes {
      is_due(offsets, span, @allowance, minute)
        and @opens == last_opened(@allowance.window, offsets.in_force(minute), minute)
    })
}

// The cover has an allowance of its span's city, and each of its minutes is in that day's window.
spec fn Cover.is_real(self, policy: Policy, spans: [Span]) -> Bool {
  span = spans.get(@span) else return false
  city = policy.city(span.city) else return false
  city.allowances.has(@allowance) and @lies_in(city.clock, span)
}

// Each minute that the crew spends in a window is in one cover, and no other minute is in any.
pub spec fn are_covers_of(covers: [Cover], policy: Policy, spans: [Span]) -> Bool {
  (every cover in covers { cover.is_real(policy, spans) })
    and (every kind: Text {
      every minute: Int {
        covers.count(cover => cover.counts(kind, minute))
          == spans.count(span => is_in_window(policy, span, kind, minute))
      }
    })
}

pub fn find_covers(policy: Policy, spans: [Span]) -> List<Cover> {
  claim are_covers_of(result, policy, spans)

  var covers = List<Cover>()
  for index, span in spans {
    city = policy.city(span.city) else panic("a span's city was checked when it was cut")
    covers.append(covers_in_city(city, span, index))
  }

  covers
}

fn covers_in_city(city: City, span: Span, index: Size) -> List<Cover> {
  proved require city.has_each_kind_once()
  claim every cover in result {
    cover.span == index and city.allowances.has(cover.allowance) and cover.lies_in(city.clock, span)
  }

  claim every kind: Text {
    every minute: Int {
      result.count(cover => cover.counts(kind, minute)) == Int(any allowance in city.allowances {
        allowance.kind == kind and is_due(city.clock, span, allowance, minute)
      })
    }
  }

  var covers = List<Cover>()
  for allowance in city.allowances { covers.append(covers_of(allowance, city.clock, span, index)) }

  covers
}

fn covers_of(
  allowance: Frozen<Allowance>,
  offsets: OffsetTable,
  span: Span,
  index: Size,
) -> List<Cover> {
  claim every cover in result {
    cover.span == index and cover.allowance == allowance and cover.lies_in(offsets, span)
  }

  claim every kind: Text {
    every minute: Int {
      result.count(cover => cover.counts(kind, minute))
        == Int(allowance.kind == kind and is_due(offsets, span, allowance, minute))
    }
  }

  if not counts_toward(span.kind, allowance.kind == overnight) { return [] }
  periods = offsets.periods(span.start, span.end)
  var covers = List<Cover>()
  for at, period in periods {
    invariant every kind: Text {
      every minute: Int {
        covers.count(cover => cover.counts(kind, minute))
          == if allowance.kind == kind and is_due(offsets, span, allowance, minute) {
            periods[..at].count(done => done.start <= minute < done.end)
          } else {
            0
          }
      }
    }

    covers.append(overlaps(allowance.window, period).map(part => {
      Cover {
        span: index,
        allowance,
        opens: part.opens,
        start: part.start,
        minutes: part.end - part.start,
      }
    }))
  }

  covers
}

// Returns true if one span's covers, of which this is one, have the minimum of this one's window. A
// change of the clock splits a window into several covers, and may move its middle.
pub fn Cover.has_minimum_among(self, covers: [Cover]) -> Bool {
  claim if covers.has(self) { result == @adds_up_to_minimum(covers) }

  needed = @allowance.window.min_minutes
  if @minutes >= needed { return true }  // This spares a long stay a search for each of its days.
  parts = covers.filter(
    other => other.allowance.kind == @allowance.kind
      and (other.middle() - @middle()).abs() < half_day
  )
  parts.sum(part => part.minutes) >= needed
}

// Returns the local date on which the window opened. The policy is the one that it was found by.
pub fn Cover.date(self, policy: Policy) -> time.Date {
  city = policy.city(@allowance.city) else panic("an allowance is one of its policy's")
  (at_opening, offset) = (city.clock.offset_at(@opens), city.clock.offset_at(@start))

  // If the city itself has changed sides of the date line since the window opened, its later offset
  // could name a date that never existed there.
  has_changed_sides = (at_opening.minutes - offset.minutes).abs() > half_day
  LocalTime { minute: @opens, offset: if has_changed_sides { at_opening } else { offset } }.date()
}

// The clock is inside this cover's window, which a change may have moved by less than 12 hours.
spec fn Cover.is_open_at(self, offsets: OffsetTable, minute: Int) -> Bool {
  offset = offsets.in_force(minute)
  is_open(@allowance.window, offset, minute)
    and (last_opened(@allowance.window, offset, minute) - @opens).abs() < 12 * 60
}

// Returns the real time at which the window opened. That isn't `opens` if the clock was changed in
// between, since `opens` counts back from `start` as if it hadn't been.
pub fn Cover.moment(self, policy: Policy) -> Minute {
  claim result <= @start
  claim policy.city(@allowance.city) is some(place)
    and @is_open_at(place.clock, result)
    and (every minute: Int { minute >= result or not @is_open_at(place.clock, minute) })

  city = policy.city(@allowance.city) else panic("an allowance is one of its policy's")
  parts = open_times(@allowance.window, city.clock, @opens - half_day, @start + 1)
  starts = parts.filter(part => (part.opens - @opens).abs() < half_day).map(part => part.start)
  starts.min() else panic("a cover starts inside its window")
}

// Returns the parts of the time from `start` to `end` during which this clock is in the window.
fn open_times(window: Window, offsets: OffsetTable, start: Minute, end: Minute) -> List<Overlap> {
  require start < end

  claim every part in result {
    part.start < part.end <= end
      and (every minute in part.start..part.end {
        is_open(window, offsets.in_force(minute), minute)
          and part.opens == last_opened(window, offsets.in_force(minute), minute)
      })
  }

  claim every minute in start..end {
    if is_open(window, offsets.in_force(minute), minute) {
      any part in result { part.start <= minute < part.end }
    }
  }

  periods = offsets.periods(start, end)
  var parts = List<Overlap>()
  for index, period in periods {
    invariant every minute: Int {
      if is_open(window, offsets.in_force(minute), minute) {
        parts.count(part => part.start <= minute < part.end)
          == periods[..index].count(done => done.start <= minute < done.end)
      }
    }

    parts.append(overlaps(window, period))
  }

  parts
}

// One meal or one night as the crew lives it. It has several covers if a span ends or the clock
// changes during its window, or if the crew meets that window again after flying west. Its first
// cover opens earliest, and its last latest.
pub data Sitting { covers: List<Cover> }
  where covers.size > 0
    and (every cover in covers {
      covers[0].opens <= cover.opens <= covers[covers.size - 1].opens
    })

pub spec fn Sitting.kind(self) -> Text { @covers[0].allowance.kind }

// Each sitting is one meal, and those of a kind are in order of time.
pub spec fn are_separate_meals(sittings: [Sitting]) -> Bool {
  (every sitting in sittings {
    is_one_meal(sitting.covers)
      and (every cover in sitting.covers { cover.allowance.kind == sitting.kind() })
  }) and are_in_order(sittings)
}

spec fn are_in_order(sittings: [Sitting]) -> Bool {
  every j, later in sittings {
    every i in 0..j {
      sittings[i].kind() != later.kind() or gap_between(sittings[i], later) > 0
    }
  }
}

// Two sittings are less than 12 hours apart only in a run of windows that lasts at least that long,
// and has no wider gap to be cut at.
pub spec fn end_at_widest_gaps(sittings: [Sitting], covers: [Cover]) -> Bool {
  every j, later in sittings {
    every i in 0..j {
      sittings[i].kind() != later.kind()
        or has_no_gap_over(gap_between(sittings[i], later), sittings[i], covers)
    }
  }
}

pub spec fn all_covers(sittings: [Sitting]) -> [Cover] {
  sittings.flat_map(sitting => sitting.covers)
}

pub fn find_sittings(covers: [Cover]) -> List<Sitting> {
  claim is_permutation(all_covers(result), covers)
  claim every sitting in result {
    every cover in sitting.covers { covers.has(cover) }
  }

  claim are_separate_meals(result)
  claim end_at_widest_gaps(result, covers)

  by_kind = covers.group_by(cover => cover.allowance.kind)
  groups = by_kind.entry_list()
  var sittings = List<Sitting>()
  for index, group in groups {
    invariant every cover: Cover {
      all_covers(sittings).count(each => each == cover)
        == groups[..index].sum(done => done.value.count(each => each == cover))
    }

    invariant every sitting in sittings {
      every left in index..groups.size { sitting.kind() != groups[left].key }
    }

    found = group_sittings(group.value)
    proof widest_among_more(found, group.value, covers)
    prove every sitting in found {
      every cover in sitting.covers { cover.allowance.kind == group.key }
    }

    prove every cover: Cover {
      all_covers(found).count(each => each == cover) == group.value.count(each => each == cover)
    } by {
      count_by_sittings(found, cover)
    }

    sittings.append(found)
  }

  prove every cover: Cover {
    all_covers(sittings).count(each => each == cover) == covers.count(each => each == cover)
  } by {
    count_by_groups(covers, each => each.allowance.kind, by_kind, each => each == cover)
  }

  proof permutation_by_counts(all_covers(sittings), covers)
  sittings
}

// Groups the covers of one kind of allowance into sittings, in order of time.
pub fn group_sittings(covers: [Cover]) -> List<Sitting> {
  proved require every cover in covers { cover.allowance.kind == covers[0].allowance.kind }

  // No cover is lost or counted twice.
  claim every cover: Cover {
    result.sum(sitting => sitting.covers.count(each => each == cover))
      == covers.count(each => each == cover)
  }

  claim every sitting in result {
    every cover in sitting.covers { covers.has(cover) }
  }

  // One meal never becomes two, though a long run of windows has to be cut somewhere.
  claim are_in_order(result) and end_at_widest_gaps(result, covers)

  // Two meals never become one.
  claim every sitting in result { is_one_meal(sitting.covers) }

  in_order = covers.sorted_by(cover => cover.opens)
  var sittings = List<Sitting>(), start = 0
  while start < in_order.size {
    invariant 0 <= start <= in_order.size
    invariant every cover: Cover {
      sittings.sum(sitting => sitting.covers.count(each => each == cover))
        == in_order[..start].count(each => each == cover)
    }

    invariant every sitting in sittings {
      every i in start..in_order.size {
        in_order[i].opens > sitting.last_opens()
          and has_no_gap_over(in_order[i].opens - sitting.last_opens(), sitting, covers)
      }
    }

    end = end_of_sitting(in_order, start)
    sitting = Sitting { covers: in_order[start..end] }
    prove every i in end..in_order.size {
      has_no_gap_over(in_order[i].opens - sitting.last_opens(), sitting, covers)
    } by {
      cut_is_widest(in_order, start, in_order[i].opens - sitting.last_opens(), sitting, covers)
    }

    sittings.push(sitting)
    start = end
  }

  sittings
}

// A sitting ends at the widest gap that follows any window in its first half day. That's usually
// the gap before the next day's, but a crew that keeps flying west meets more windows in between.
fn end_of_sitting(covers: [Cover], start: Size) -> Int {
  proved require start < covers.size
  proved require every later in 0..covers.size {
    every earlier in 0..later { covers[earlier].opens <= covers[later].opens }
  }

  claim start < result <= covers.size
  claim covers[result - 1].opens - covers[start].opens < 12 * 60
  claim if result < covers.size {
    gap_at(covers, result) > 0 and runs_for_half_a_day(covers, start, gap_at(covers, result))
  }

  var end = start + 1, widest = 0
  for next in start + 1..covers.size {
    invariant start < end <= next
      and (next == start + 1 or (end < next and widest == gap_at(covers, end)))

    // All the windows so far are in the first half day, so a cut at any of them leaves one meal.
    invariant covers[next - 1].opens - covers[start].opens < half_day
    invariant widest >= 0 and (widest == 0) == (covers[next - 1].opens == covers[start].opens)
    invariant every i in start + 1..next { gap_at(covers, i) <= widest }

    gap = covers[next].opens - covers[next - 1].opens
    if gap >= widest { (end, widest) = (next, gap) }
    if covers[next].opens - covers[start].opens >= half_day { return end }
  }

  covers.size
}

spec fn runs_for_half_a_day(covers: [Cover], start: Int, widest: Int) -> Bool {
  require 0 <= start < covers.size

  covers[covers.size - 1].opens - covers[start].opens >= 12 * 60
    and (every i in start + 1..covers.size {
      if covers[i - 1].opens - covers[start].opens < 12 * 60 { gap_at(covers, i) <= widest }
    })
}

spec fn gap_at(covers: [Cover], index: Int) -> Int {
  require 0 < index < covers.size

  covers[index].opens - covers[index - 1].opens
}

spec fn Sitting.first_opens(self) -> Int { @covers[0].opens }
spec fn Sitting.last_opens(self) -> Int { @covers[@covers.size - 1].opens }

spec fn gap_between(earlier: Sitting, later: Sitting) -> Int {
  later.first_opens() - earlier.last_opens()
}

// For 12 hours from the sitting's first window, the next one is never more than `gap` away.
spec fn has_no_gap_over(gap: Int, sitting: Sitting, covers: [Cover]) -> Bool {
  every minute in sitting.first_opens()..sitting.first_opens() + 12 * 60 {
    opens_within(gap, minute, sitting.kind(), covers)
  }
}

spec fn opens_within(gap: Int, minute: Int, kind: Str, covers: [Cover]) -> Bool {
  any cover in covers {
    cover.allowance.kind == kind and minute < cover.opens <= minute + gap
  }
}

spec fn is_one_meal(covers: [Cover]) -> Bool {
  every a in covers {
    every b in covers { b.opens - a.opens < 12 * 60 }
  }
}
