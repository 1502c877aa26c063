// Gives a cover, and so the line that it earns, its local date and its moment.
import time
import ./clock { LocalTime, Minute, OffsetTable, half_day }
import ./coverage { Cover, Overlap, is_open, last_opened, overlaps }
import ./policy { Policy, Window }

// Returns the local date on which the window opened. The policy is the one that it was found by.
pub fn date_of(cover: Cover, policy: Policy) -> time.Date {
  city = policy.city(cover.allowance.city) else panic("an allowance is one of its policy's")
  (at_opening, offset) = (city.clock.offset_at(cover.opens), city.clock.offset_at(cover.start))

  // If the city itself has changed sides of the date line since the window opened, its later offset
  // could name a date that never existed there.
  has_changed_sides = (at_opening.minutes - offset.minutes).abs() > half_day
  LocalTime {
    minute: cover.opens,
    offset: if has_changed_sides { at_opening } else { offset },
  }.date()
}

// The clock is inside the cover's window, which a change may have moved by less than 12 hours.
spec fn is_open_at(cover: Cover, offsets: OffsetTable, minute: Int) -> Bool {
  offset = offsets.in_force(minute)
  is_open(cover.allowance.window, offset, minute)
    and (last_opened(cover.allowance.window, offset, minute) - cover.opens).abs() < 12 * 60
}

// Returns the real time at which the window opened. That isn't `opens` if the clock was changed in
// between, since `opens` counts back from `start` as if it hadn't been.
pub fn moment_of(cover: Cover, policy: Policy) -> Minute {
  claim result <= cover.start
  claim policy.city(cover.allowance.city) is some(place)
    and is_open_at(cover, place.clock, result)
    and (every minute: Int {
      minute >= result or not is_open_at(cover, place.clock, minute)
    })

  city = policy.city(cover.allowance.city) else panic("an allowance is one of its policy's")
  parts = open_times(cover.allowance.window, city.clock, cover.opens - half_day, cover.start + 1)
  starts = parts.filter(part => (part.opens - cover.opens).abs() < half_day).map(part => part.start)
  starts.min() else panic("a cover starts inside its window")
}

// Returns the parts of the time from `start` to `end` during which this clock is in the window.
fn open_times(window: Window, offsets: OffsetTable, start: Minute, end: Minute) -> List<Overlap> {
  require start < end

  claim every part in result {
    part.start < part.end <= end
      and (every minute in part.start..part.end {
        is_open(window, offsets.in_force(minute), minute)
          and part.opens == last_opened(window, offsets.in_force(minute), minute)
      })
  }

  claim every minute in start..end {
    if is_open(window, offsets.in_force(minute), minute) {
      any part in result { part.start <= minute < part.end }
    }
  }

  periods = offsets.periods(start, end)
  var parts = List<Overlap>()
  for index, period in periods {
    invariant every minute: Int {
      if is_open(window, offsets.in_force(minute), minute) {
        parts.count(part => part.start <= minute < part.end)
          == periods[..index].count(done => done.start <= minute < done.end)
      }
    }

    parts.append(overlaps(window, period))
  }

  parts
}
