// When a hotel serves a meal: in the middle of each window that's open for its city's minimum
// during the crew's stay.
part proofs/hotel

import ./clock { Minute, half_day }
import ./coverage { Cover, are_covers_of, is_in_window, is_open, last_opened }
import ./itinerary { Span }
import ./policy { City, Policy }

// At this minute the city is inside a window of this kind, which is half over at `middle`.
pub spec fn has_window_around(city: City, kind: Str, minute: Int, middle: Int) -> Bool {
  offset = city.clock.in_force(minute)
  any allowance in city.allowances {
    allowance.kind == kind
      and is_open(allowance.window, offset, minute)
      and middle == last_opened(allowance.window, offset, minute) + allowance.window.length() / 2
  }
}

// At this minute the city is inside the window of this kind that's half over at `middle`, or one
// that's the same meal because a change of its clock has moved it by less than 12 hours.
spec fn has_window_near(city: City, kind: Str, minute: Int, middle: Int) -> Bool {
  offset = city.clock.in_force(minute)
  any allowance in city.allowances {
    allowance.kind == kind
      and is_open(allowance.window, offset, minute)
      and (
        last_opened(allowance.window, offset, minute) + allowance.window.length() / 2 - middle
      ).abs() < 12 * 60
  }
}

// That window is open for at least the city's minimum from `start` to `end`.
pub spec fn is_open_enough(city: City, kind: Str, middle: Int, start: Int, end: Int) -> Bool {
  minutes = minutes_open(city, kind, middle, start, end)
  any allowance in city.allowances {
    allowance.kind == kind and minutes >= allowance.window.min_minutes
  }
}

spec fn minutes_open(city: City, kind: Str, middle: Int, start: Int, end: Int) -> Int {
  range_list(start, end).count(minute => has_window_near(city, kind, minute, middle))
}

// The minute at which the window is half over, whichever part of it is covered.
pub fn middle_of(cover: Cover) -> Minute { cover.opens + cover.allowance.window.length() / 2 }

// Returns true if one span's covers, of which this is one, have the minimum of this one's window. A
// change of the clock splits a window into several covers, and may move its middle.
pub fn has_minimum(cover: Cover, covers: [Cover]) -> Bool {
  claim if covers.has(cover) { result == adds_up_to_minimum(cover, covers) }

  needed = cover.allowance.window.min_minutes

  // This spares a long stay a search for each of its days.
  if cover.minutes >= needed { return true }
  parts = covers.filter(
    other => other.allowance.kind == cover.allowance.kind
      and (middle_of(other) - middle_of(cover)).abs() < half_day
  )
  parts.sum(part => part.minutes) >= needed
}
