// Why moving a clock across the date line changes only its periods' dates.
part of clock

pub spec fn are_alike(a: [Period], b: [Period]) -> Bool {
  a.size == b.size
    and (every i in 0..a.size {
      a[i].start == b[i].start and a[i].end == b[i].end and show_same_time(a[i].offset, b[i].offset)
    })
}

proof fn same_offsets(a: OffsetTable, b: OffsetTable, minute: Int) {
  require a.is_same_but_for_dates(b)

  claim show_same_time(a.in_force(minute), b.in_force(minute))
}

pub proof fn same_periods(a: OffsetTable, b: OffsetTable, start: Minute, end: Minute) {
  require a.is_same_but_for_dates(b) and start < end

  claim if a.periods(start, end) returns one and b.periods(start, end) returns other {
    are_alike(one, other)
  }

  prove a.changes.map(change => Int(change.at.minute))
    == b.changes.map(change => Int(change.at.minute))

  if a.periods(start, end) returns one and b.periods(start, end) returns other {
    prove every i in 0..one.size { show_same_time(one[i].offset, other[i].offset) } by {
      same_offsets(a, b, one[i].start)
    }
  }
}
