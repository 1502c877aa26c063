// Why grouping loses no cover, and cuts each run of windows at its widest gap.
part of grouping

proof fn count_by_sittings(sittings: [Sitting], cover: Cover) {
  claim all_covers(sittings).count(each => each == cover)
    == sittings.sum(sitting => sitting.covers.count(each => each == cover))

  if sittings.size > 0 { count_by_sittings(sittings[..sittings.size - 1], cover) }
}

proof fn permutation_by_counts(a: [Cover], b: [Cover]) {
  require every cover: Cover {
    a.count(each => each == cover) == b.count(each => each == cover)
  }

  claim is_permutation(a, b)
}

proof fn cut_is_widest(in_order: [Cover], start: Int, gap: Int, sitting: Sitting, covers: [Cover]) {
  require 0 <= start < in_order.size and runs_for_half_a_day(in_order, start, gap)
  require sitting.first_opens() == in_order[start].opens
  require every cover in in_order { covers.has(cover) and cover.allowance.kind == sitting.kind() }

  claim has_no_gap_over(gap, sitting, covers)

  prove every minute in sitting.first_opens()..sitting.first_opens() + 12 * 60 {
    opens_within(gap, minute, sitting.kind(), covers)
  } by {
    prove in_order[start..].find_where(cover => cover.opens > minute) is some(next)
      and minute < in_order[start + next].opens <= minute + gap
  }
}

pub proof fn widest_among_more(sittings: [Sitting], covers: [Cover], more: [Cover]) {
  require end_at_widest_gaps(sittings, covers)
  require every cover in covers { more.has(cover) }

  claim end_at_widest_gaps(sittings, more)
}
