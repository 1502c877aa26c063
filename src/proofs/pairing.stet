// How pair_up keeps count of the planned sittings that it has placed.
part of pairing

// Counts a verdict among the planned ones that have a partner, or come before `done`.
spec fn times_placed(wanted: Verdict, planned: [Verdict], partners: [Size?], done: Int) -> Int {
  require partners.size == planned.size

  range_list(0, planned.size)
    .count(i => planned[i] == wanted and (i < done or partners[i] is not none))
}

proof fn placed_by_pairing(planned: [Verdict], partners: [Size?], at: Size, partner: Size) {
  require at < partners.size and partners.size == planned.size and partners[at] is none

  claim every wanted: Verdict {
    times_placed(wanted, planned, partners.with_item_at(at, partner), 0)
      == times_placed(wanted, planned, partners, 0) + Int(planned[at] == wanted)
  }
}

proof fn placed_alone(planned: [Verdict], partners: [Size?], at: Size) {
  require at < partners.size and partners.size == planned.size

  claim every wanted: Verdict {
    times_placed(wanted, planned, partners, at + 1)
      == times_placed(wanted, planned, partners, at)
        + Int(planned[at] == wanted and partners[at] is none)
  }
}
