// The lemmas behind the claims of estimate_departures.
part of departures

spec fn are_as_recorded(stays: [Stay], recorded: [Stay]) -> Bool {
  stays.size == recorded.size and every i, before in recorded { is_as_recorded(stays[i], before) }
}

spec fn changes_only(row: Int, stays: [Stay], earlier: [Stay]) -> Bool {
  are_as_recorded(stays, earlier) and every i, before in earlier {
    row_to_leave_from(before) == row or identical(stays[i], before)
  }
}

// A departure depends only on when boats tie up, and on when those further out leave. So settling a
// row doesn't upset a departure from that row, or from one outside it.
proof fn still_leaves_by_the_rule(
  earlier: [Stay],
  stays: [Stay],
  row: Int,
  stay: Stay,
  recorded: Stay,
) {
  require changes_only(row, stays, earlier)
  require row_to_leave_from(recorded) is some(hers) and hers >= row
  require leaves_by_the_rule(stay, recorded, wharf_of(earlier))
  claim leaves_by_the_rule(stay, recorded, wharf_of(stays))

  each_has_a_twin(earlier, stays, row)
  each_has_a_twin(stays, earlier, row)
}

// They're alike, except that in `row` they may end at different times.
spec fn are_twins(a: Mooring, b: Mooring, row: Int) -> Bool {
  a.boat == b.boat
    and a.row == b.row
    and a.along == b.along
    and a.during.from == b.during.from
    and (a.row == row or a.during.to == b.during.to)
}

proof fn each_has_a_twin(these: [Stay], those: [Stay], row: Int) {
  require these.size == those.size
  require every i, stay in these {
    stay.moorings.size == those[i].moorings.size
      and every j, a in stay.moorings { are_twins(a, those[i].moorings[j], row) }
  }

  claim every a in wharf_of(these) {
    any b in wharf_of(those) { are_twins(a, b, row) }
  }
}

proof fn the_rule_keeps_clashes(stays: [Stay], recorded: [Stay]) {
  require are_as_recorded(stays, recorded)
  require every i, before in recorded { leaves_by_the_rule(stays[i], before, wharf_of(stays)) }
  claim every i, one in recorded {
    every j, another in recorded { has_same_clashes(stays[i], stays[j], one, another) }
  } by {
    goes_before_a_new_clash(stays[i], one, stays[j], wharf_of(stays))
    goes_before_a_new_clash(stays[j], another, stays[i], wharf_of(stays))
  }
}

// Whatever clashes with her had tied up before her earliest minute, or it would have ended her
// stay.
proof fn goes_before_a_new_clash(stay: Stay, recorded: Stay, rival: Stay, wharf: [Mooring]) {
  require is_as_recorded(stay, recorded) and leaves_by_the_rule(stay, recorded, wharf)
  require every other in rival.moorings { wharf.has(other) }
  claim every i, was in recorded.moorings {
    every other in rival.moorings {
      if contradict(stay.moorings[i], other) { other.during.from < was.during.to }
    }
  } by {
    prove has_gone(was, wharf, other.during.from)
  }
}
