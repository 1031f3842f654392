// Works out when a boat left, where the records don't say.
import ./clashes { contradict, have_one_place }
import ./stay { Mooring, Stay, all_moorings }

part proofs/departures

// A stay with no recorded departure comes here ending at her earliest minute, when she's loaded and
// has made her last move. This lengthens it to the first minute in which she's taken to have gone.
pub fn estimate_departures(edit stays: List<Stay>) {
  claim stays.size == old stays.size
  claim every i, before in old stays { is_as_recorded(stays[i], before) }
  claim every i, before in old stays { leaves_by_the_rule(stays[i], before, wharf_of(stays)) }

  // Estimating never makes a clash, and never hides one.
  claim every i, one in old stays {
    every j, another in old stays { has_same_clashes(stays[i], stays[j], one, another) }
  }

  // Only an outer boat can hold up an inner one, so the outermost row is settled first.
  var rows = stays.filter_map(row_to_leave_from).sorted()
  rows.dedup()
  prove every before in old stays {
    if row_to_leave_from(before) is some(hers) { rows.has(hers) }
  }

  for at, row in reverse rows {
    // The rows further out are settled, and the others haven't been touched.
    invariant every i, before in old stays {
      if row_to_leave_from(before) is some(hers) and rows[at..].has(hers) {
        leaves_by_the_rule(stays[i], before, wharf_of(stays))
      } else {
        identical(stays[i], before)
      }
    }

    spec earlier = stays
    settle_row(edit stays, row)

    // That doesn't upset the rows further out.
    prove every i, before in old stays {
      if row_to_leave_from(before) is some(hers) and rows[at + 1..].has(hers) {
        leaves_by_the_rule(stays[i], before, wharf_of(stays))
      }
    } by {
      still_leaves_by_the_rule(earlier, stays, row, stays[i], before)
    }
  }

  proof the_rule_keeps_clashes(stays, old stays)
}

// No boat is moved, and no recorded time is changed.
pub spec fn is_as_recorded(stay: Stay, recorded: Stay) -> Bool {
  if recorded.departure != :estimated { return identical(stay, recorded) }
  stay.departure == :estimated
    and stay.id == recorded.id
    and stay.boat == recorded.boat
    and stay.loading == recorded.loading
    and stay.during.from == recorded.during.from
    and stay.moorings.size == recorded.moorings.size
    and every i, was in recorded.moorings {
      now = stay.moorings[i]
      is_last = i == recorded.moorings.size - 1
      now.line == was.line
        and now.boat == was.boat
        and now.row == was.row
        and now.along == was.along
        and now.during.from == was.during.from
        and if is_last { now.during.to >= was.during.to } else { now.during.to == was.during.to }
    }
}

// Her stay and her last mooring both end in the first minute, from her earliest, that she has gone.
pub spec fn leaves_by_the_rule(stay: Stay, recorded: Stay, wharf: [Mooring]) -> Bool {
  if recorded.departure != :estimated { return true }
  last = recorded.moorings.last() else return true
  stay.moorings.last()?.during.to == stay.during.to
    and has_gone(last, wharf, stay.during.to)
    and every minute in last.during.to..stay.during.to { not has_gone(last, wharf, minute) }
}

spec fn has_gone(last: Mooring, wharf: [Mooring], minute: Int) -> Bool {
  is_covered = any other in wharf {
    other.during.from <= minute < other.during.to
      and other.row > last.row
      and other.along.overlaps(last.along)
  }

  is_replaced = any other in wharf {
    other.during.from == minute and other.row == last.row and other.along.overlaps(last.along)
  }

  is_back = any other in wharf { other.during.from == minute and other.boat == last.boat }
  not is_covered or is_replaced or is_back
}

pub spec fn has_same_clashes(
  one: Stay,
  another: Stay,
  one_before: Stay,
  another_before: Stay,
) -> Bool {
  every i, a in one_before.moorings {
    every j, b in another_before.moorings {
      contradict(one.moorings[i], another.moorings[j]) == contradict(a, b)
    }
  }
}

spec fn wharf_of(stays: [Stay]) -> [Mooring] { stays.flat_map(stay => stay.moorings) }

fn row_to_leave_from(stay: Stay) -> Int? {
  if stay.departure == :estimated { stay.moorings.last()?.row } else { none }
}

fn settle_row(edit stays: List<Stay>, row: Int) {
  claim changes_only(row, stays, old stays)
  claim every i, before in old stays {
    if row_to_leave_from(before) == row { leaves_by_the_rule(stays[i], before, wharf_of(stays)) }
  }

  wharf = all_moorings(stays)
  for edit stay in stays {
    if row_to_leave_from(stay) == row { wait_until_gone(edit stay, wharf) }
  }

  // The rule held of the wharf as it was, and so it holds of the wharf as it is now.
  prove every i, before in old stays {
    if row_to_leave_from(before) == row { leaves_by_the_rule(stays[i], before, wharf) }
  }

  prove every i, before in old stays {
    if row_to_leave_from(before) == row { leaves_by_the_rule(stays[i], before, wharf_of(stays)) }
  } by {
    still_leaves_by_the_rule(old stays, stays, row, stays[i], before)
  }
}

fn wait_until_gone(edit stay: Stay, wharf: [Mooring]) {
  require stay.departure == :estimated
  claim is_as_recorded(stay, old stay)
  claim leaves_by_the_rule(stay, old stay, wharf)

  last = stay.moorings[stay.moorings.size - 1]
  gone_at = first_displaced(last, wharf, first_clear(last, wharf))
  stay.lengthen_to(gone_at)
}

// The first minute, from her earliest, in which nothing lies outside her.
fn first_clear(last: Mooring, wharf: [Mooring]) -> Int {
  claim result >= last.during.to
  claim not any other in wharf { other.during.has(result) and other.is_outside(last) }
  claim every minute in last.during.to..result {
    any other in wharf { other.during.has(minute) and other.is_outside(last) }
  }

  outside = wharf.filter(other => other.during.to > last.during.to and other.is_outside(last))
  var clear_at = last.during.to
  while outside.first_where(other => other.during.has(clear_at)) is some(blocker) {
    clear_at = blocker.during.to
  }

  clear_at
}

// The first minute, from her earliest, in which a boat ties up in her place or she ties up again.
// If there's none before `limit`, it's `limit`.
fn first_displaced(last: Mooring, wharf: [Mooring], limit: Int) -> Int {
  if limit <= last.during.to { return limit }
  var first = limit
  for at, other in wharf {
    invariant first <= limit
    invariant every seen in wharf[..at] {
      if last.during.to <= seen.during.from < first { not displaces(seen, last) }
    }

    if last.during.to <= other.during.from < first and displaces(other, last) {
      first = other.during.from
    }
  }

  first
}

fn displaces(other: Mooring, last: Mooring) -> Bool {
  have_one_place(other, last) or other.boat == last.boat
}
