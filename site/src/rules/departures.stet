// Works out when a boat left, where the records don't say.
import ./clashes { contradict }
import ./span { Span }
import ./stay { Mooring, Stay, all_moorings }

// A stay with no recorded departure comes here ending as soon as she's ready. This lengthens it to
// the first minute in which nothing lies outside her.
pub fn estimate_departures(edit stays: List<Stay>) {
  claim stays.size == old stays.size
  claim every i, before in old stays { is_as_recorded(stays[i], before) }
  claim every i, before in old stays { leaves_by_the_rule(stays[i], before, wharf_of(stays)) }

  // Estimating never makes a clash, and never hides one.
  claim every i, one in old stays {
    every j, another in old stays { has_same_clashes(stays[i], stays[j], one, another) }
  }

  // Only an outer boat can hold up an inner one, so the outermost row is settled first.
  var rows = stays.filter_map(row_to_leave_from).sorted()
  rows.dedup()
  for row in reverse rows {
    wharf = all_moorings(stays)
    for edit stay in stays {
      if row_to_leave_from(stay) == row { wait_until_clear(edit stay, wharf) }
    }
  }
}

// No boat is moved, and no recorded time is changed.
spec fn is_as_recorded(stay: Stay, recorded: Stay) -> Bool {
  if not recorded.is_departure_estimated { return identical(stay, recorded) }
  stay.is_departure_estimated
    and stay.loading == recorded.loading
    and stay.during.from == recorded.during.from
    and stay.moorings.size == recorded.moorings.size
    and every i, was in recorded.moorings {
      now = stay.moorings[i]
      is_last = i == recorded.moorings.size - 1
      now.boat == was.boat
        and now.row == was.row
        and now.along == was.along
        and now.during.from == was.during.from
        and if is_last { now.during.to >= was.during.to } else { now.during.to == was.during.to }
    }
}

// Her stay and her last mooring both end in the first minute, from her earliest, that she has gone.
spec fn leaves_by_the_rule(stay: Stay, recorded: Stay, wharf: [Mooring]) -> Bool {
  if not recorded.is_departure_estimated { return true }
  last = recorded.moorings.last() else return true
  stay.moorings.last()?.during.to == stay.during.to
    and has_gone(last, wharf, stay.during.to)
    and every minute in last.during.to..stay.during.to { not has_gone(last, wharf, minute) }
}

spec fn has_gone(last: Mooring, wharf: [Mooring], minute: Int) -> Bool {
  is_covered = any other in wharf {
    other.during.from <= minute < other.during.to
      and other.row > last.row
      and other.along.overlaps(last.along)
  }

  is_replaced = any other in wharf {
    other.during.from == minute and other.row == last.row and other.along.overlaps(last.along)
  }

  is_back = any other in wharf { other.during.from == minute and other.boat == last.boat }
  not is_covered or is_replaced or is_back
}

// The records never give a mooring that lasts no time, so this says nothing of one.
spec fn has_same_clashes(one: Stay, another: Stay, one_before: Stay, another_before: Stay) -> Bool {
  every i, a in one_before.moorings {
    every j, b in another_before.moorings {
      if not a.during.is_empty() and not b.during.is_empty() {
        contradict(one.moorings[i], another.moorings[j]) == contradict(a, b)
      }
    }
  }
}

spec fn wharf_of(stays: [Stay]) -> [Mooring] { stays.flat_map(stay => stay.moorings) }

fn row_to_leave_from(stay: Stay) -> Int? {
  if stay.is_departure_estimated { stay.moorings.last()?.row } else { none }
}

fn wait_until_clear(edit stay: Stay, wharf: [Mooring]) {
  require stay.is_departure_estimated
  claim is_as_recorded(stay, old stay)

  edit last = stay.moorings.last() else return
  outside = wharf.filter(other => other.during.to > last.during.to and other.is_outside(last))
  var clear_at = last.during.to
  while outside.first_where(other => other.during.has(clear_at)) is some(blocker) {
    clear_at = blocker.during.to
  }

  last.during = Span(last.during.from, clear_at)
  stay.during = Span(stay.during.from, clear_at)
}
