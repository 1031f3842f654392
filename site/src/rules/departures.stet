// Works out when a boat left, where the records don't say.
import ./span { Span }
import ./stay { Mooring, Stay, all_moorings }

// A stay with no recorded departure comes here ending as soon as she's ready. This lengthens it to
// the first minute in which nothing lies outside her.
pub fn estimate_departures(edit stays: List<Stay>) {
  claim stays.size == old stays.size
  claim every i, before in old stays { is_as_recorded(stays[i], before) }

  // Only an outer boat can hold up an inner one, so the outermost row is settled first.
  var rows = stays.filter_map(row_to_leave_from).sorted()
  rows.dedup()
  for row in reverse rows {
    wharf = all_moorings(stays)
    for edit stay in stays {
      if row_to_leave_from(stay) == row { wait_until_clear(edit stay, wharf) }
    }
  }
}

// No boat is moved, and no recorded time is changed.
spec fn is_as_recorded(stay: Stay, recorded: Stay) -> Bool {
  if not recorded.is_departure_estimated { return identical(stay, recorded) }
  stay.is_departure_estimated
    and stay.loading == recorded.loading
    and stay.during.from == recorded.during.from
    and stay.moorings.size == recorded.moorings.size
    and every i, was in recorded.moorings {
      now = stay.moorings[i]
      now.row == was.row and now.along == was.along and now.during.from == was.during.from
    }
}

fn row_to_leave_from(stay: Stay) -> Int? {
  if stay.is_departure_estimated { stay.moorings.last()?.row } else { none }
}

fn wait_until_clear(edit stay: Stay, wharf: [Mooring]) {
  require stay.is_departure_estimated
  claim is_as_recorded(stay, old stay)

  edit last = stay.moorings.last() else return
  outside = wharf.filter(other => other.during.to > last.during.to and other.is_outside(last))
  var clear_at = last.during.to
  while outside.first_where(other => other.during.has(clear_at)) is some(blocker) {
    clear_at = blocker.during.to
  }

  last.during = Span(last.during.from, clear_at)
  stay.during = Span(stay.during.from, clear_at)
}
