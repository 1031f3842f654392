// Turns the lines about one visit, which are an arrival and any moves after it, into a stay.
import ../rules/span { Span }
import ../rules/stay { Departure, Mooring, Stay, forever }
import ./entries { Entry }

pub data Unusable { reason: Text }

// Whether a visit with no recorded departure is an open stay, which never ends.
pub type Opening = closed | if_unfinished | if_blank

// The entries are in order of time. The loading and the departure may be on any of them.
pub fn to_stay(boat: Str, entries: [Entry], opening: Opening) -> Stay {
  require not entries.is_empty()

  // Each line puts her exactly where and when it says.
  claim if succeeds {
    result.moorings.size == entries.size and every i, entry in entries {
      mooring = result.moorings[i]
      mooring.line == entry.line
        and mooring.row == entry.row
        and mooring.during.from == entry.at
        and mooring.along.from == entry.position
        and (entry.length is not some(length) or mooring.along.to == entry.position + length)
    }
  }

  // She keeps each place until she ties up at the next, and the last one until she leaves.
  claim if succeeds {
    result.during.from == entries[0].at and every i, mooring in result.moorings {
      mooring.during.to == if i + 1 < entries.size { entries[i + 1].at } else { result.during.to }
    }
  }

  // She's the same boat, of the same length, wherever she moves.
  claim if succeeds {
    result.id == entries[0].line and result.boat == boat and every mooring in result.moorings {
      every entry in entries {
        if entry.length is some(length) { mooring.along.to == mooring.along.from + length }
      }
    }
  }

  // A recorded departure stands, and only a blank one is open or is marked as an estimate.
  claim if succeeds {
    every i, entry in entries {
      if gives_departure(entries, i) { entry.left == result.during.to }
    }
  }

  claim if succeeds {
    (result.departure == :recorded) == any i in 0..entries.size { gives_departure(entries, i) }
  }

  claim if succeeds {
    (result.departure == :still_here) == is_open(entries, opening)
  }

  claim if succeeds and is_open(entries, opening) { result.during.to == forever }

  // An estimate starts from her earliest minute.
  claim if succeeds and result.departure == :estimated {
    could_leave(entries, result.loading, result.during.to)
      and not could_leave(entries, result.loading, result.during.to - 1)
  }

  claim if succeeds {
    if is_open(entries, opening) and has_yet_to_finish(entries) {
      loads_forever(result.loading, entries)
    } else {
      loads_as_recorded(
        result.loading,
        entries,
        if result.departure == :recorded { result.during.to } else { none },
      )
    }
  }

  // Lines that agree with one another, and whose times are in order, are never refused.
  claim every loading: Span {
    every gone: Int? {
      has_time = not is_open(entries, opening) or could_leave(entries, loading, forever)
      if are_consistent(entries, loading, gone) and has_time { succeeds }
    }
  }

  // That holds too of an open stay whose loading has no end.
  claim every loading: Span {
    if is_open(entries, opening)
        and has_yet_to_finish(entries)
        and loads_forever(loading, entries)
        and agree(entries)
        and are_in_order(entries, loading, forever) {
      succeeds
    }
  }

  length = agreed("lengths", entries.filter_map(entry => entry.length)) else fail Unusable {
    reason: "Length is blank, which marks a move, but she isn't at the wharf then.",
  }

  for i in 1..entries.size {
    if entries[i - 1].at == entries[i].at {
      fail Unusable { reason: "She ties up twice in the same minute." }
    }
  }

  left = agreed("times for leaving", departures(entries))
  is_endless = left is none and opening != :closed and is_unfinished(entries)
  loading = find_loading(entries, left, is_endless)
  departure: Departure = if left is not none {
    :recorded
  } else if is_endless or opening == :if_blank {
    :still_here
  } else {
    :estimated
  }

  (arrived, last_move) = (entries[0].at, entries[entries.size - 1].at)
  end = left else if departure == :still_here { forever } else { max(loading.to, last_move + 1) }
  if end <= last_move {
    fail Unusable { reason: "Left has to be later than Arrived." }
  }

  if loading.from < arrived {
    fail Unusable { reason: "Her loading starts before she arrives." }
  }

  if loading.to > end {
    fail Unusable { reason: "She leaves before her loading ends." }
  }

  moorings = List.filled_by(entries.size, i => Mooring {
    line: entries[i].line,
    stay: entries[0].line,
    boat,
    row: entries[i].row,
    along: Span(entries[i].position, entries[i].position + length),
    during: Span(entries[i].at, entries.get(i + 1)?.at else end),
  })

  Stay(moorings, loading, departure: departure)
}

// Whether her loading, as far as the lines go, either hasn't started or is still under way.
fn is_unfinished(entries: [Entry]) -> Bool {
  if entries.any(entry => entry.loading_to is not none) { return false }
  has_started = entries.any(entry => entry.loading_from is not none or entry.row == 1)
  not has_started or entries.all(entry => entry.loading_minutes is none)
}

spec fn is_open(entries: [Entry], opening: Opening) -> Bool {
  (not any i in 0..entries.size { gives_departure(entries, i) })
    and (opening == :if_blank or (opening == :if_unfinished and has_yet_to_finish(entries)))
}

// She has no loading times, or only hours and never reaches row 1, or only a start.
spec fn has_yet_to_finish(entries: [Entry]) -> Bool {
  has_start = any entry in entries { entry.loading_from is not none }
  has_end = any entry in entries { entry.loading_to is not none }
  has_hours = any entry in entries { entry.loading_minutes is not none }
  reaches_the_quay = any entry in entries { entry.row == 1 }
  (not has_start and not has_end and not has_hours)
    or (has_hours and not has_start and not has_end and not reaches_the_quay)
    or (has_start and not has_end and not has_hours)
}

// She works from the start that's given, and if there's none she never starts.
spec fn loads_forever(loading: Span, entries: [Entry]) -> Bool {
  loading.to == forever
    and (every entry in entries {
      entry.loading_from is none or entry.loading_from == loading.from
    })
    and (loading.from == forever or any entry in entries { entry.loading_from is not none })
}

// Whether a line's Left is for leaving the wharf, and not just for moving to her next place.
spec fn gives_departure(entries: [Entry], i: Int) -> Bool {
  left = entries.get(i)?.left else return false
  i + 1 == entries.size or entries[i + 1].at != left
}

spec fn could_leave(entries: [Entry], loading: Span, minute: Int) -> Bool {
  minute >= loading.to and every entry in entries { minute > entry.at }
}

// Each end of her loading that's given stands, and only a blank one is worked out.
spec fn loads_as_recorded(loading: Span, entries: [Entry], left: Int?) -> Bool {
  has_start = any entry in entries { entry.loading_from is not none }
  has_end = any entry in entries { entry.loading_to is not none }
  has_hours = any entry in entries { entry.loading_minutes is not none }
  (from, to) = (loading.from, loading.to)
  if not (has_start or has_end or has_hours) { return left == from and left == to }

  keeps_what_is_given = every entry in entries {
    (entry.loading_from is none or entry.loading_from == from)
      and (entry.loading_to is none or entry.loading_to == to)
      and if entry.loading_minutes is some(taken) { (has_start and has_end) or to - from == taken }
  }

  starts_at_the_quay = entries.first_where(entry => entry.row == 1)?.at == from
  keeps_what_is_given
    and (has_end or has_hours)
    and (has_start or (has_end and has_hours) or starts_at_the_quay)
}

// Whether the lines all describe one stay, which has this loading and this departure.
spec fn are_consistent(entries: [Entry], loading: Span, left: Int?) -> Bool {
  leaves_as_recorded = (left is not none)
      == (any i in 0..entries.size { gives_departure(entries, i) })
    and every i, entry in entries {
      if gives_departure(entries, i) { entry.left == left }
    }

  agree(entries)
    and leaves_as_recorded
    and loads_as_recorded(loading, entries, left)
    and are_in_order(entries, loading, left)
}

// They give her one length, and no two numbers of loading hours.
spec fn agree(entries: [Entry]) -> Bool {
  has_length = any entry in entries { entry.length is not none }
  has_length and every a in entries {
    every b in entries {
      (a.length is none or b.length is none or a.length == b.length)
        and (a.loading_minutes is none
          or b.loading_minutes is none
          or a.loading_minutes == b.loading_minutes)
    }
  }
}

spec fn are_in_order(entries: [Entry], loading: Span, end: Int?) -> Bool {
  (every i in 1..entries.size { entries[i - 1].at < entries[i].at })
    and (if entries.first() is some(arrival) { arrival.at <= loading.from })
    and if end is some(minute) { could_leave(entries, loading, minute) }
}

// The times given for leaving the wharf. Leaving one place as she ties up at the next isn't one.
pub fn departures(entries: [Entry]) -> List<Int> {
  claim every i, entry in entries {
    if gives_departure(entries, i) { entry.left is some(left) and result.has(left) }
  }

  claim every time in result {
    any i, entry in entries { gives_departure(entries, i) and entry.left == time }
  }

  var times = List<Int>()
  for i, entry in entries {
    if entry.left is some(left) and left != entries.get(i + 1)?.at { times.push(left) }
  }

  times
}

fn find_loading(entries: [Entry], left: Int?, is_endless: Bool) -> Span {
  proved require if is_endless { left is none and has_yet_to_finish(entries) }
  claim if succeeds {
    if is_endless {
      loads_forever(result, entries)
    } else {
      loads_as_recorded(result, entries, left)
    }
  }

  claim every loading: Span {
    if is_endless and agree(entries) and loads_forever(loading, entries) {
      succeeds and result == loading
    }
  }

  claim every loading: Span {
    if are_consistent(entries, loading, left) { succeeds and result == loading }
  }

  from = agreed("starts for her loading", entries.filter_map(entry => entry.loading_from))
  to = agreed("ends for her loading", entries.filter_map(entry => entry.loading_to))
  minutes = agreed("loading hours", entries.filter_map(entry => entry.loading_minutes))
  if is_endless { return Span(from else forever, forever) }
  if from is none and to is none and minutes is none {
    // She never loaded, so she was waiting for her turn until she gave up.
    gave_up = left else fail Unusable {
      reason: "She has no loading times, and no time for leaving. If this is a move, leave Length blank.",
    }

    return Span(gave_up, gave_up)
  }

  if from is none and to is some(end) and minutes is some(taken) { return Span(end - taken, end) }
  start = from
    else entries.first_where(entry => entry.row == 1)?.at
    else fail Unusable { reason: "Loading from is blank, and she never reaches the quay." }
  end = to
    else minutes.map(taken => start + taken)
    else fail Unusable { reason: "Her loading has no end. Fill in Loading to or Loading hours." }
  if end < start {
    fail Unusable { reason: "Her loading ends before it starts." }
  }

  Span(start, end)
}

// Several lines may repeat a value, but they mustn't disagree about it.
fn agreed(what: Str, values: [Int]) -> Int? {
  claim if succeeds {
    every value in values { result == value }
  }

  claim succeeds == every value in values { value == values[0] }
  claim if values.is_empty() { succeeds and result is none }

  first = try values.first()
  if values.any(value => value != first) {
    fail Unusable { reason: "The lines of this stay give different {what}." }
  }

  first
}
