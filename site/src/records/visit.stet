// Turns the lines about one visit, which are an arrival and any moves after it, into a stay.
import ../rules/span { Span }
import ../rules/stay { Mooring, Stay }
import ./entries { Entry }

pub data Unusable { reason: Text }

// The entries are in order of time. The loading and the departure may be on any of them.
pub fn to_stay(boat: Str, entries: [Entry]) -> Stay {
  require not entries.is_empty()

  // Each line puts her exactly where and when it says.
  claim if succeeds {
    result.moorings.size == entries.size and every i, entry in entries {
      mooring = result.moorings[i]
      mooring.line == entry.line
        and mooring.row == entry.row
        and mooring.during.from == entry.at
        and mooring.along.from == entry.position
        and (entry.length is not some(length) or mooring.along.to == entry.position + length)
    }
  }

  length = agreed("lengths", entries.filter_map(entry => entry.length)) else fail Unusable {
    reason: "Length is blank, which marks a move, but she isn't at the wharf then.",
  }

  if entries.chunks_by(entry => entry.at).size < entries.size {
    fail Unusable { reason: "She ties up twice in the same minute." }
  }

  left = agreed("times for leaving", departures(entries))
  loading = find_loading(entries, left)
  (arrived, last_move) = (entries[0].at, entries[entries.size - 1].at)
  end = left else max(loading.to, last_move + 1)
  if end <= last_move {
    fail Unusable { reason: "Left has to be later than Arrived." }
  }

  if loading.from < arrived {
    fail Unusable { reason: "Her loading starts before she arrives." }
  }

  if loading.to > end {
    fail Unusable { reason: "She leaves before her loading ends." }
  }

  id = entries[0].line
  moorings = List.filled_by(entries.size, i => Mooring {
    line: entries[i].line,
    stay: id,
    boat,
    row: entries[i].row,
    along: Span(entries[i].position, entries[i].position + length),
    during: Span(entries[i].at, entries.get(i + 1)?.at else end),
  })

  Stay {
    id,
    boat,
    during: Span(arrived, end),
    loading,
    moorings,
    is_departure_estimated: left is none,
  }
}

// The times given for leaving the wharf. Leaving one place as she ties up at the next isn't one.
pub fn departures(entries: [Entry]) -> List<Int> {
  var times = List<Int>()
  for i, entry in entries {
    if entry.left is some(left) and left != entries.get(i + 1)?.at { times.push(left) }
  }

  times
}

fn find_loading(entries: [Entry], left: Int?) -> Span {
  from = agreed("starts for her loading", entries.filter_map(entry => entry.loading_from))
  to = agreed("ends for her loading", entries.filter_map(entry => entry.loading_to))
  minutes = agreed("loading hours", entries.filter_map(entry => entry.loading_minutes))
  if from is none and to is none and minutes is none {
    // She never loaded, so she was waiting for her turn until she gave up.
    gave_up = left else fail Unusable {
      reason: "She has no loading times, and no time for leaving. If this is a move, leave Length blank.",
    }

    return Span(gave_up, gave_up)
  }

  if from is none and to is some(end) and minutes is some(taken) { return Span(end - taken, end) }
  start = from
    else entries.first_where(entry => entry.row == 1)?.at
    else fail Unusable { reason: "Loading from is blank, and she never reaches the quay." }
  end = to
    else minutes.map(taken => start + taken)
    else fail Unusable { reason: "Her loading has no end. Fill in Loading to or Loading hours." }
  if end < start {
    fail Unusable { reason: "Her loading ends before it starts." }
  }

  Span(start, end)
}

// Several lines may repeat a value, but they mustn't disagree about it.
fn agreed(what: Str, values: [Int]) -> Int? {
  claim if succeeds {
    every value in values { result == value }
  }

  first = try values.first()
  if values.any(value => value != first) {
    fail Unusable { reason: "The lines of this stay give different {what}." }
  }

  first
}
