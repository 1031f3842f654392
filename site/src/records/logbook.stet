// Gathers the lines of the records into stays.
import ../rules/season { Season }
import ../rules/stay { Stay, are_told_apart, never_ends_if_open }
import ./columns
import ./doubts { Doubt, find_doubts, could_be_anyones }
import ./entries { Entry, Reading, read_entries }
import ./faults { LeftOut, Refusal, UnreadArrival }
import ./grid { Grid }
import ./replacing { set_aside_replaced }
import ./spelling { boat_key }
import ./visit { Opening }

part proofs/logbook

const cut_off_hint = "If she's still here, fill in “Records up to”."

// Unless the sheet was refused, each line after the headings is a mooring in one of the stays, or
// is left out, or replaced.
// Each column with a heading is either read, or named in `ignored_headings`. One that's read as
// metres, though its heading may say otherwise, is named in `metre_headings`.
pub type Logbook {
  pub readonly cut_off: Int?,
  pub readonly refusal: Refusal?,
  pub readonly stays: List<Stay>,
  pub readonly left_out: List<LeftOut>,
  pub readonly doubts: List<Doubt>,
  pub readonly replaced_lines: List<Int>,
  pub readonly ignored_headings: List<Text>,
  pub readonly metre_headings: List<Text>,
}
  claim are_told_apart(@stays)
  claim every stay in @stays { never_ends_if_open(stay) }

  // A replaced line is in no stay, and has no doubt.
  claim every stay in @stays {
    every own in stay.moorings { not @replaced_lines.has(own.line) }
  }
  claim every doubt in @doubts { not @replaced_lines.has(doubt.line) }

  // Without a cut-off, no stay is open.
  claim if @cut_off is none {
    every stay in @stays { stay.departure != :still_here }
  }

// The stays depend on whether there's a cut-off, but not on when it is. The season cuts them.
pub fn Logbook.read(text: Str, cut_off: Int? = none, is_blank_still_here: Bool = false) -> Logbook {
  grid = Grid(text)
  var refusal: Refusal? = none
  reading = read_entries(grid) catch reason {
    refusal = reason
    Reading {}
  }

  (kept, replaced_lines) = set_aside_replaced(reading.entries)
  (stays, unused) = gather(kept, reading.unread_arrivals, opening_for(cut_off, is_blank_still_here))
  proof lines_tell_stays_apart(stays, unused, kept)
  doubts = find_doubts(stays, kept, reading.unread_arrivals.filter(could_be_anyones), cut_off)
  prove every doubt in doubts {
    any entry in kept { entry.line == doubt.line }
  }

  headings = grid.headings?.cells else []
  Logbook {
    cut_off,
    refusal,
    stays,
    left_out: (reading.left_out + unused).sorted_by(it => it.line),
    doubts,
    replaced_lines,
    ignored_headings: headings.filter(it => columns.is_ignored(it)),
    metre_headings: headings.filter(it => columns.is_assumed_metres(it)),
  }
}

pub proof fn any_cut_off_reads_the_same_stays(text: Str, one: Int, another: Int, is_ticked: Bool) {
  claim if Logbook.read(text, cut_off: one, is_blank_still_here: is_ticked) returns first
      and Logbook.read(text, cut_off: another, is_blank_still_here: is_ticked) returns second {
    identical(first.stays, second.stays)
  }
}

pub fn Logbook.season(self) -> Season {
  claim result.cut_off == @cut_off

  if @cut_off is some(end) { Season.up_to(@stays, end) } else { Season(@stays) }
}

// How many stays the season has.
pub fn Logbook.stays_begun(self) -> Int { @stays.count(stay => not @is_later(stay.during.from)) }

// How many usable lines tie up at or after the cut-off.
pub fn Logbook.later_lines(self) -> Int {
  @stays.sum(stay => stay.moorings.count(own => @is_later(own.during.from)))
}

fn Logbook.is_later(self, minute: Int) -> Bool { @cut_off is some(end) and minute >= end }

table opening_for(cut_off: Int?, is_blank_still_here: Bool) -> Opening {
  none | _     => :closed
  _    | false => :if_unfinished
  _    | true  => :if_blank
}

// Returns the stays in order of arrival, and the lines that couldn't be used in one.
fn gather(
  all_entries: [Entry],
  unread_arrivals: [UnreadArrival],
  opening: Opening,
) -> (List<Stay>, List<LeftOut>) {
  // No line is lost, and none is used twice.
  claim every line: Int {
    uses(result.0, result.1, line) == numbered(all_entries, line)
  }

  // No boat is moved.
  claim every stay in result.0 { is_from(stay, all_entries) }
  claim every stay in result.0 { ends_as_allowed(stay, opening) }

  var stays = List<Stay>(), unused = List<LeftOut>()
  boats = all_entries.group_by(entry => boat_key(entry.boat))
  unread_arrivals_of = unread_arrivals.group_by(it => boat_key(it.boat))
  spec var done = 0
  for name, hers in boats {
    invariant 0 <= done <= boats.size and identical(boats.entry_list()[done..], _rest.entry_list())
    invariant every line: Int {
      uses(stays, unused, line) == boats.entry_list()[..done].sum(it => numbered(it.value, line))
    }

    invariant every stay in stays {
      is_from(stay, all_entries) and ends_as_allowed(stay, opening)
    }

    add_visits(hers, unread_arrivals_of.get(name) else [], opening, edit stays, edit unused)
    spec done += 1
  }

  prove every line: Int {
    boats.entry_list().sum(it => numbered(it.value, line)) == numbered(all_entries, line)
  } by {
    sum_by_groups(
      all_entries,
      entry => boat_key(entry.boat),
      boats,
      entry => Int(entry.line == line),
    )
  }

  (stays.sorted_by(it => (it.during.from, it.id)), unused)
}

// How often a line appears as a mooring, or is left out.
spec fn uses(stays: [Stay], left_out: [LeftOut], line: Int) -> Int {
  stays.sum(stay => stay.moorings.count(it => it.line == line))
    + left_out.count(it => it.line == line)
}

spec fn numbered(lines: [Entry], line: Int) -> Int { lines.sum(entry => Int(entry.line == line)) }

// She's known by her first line, and each of her moorings is just where and when a line puts her.
spec fn is_from(stay: Stay, lines: [Entry]) -> Bool {
  stay.moorings.first()?.line == stay.id and every own in stay.moorings {
    any entry in lines {
      own.line == entry.line
        and own.row == entry.row
        and own.along.from == entry.position
        and own.during.from == entry.at
    }
  }
}

spec fn ends_as_allowed(stay: Stay, opening: Opening) -> Bool {
  never_ends_if_open(stay) and if opening == :closed { stay.departure != :still_here }
}

fn add_visits(
  hers: [Entry],
  unread_arrivals: [UnreadArrival],
  opening: Opening,
  edit stays: List<Stay>,
  edit unused: List<LeftOut>,
) {
  claim every line: Int {
    uses(stays, unused, line) == uses(old stays, old unused, line) + numbered(hers, line)
  }

  claim every stay in stays {
    (old stays).has(stay) or (is_from(stay, hers) and ends_as_allowed(stay, opening))
  }

  visits = split_into_visits(hers, unread_arrivals)
  for at, lines in visits {
    invariant every line: Int {
      uses(stays, unused, line)
        == uses(old stays, old unused, line) + visits[..at].sum(it => numbered(it, line))
    }

    is_last = at == visits.size - 1
    stays.push(
      visit.to_stay(hers[0].boat, lines, if is_last { opening } else { :closed })
    ) catch unusable {
      var message = unusable.reason
      if is_last and would_be_open(lines) { message.add(" {cut_off_hint}") }
      unused.append(lines.map(it => LeftOut { line: it.line, boat: it.boat, message }))
    }
  }
}

// Whether a cut-off would save these lines. A stay may be left out for a second reason that the
// first one hid, so the only sure way to tell is to make it again as if there were a cut-off.
fn would_be_open(lines: [Entry]) -> Bool {
  stay = visit.to_stay(lines[0].boat, lines, :if_unfinished) catch _ { return false }
  stay.departure == :still_here
}

// The lines and the unread arrivals are all one boat's.
fn split_into_visits(hers: [Entry], unread_arrivals: [UnreadArrival]) -> List<List<Entry>> {
  claim every line: Int { result.sum(it => numbered(it, line)) == numbered(hers, line) }
  claim every lines in result {
    not lines.is_empty() and every entry in lines { hers.has(entry) }
  }

  var visits = List<List<Entry>>()
  in_order = hers.sorted_by(it => (it.at, it.length is none))
  for at, entry in in_order {
    invariant every line: Int {
      visits.sum(it => numbered(it, line)) == numbered(in_order[..at], line)
    }

    if edit visits.last() is some(current) and is_move(entry, current, unread_arrivals) {
      current.push(entry)
    } else {
      visits.push([entry])
    }
  }

  visits
}

fn is_move(entry: Entry, current: [Entry], unread_arrivals: [UnreadArrival]) -> Bool {
  previous = current.last() else return false
  if previous.left == entry.at { return true }
  if entry.length is not none { return false }
  if visit.departures(current).max() is some(left) { return entry.at < left }

  // A move that follows an unread arrival belongs to that visit, and mustn't stretch this one.
  not unread_arrivals.any(it => comes_between(it, previous, entry))
}

// If its time can't be read, its place in the sheet is all that there is to go by.
fn comes_between(arrival: UnreadArrival, earlier: Entry, later: Entry) -> Bool {
  if arrival.at is some(at) { return earlier.at < at <= later.at }
  min(earlier.line, later.line) < arrival.line < max(earlier.line, later.line)
}
