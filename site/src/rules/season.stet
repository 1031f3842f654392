// Everything that's worked out once from a set of stays.
import ./clashes { Clash, find_clashes }
import ./departures { estimate_departures }
import ./span { Span }
import ./stay { Mooring, Stay, StayId, all_moorings }
import ./timeline { Activity, Timeline }
import ./units { day, metre }

pub const stretch_length = 25 * metre

const shortest_quay = 150 * metre

// One boat, in one place, doing one thing. On the chart it's a rectangle.
pub data Piece { mooring: Mooring, activity: Activity, during: Span }

pub data Season {
  timelines: List<Timeline>,
  moorings: List<Mooring>,
  pieces: List<Piece>,
  clashes: List<Clash>,
  dates: Span,  // Whole days, which include every stay.
  quay: Span,   // Whole stretches, which include every boat.
  rows: Int,
}

pub fn Season.new(take stays: List<Stay>) -> Season {
  estimate_departures(edit stays)
  wharf = all_moorings(stays)
  timelines = stays.map(stay => Timeline(stay, wharf))
  Season {
    pieces: timelines.flat_map(pieces_of),
    timelines,
    moorings: wharf,
    clashes: find_clashes(wharf).sorted_by(clash => clash.during().from),
    dates: enclose(wharf.map(it => it.during), day, day),
    quay: enclose(wharf.map(it => it.along), stretch_length, shortest_quay),
    rows: wharf.map(it => it.row).max() else 1,
  }
}

pub fn Season.timeline(self, id: StayId) -> read Timeline? {
  @timelines.first_where(timeline => timeline.stay.id == id)
}

// The boats that are at the wharf in one minute.
pub fn Season.at(self, minute: Int) -> List<Piece> {
  @pieces.filter(piece => piece.during.has(minute))
}

// The first minute at which the most boats are boxed in together, if any ever is.
pub fn Season.worst_moment(self) -> Int? {
  var changes = List<(Int, Int)>()
  for piece in @pieces {
    if piece.activity == :boxed_in {
      changes.extend([(piece.during.from, 1), (piece.during.to, -1)])
    }
  }

  var worst: Int? = none, most = 0, boats = 0
  for (minute, change) in changes.sorted() {
    boats += change
    if boats > most { (worst, most) = (minute, boats) }
  }

  worst
}

fn pieces_of(timeline: Timeline) -> List<Piece> {
  var pieces = List<Piece>()
  for mooring in timeline.stay.moorings {
    for spell in timeline.spells {
      during = spell.during.within(mooring.during)
      if not during.is_empty() {
        pieces.push(Piece { mooring, activity: spell.activity, during })
      }
    }
  }

  pieces
}

fn enclose(spans: [Span], unit: Int, shortest: Int) -> Span {
  from = (spans.map(span => span.from).min() else 0).floor_div(unit) * unit
  to = (spans.map(span => span.to).max() else 0).ceil_div(unit) * unit
  Span(from, max(to, from + shortest))
}
