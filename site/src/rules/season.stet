// Everything that's worked out once from a set of stays.
import ./clashes { Clash, are_listed_once, are_the_clashes, clashes_may_be_reordered, find_clashes }
import ./cut { are_cut_from, cut_stays, cutting_changes_nothing_earlier, look_alike }
import ./departures { estimate_departures, has_same_clashes, is_as_recorded, leaves_by_the_rule }
import ./span { Span }
import ./stay {
  Mooring, Stay, StayId, all_moorings, are_told_apart, forever, is_in_one_place, never_ends_if_open,
}
import ./timeline {
  Activity, Spell, Timeline, blames_truly, divides_truly, has_whole_spells, spells_over,
  true_activity,
}
import ./units { day, metre }

part proofs/season

pub const stretch_length = 25 * metre

const shortest_quay = 150 * metre

// One boat, in one place, doing one thing. On the chart it's a rectangle.
pub data Piece { mooring: Mooring, activity: Activity, during: Span }

pub type Season {
  pub readonly timelines: List<Timeline>,
  pub readonly moorings: List<Mooring>,
  pub readonly pieces: List<Piece>,
  pub readonly clashes: List<Clash>,
  pub readonly cut_off: Int?,
  pub readonly dates: Span,  // Whole days, which include every stay. They stop at any cut-off.
  pub readonly quay: Span,   // Whole stretches, which include every boat.
  pub readonly rows: Int,
}
  // Each stay is judged against the whole wharf, just as the season shows it.
  claim @moorings == @timelines.flat_map(timeline => timeline.stay.moorings)
  claim every timeline in @timelines { divides_truly(timeline, @moorings) }
  claim every timeline in @timelines { blames_truly(timeline, @moorings) }
  claim every timeline in @timelines { has_whole_spells(timeline, @moorings) }
  claim are_the_clashes(@clashes, @moorings) and are_listed_once(@clashes)
  claim @timelines.all_distinct(timeline => timeline.stay.id)

  // In any minute, each boat that's there has one piece, which has her place and what she's doing.
  claim every minute: Int {
    shown(@pieces, minute) == scene(@timelines, @moorings, minute)
  }

  claim every piece in @pieces { @moorings.has(piece.mooring) and not piece.during.is_empty() }

  // No boat falls off the chart, or out of the whole season's figures.
  claim every mooring in @moorings {
    @dates.from <= mooring.during.from
      and mooring.during.to <= @dates.to
      and @quay.from <= mooring.along.from
      and mooring.along.to <= @quay.to
      and mooring.row <= @rows
  }
  claim (@quay.to - @quay.from) % stretch_length == 0

  // No minute from the cut-off on is in the season, and a boat that's still here stays up to it.
  claim if @cut_off is some(end) {
    @dates.from < end
      and @dates.to == end
      and every timeline in @timelines { ends_by(timeline.stay, end) }
  }

spec fn ends_by(stay: Stay, cut_off: Int) -> Bool {
  stay.during.to <= cut_off and if stay.departure == :still_here { stay.during.to == cut_off }
}

// Where each boat is in one minute, and what she's doing.
pub spec fn scene(timelines: [Timeline], wharf: [Mooring], minute: Int) -> [(Mooring, Activity)] {
  timelines.flat_map(it => doing(it.stay.moorings, true_activity(it.stay, wharf, minute), minute))
}

spec fn doing(moorings: [Mooring], activity: Activity, minute: Int) -> [(Mooring, Activity)] {
  moorings.filter(own => own.during.from <= minute < own.during.to).map(own => (own, activity))
}

pub spec fn shown(pieces: [Piece], minute: Int) -> [(Mooring, Activity)] {
  pieces.filter(it => it.during.from <= minute < it.during.to).map(it => (it.mooring, it.activity))
}

pub fn Season.new(take stays: List<Stay>) -> Season {
  proved require are_told_apart(stays)

  // It has each stay as it was recorded, except that a blank departure is estimated.
  claim result.timelines.size == old stays.size
  claim every i, recorded in old stays { is_as_recorded(result.timelines[i].stay, recorded) }
  claim every i, recorded in old stays {
    leaves_by_the_rule(result.timelines[i].stay, recorded, result.moorings)
  }

  // No flag is made or hidden by an estimate.
  claim every i, one in old stays {
    every j, another in old stays {
      has_same_clashes(result.timelines[i].stay, result.timelines[j].stay, one, another)
    }
  }

  estimate_departures(edit stays)
  proof are_still_told_apart(stays, old stays)
  Season.judge(stays, none)
}

// Departures are estimated from all the stays, later ones included, and only then are they cut.
pub fn Season.up_to(take stays: List<Stay>, cut_off: Int) -> Season {
  proved require are_told_apart(stays) and every stay in stays { never_ends_if_open(stay) }
  require cut_off < forever
  claim result.cut_off == cut_off
  claim if Season(old stays) returns whole {
    are_cut_from(stays_of(result), stays_of(whole), cut_off)
  }

  estimate_departures(edit stays)
  proof are_still_told_apart(stays, old stays)
  Season.judge(cut_stays(stays, cut_off), cut_off)
}

spec fn stays_of(season: Season) -> [Stay] { season.timelines.map(timeline => timeline.stay) }

// Moving the cut-off later changes no boat's place, category or blockers before it.
pub proof fn a_later_cut_off_changes_nothing(
  stays: List<Stay>,
  sooner: Int,
  later: Int,
  minute: Int,
) {
  require are_told_apart(stays) and every stay in stays { never_ends_if_open(stay) }
  require minute < sooner <= later < forever
  require Season(stays) returns _
  require Season.up_to(stays, sooner) returns _ and Season.up_to(stays, later) returns _
  claim look_alike(
    stays_of(Season.up_to(stays, sooner)),
    stays_of(Season.up_to(stays, later)),
    minute,
  )

  whole = stays_of(Season(stays))
  cutting_changes_nothing_earlier(stays_of(Season.up_to(stays, sooner)), whole, sooner, minute)
  cutting_changes_nothing_earlier(stays_of(Season.up_to(stays, later)), whole, later, minute)
}

// Works out the rest from stays whose ends are settled.
fn Season.judge(stays: [Stay], cut_off: Int?) -> Season {
  proved require are_told_apart(stays)
  proved require if cut_off is some(end) {
    every stay in stays { ends_by(stay, end) }
  }

  claim result.cut_off == cut_off and result.timelines.size == stays.size
  claim every i, stay in stays { identical(result.timelines[i].stay, stay) }
  claim result.moorings == stays.flat_map(stay => stay.moorings)

  wharf = all_moorings(stays)
  timelines = stays.map(stay => Timeline(stay, wharf))
  pieces = timelines.flat_map(pieces_of)
  prove every minute: Int { shown(pieces, minute) == scene(timelines, wharf, minute) } by {
    pieces_make_the_scene(timelines, wharf, minute)
  }

  // Each piece is cut from one of her own moorings, and those are all in the wharf.
  prove every piece in pieces { wharf.has(piece.mooring) } by {
    prove any timeline in timelines { timeline.stay.moorings.has(piece.mooring) }
  }

  var clashes = find_clashes(wharf)
  spec found = clashes
  clashes.sort_by(clash => clash.during().from)
  proof clashes_may_be_reordered(found, clashes, wharf)
  proof flat_map_same(stays, stay => stay.moorings, timelines, timeline => timeline.stay.moorings)
  prove every stay in stays {
    every own in stay.moorings { own.during.to <= stay.during.to }
  } by {
    is_in_one_place(stay, own.during.to - 1)
  }

  days = enclose(wharf.map(it => it.during), day, day)
  Season {
    pieces,
    timelines,
    moorings: wharf,
    clashes,
    cut_off,
    dates: if cut_off is some(end) { Span(min(days.from, end - 1), end) } else { days },
    quay: enclose(wharf.map(it => it.along), stretch_length, shortest_quay),
    rows: wharf.map(it => it.row).max() else 1,
  }
}

pub fn Season.timeline(self, id: StayId) -> read Timeline? {
  claim every timeline in @timelines { (result == timeline) == (timeline.stay.id == id) }

  @timelines.first_where(timeline => timeline.stay.id == id)
}

// The boats that are at the wharf in one minute.
pub fn Season.at(self, minute: Int) -> List<Piece> {
  claim result.map(it => (it.mooring, it.activity)) == scene(@timelines, @moorings, minute)

  @pieces.filter(piece => piece.during.has(minute))
}

// The first minute at which the most boats are boxed in together, if any ever is.
pub fn Season.worst_moment(self) -> Int? {
  var changes = List<(Int, Int)>()
  for piece in @pieces {
    if piece.activity == :boxed_in {
      changes.extend([(piece.during.from, 1), (piece.during.to, -1)])
    }
  }

  var worst: Int? = none, most = 0, boats = 0
  for (minute, change) in changes.sorted() {
    boats += change
    if boats > most { (worst, most) = (minute, boats) }
  }

  worst
}

fn pieces_of(timeline: Timeline) -> List<Piece> {
  claim every piece in result {
    timeline.stay.moorings.has(piece.mooring) and not piece.during.is_empty()
  }

  claim every minute: Int {
    shown(result, minute) == crossed(timeline.stay.moorings, timeline.spells, minute)
  }

  var pieces = List<Piece>()
  for mooring in timeline.stay.moorings {
    spec before = pieces
    for j, spell in timeline.spells {
      invariant every minute: Int {
        shown(pieces, minute)
          == shown(before, minute) + spells_at(mooring, timeline.spells[..j], minute)
      }

      during = spell.during.within(mooring.during)
      if not during.is_empty() {
        pieces.push(Piece { mooring, activity: spell.activity, during })
      }
    }
  }

  pieces
}

fn enclose(spans: [Span], unit: Int, shortest: Int) -> Span {
  from = (spans.map(span => span.from).min() else 0).floor_div(unit) * unit
  to = (spans.map(span => span.to).max() else 0).ceil_div(unit) * unit
  Span(from, max(to, from + shortest))
}
