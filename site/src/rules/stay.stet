// What the records say about each boat. Times are in minutes on the wharf's own clock, and
// distances are in centimetres along the quay.
import ./span { Span }

// A stay is known by the line of the records on which the boat arrives.
pub type StayId = Int

// One boat in one place, from when she ties up until she moves or leaves.
pub data Mooring {
  key line: Int,
  stay: StayId,
  boat: Text,
  row: Int,  // Row 1 is against the quay, and row 2 is tied outside that.
  along: Span,
  during: Span,
}

// The end of an open stay. It's two million years off, and no record can be dated after 9999.
pub const forever = 1 << 40

// How her stay's end is known. If she's still here she has no departure, and it runs to `forever`,
// or to where it was cut.
pub table Departure | label: Str {
  recorded          | "recorded"
  estimated         | "estimated"
  still_here        | "still here"
}

// One visit to the wharf. She's ready to leave when her loading ends.
pub type Stay {
  pub readonly key id: StayId,
  pub readonly boat: Text,
  pub readonly during: Span,
  pub readonly loading: Span,
  pub readonly moorings: List<Mooring>,
  pub readonly departure: Departure,
}
  claim @during.from <= @loading.from and @loading.to <= @during.to
  claim every own in @moorings { own.stay == @id and own.boat == @boat }
  claim are_unbroken(@moorings)
  claim @moorings.first()?.during.from == @during.from and @moorings.last()?.during.to == @during.to

// Each lasts a minute or more, and starts as the one before it ends.
pub spec fn are_unbroken(moorings: [Mooring]) -> Bool {
  (every own in moorings { own.during.from < own.during.to })
    and every i in 1..moorings.size { moorings[i - 1].during.to == moorings[i].during.from }
}

pub fn Stay.new(
  take moorings: List<Mooring>,
  loading: Span,
  departure: Departure = :recorded,
) -> Stay {
  require not moorings.is_empty()
  proved require are_unbroken(moorings)
  proved require every own in moorings {
    own.stay == moorings[0].stay and own.boat == moorings[0].boat
  }

  proved require moorings[0].during.from <= loading.from
  proved require loading.to <= moorings[moorings.size - 1].during.to

  Stay {
    id: moorings[0].stay,
    boat: moorings[0].boat,
    during: Span(moorings[0].during.from, moorings[moorings.size - 1].during.to),
    loading,
    moorings,
    departure,
  }
}

// Keeps her in her last place until `minute`. It's the only way to change a stay, so nothing can
// move a boat, or alter a departure that's on record.
pub fn Stay.lengthen_to(edit self, minute: Int) {
  proved require @departure == :estimated and minute >= @during.to

  edit last = @moorings[@moorings.size - 1]
  last.during = Span(last.during.from, minute)
  @during = Span(@during.from, minute)
}

// The part of her stay that's before the cut-off. If it went on past that, she's still here.
pub fn Stay.before(self, cut_off: Int) -> Stay {
  require @during.from < cut_off
  claim is_cut_from(result, self, cut_off)

  last = @moorings.find_where(own => own.during.to >= cut_off) else @moorings.size - 1
  Stay(
    @moorings[..last + 1].map(own => Mooring { ..own, during: own.during.before(cut_off) }),
    @loading.before(cut_off),
    departure: if @during.to > cut_off { :still_here } else { @departure },
  )
}

// It has each place that she tied up in before the cut-off, and no time is changed but a later one.
pub spec fn is_cut_from(part: Stay, whole: Stay, cut_off: Int) -> Bool {
  part.id == whole.id
    and part.boat == whole.boat
    and part.departure == (if whole.during.to > cut_off { :still_here } else { whole.departure })
    and is_clipped(part.during, whole.during, cut_off)
    and is_clipped(part.loading, whole.loading, cut_off)
    and part.moorings.size <= whole.moorings.size
    and every i, was in whole.moorings {
      if i < part.moorings.size {
        is_same_place(part.moorings[i], was)
          and is_clipped(part.moorings[i].during, was.during, cut_off)
      } else {
        was.during.from >= cut_off
      }
    }
}

pub spec fn is_clipped(part: Span, whole: Span, cut_off: Int) -> Bool {
  part.from == min(whole.from, cut_off) and part.to == min(whole.to, cut_off)
}

// They're one line's mooring, whenever each of them ends.
pub spec fn is_same_place(a: Mooring, b: Mooring) -> Bool {
  a.line == b.line
    and a.stay == b.stay
    and a.boat == b.boat
    and a.row == b.row
    and a.along == b.along
}

// She's in exactly one place in each minute of her stay, and in none at any other time.
pub proof fn is_in_one_place(stay: Stay, minute: Int) {
  claim stay.moorings.count(own => own.during.from <= minute < own.during.to)
    == Int(stay.during.from <= minute < stay.during.to)

  unbroken_cover_once(stay.moorings, minute)
}

proof fn unbroken_cover_once(moorings: [Mooring], minute: Int) {
  require not moorings.is_empty() and are_unbroken(moorings)
  claim moorings[0].during.from < moorings[moorings.size - 1].during.to
  claim moorings.count(own => own.during.from <= minute < own.during.to)
    == Int(moorings[0].during.from <= minute < moorings[moorings.size - 1].during.to)

  if moorings.size > 1 { unbroken_cover_once(moorings[..moorings.size - 1], minute) }
}

// No two stays have one number, and no two moorings have one line.
pub spec fn are_told_apart(stays: [Stay]) -> Bool {
  stays.all_distinct(stay => stay.id)
    and stays.flat_map(stay => stay.moorings).all_distinct(own => own.line)
}

// That's so of every stay until it's cut.
pub spec fn never_ends_if_open(stay: Stay) -> Bool {
  if stay.departure == :still_here { stay.during.to == forever }
}

pub fn all_moorings(stays: [Stay]) -> List<Mooring> { stays.flat_map(stay => stay.moorings) }

// Whether this place is between `inner` and the open water, anywhere along her length.
pub fn Mooring.is_outside(self, inner: Mooring) -> Bool {
  @row > inner.row and @along.overlaps(inner.along)
}
