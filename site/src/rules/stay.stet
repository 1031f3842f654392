// What the records say about each boat. Times are in minutes on the wharf's own clock, and
// distances are in centimetres along the quay.
import ./span { Span }

// A stay is known by the line of the records on which the boat arrives.
pub type StayId = Int

// One boat in one place, from when she ties up until she moves or leaves.
pub data Mooring {
  key line: Int,
  stay: StayId,
  boat: Text,
  row: Int,  // Row 1 is against the quay, and row 2 is tied outside that.
  along: Span,
  during: Span,
}

// The end of an open stay. It's two million years off, and no record can be dated after 9999.
pub const forever = 1 << 40

// How her stay's end is known. If she's still here, that's `forever`, and she has no departure.
pub table Departure | label: Str {
  recorded          | "recorded"
  estimated         | "estimated"
  still_here        | "still here"
}

// One visit to the wharf. She's ready to leave when her loading ends.
pub type Stay {
  pub readonly key id: StayId,
  pub readonly boat: Text,
  pub readonly during: Span,
  pub readonly loading: Span,
  pub readonly moorings: List<Mooring>,
  pub readonly departure: Departure,
}
  claim @during.from <= @loading.from and @loading.to <= @during.to
  claim every own in @moorings { own.stay == @id and own.boat == @boat }
  claim are_unbroken(@moorings)
  claim @moorings.first()?.during.from == @during.from and @moorings.last()?.during.to == @during.to

// Each lasts a minute or more, and starts as the one before it ends.
pub spec fn are_unbroken(moorings: [Mooring]) -> Bool {
  (every own in moorings { own.during.from < own.during.to })
    and every i in 1..moorings.size { moorings[i - 1].during.to == moorings[i].during.from }
}

pub fn Stay.new(
  take moorings: List<Mooring>,
  loading: Span,
  departure: Departure = :recorded,
) -> Stay {
  require not moorings.is_empty()
  proved require are_unbroken(moorings)
  proved require every own in moorings {
    own.stay == moorings[0].stay and own.boat == moorings[0].boat
  }

  proved require moorings[0].during.from <= loading.from
  proved require loading.to <= moorings[moorings.size - 1].during.to

  Stay {
    id: moorings[0].stay,
    boat: moorings[0].boat,
    during: Span(moorings[0].during.from, moorings[moorings.size - 1].during.to),
    loading,
    moorings,
    departure,
  }
}

// Keeps her in her last place until `minute`. It's the only way to change a stay, so nothing can
// move a boat, or alter a departure that's on record.
pub fn Stay.lengthen_to(edit self, minute: Int) {
  proved require @departure == :estimated and minute >= @during.to

  edit last = @moorings[@moorings.size - 1]
  last.during = Span(last.during.from, minute)
  @during = Span(@during.from, minute)
}

// She's in exactly one place in each minute of her stay, and in none at any other time.
pub proof fn is_in_one_place(stay: Stay, minute: Int) {
  claim stay.moorings.count(own => own.during.from <= minute < own.during.to)
    == Int(stay.during.from <= minute < stay.during.to)

  unbroken_cover_once(stay.moorings, minute)
}

proof fn unbroken_cover_once(moorings: [Mooring], minute: Int) {
  require not moorings.is_empty() and are_unbroken(moorings)
  claim moorings[0].during.from < moorings[moorings.size - 1].during.to
  claim moorings.count(own => own.during.from <= minute < own.during.to)
    == Int(moorings[0].during.from <= minute < moorings[moorings.size - 1].during.to)

  if moorings.size > 1 { unbroken_cover_once(moorings[..moorings.size - 1], minute) }
}

// No two stays have one number, and no two moorings have one line.
pub spec fn are_told_apart(stays: [Stay]) -> Bool {
  stays.all_distinct(stay => stay.id)
    and stays.flat_map(stay => stay.moorings).all_distinct(own => own.line)
}

pub fn all_moorings(stays: [Stay]) -> List<Mooring> { stays.flat_map(stay => stay.moorings) }

// Whether this place is between `inner` and the open water, anywhere along her length.
pub fn Mooring.is_outside(self, inner: Mooring) -> Bool {
  @row > inner.row and @along.overlaps(inner.along)
}
