// What the records say about each boat. Times are in minutes on the wharf's own clock, and
// distances are in centimetres along the quay.
import ./span { Span }

// A stay is known by the line of the records on which the boat arrives.
pub type StayId = Int

// One boat in one place, from when she ties up until she moves or leaves.
pub data Mooring {
  key line: Int,
  stay: StayId,
  boat: Text,
  row: Int,  // Row 1 is against the quay, and row 2 is tied outside that.
  along: Span,
  during: Span,
}

// One visit to the wharf. She's ready to leave when her loading ends.
pub data Stay {
  key id: StayId,
  boat: Text,
  during: Span,
  loading: Span,
  moorings: List<Mooring>,
  is_departure_estimated: Bool = false,
}

pub fn all_moorings(stays: [Stay]) -> List<Mooring> { stays.flat_map(stay => stay.moorings) }

// Whether this place is between `inner` and the open water, anywhere along her length.
pub fn Mooring.is_outside(self, inner: Mooring) -> Bool {
  @row > inner.row and @along.overlaps(inner.along)
}
