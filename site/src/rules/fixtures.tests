// Small stays for the tests of the rules.
import ./span { Span }
import ./stay { Mooring, Stay }

// A boat that keeps to one place.
pub fn moored(id: Int, row: Int, along: Span, during: Span, loading: Span) -> Stay {
  Stay([Mooring { line: id, stay: id, boat: "Boat {id}", row, along, during }], loading)
}
