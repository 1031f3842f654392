import ./fixtures { moored }
import ./stay { all_moorings }

// The clashes between a boat in row 1, from 100 to 130 and from minute 0 to 50, and one other.
fn clashes_with(id: Int, row: Int, along: Span, during: Span) -> List<Clash> {
  first = moored(1, 1, Span(100, 130), Span(0, 50), Span(0, 50))
  find_clashes(all_moorings([first, moored(id, row, along, during, during)]))
}

test "two boats in one place clash for as long as both are there" {
  [clash] = clashes_with(2, 1, Span(129, 160), Span(40, 90)) else panic("there should be one")
  expect clash.kind() == :two_boats and clash.during() == Span(40, 50)
}

test "boats may lie end to end, abreast, or one straight after another" {
  expect clashes_with(2, 1, Span(130, 160), Span(0, 50)).is_empty()
  expect clashes_with(2, 2, Span(100, 130), Span(0, 50)).is_empty()
  expect clashes_with(2, 1, Span(100, 130), Span(50, 90)).is_empty()
}

test "one boat in two places is a clash too" {
  [clash] = clashes_with(1, 1, Span(0, 30), Span(10, 20)) else panic("there should be one")
  expect clash.kind() == :one_boat and clash.during() == Span(10, 20)
}

test "each pair is listed once, even one boat that's written twice in one place" {
  expect clashes_with(1, 1, Span(100, 130), Span(0, 50)).map(it => it.kind()) == [:one_boat]

  piled = [7, 5, 6].map(id => moored(id, 1, Span(0, 30), Span(0, 50), Span(0, 50)))
  expect find_clashes(all_moorings(piled)).map(it => (it.first.line, it.second.line))
    == [(7, 5), (7, 6), (5, 6)]
}
