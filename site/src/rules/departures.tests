import ./fixtures { moored }

fn unrecorded(id: Int, row: Int, along: Span, loading: Span) -> Stay {
  Stay(moored(id, row, along, loading, loading).moorings, loading, departure: :estimated)
}

fn departures(take stays: List<Stay>) -> List<Int> {
  estimate_departures(edit stays)
  stays.map(stay => stay.during.to)
}

test "a delay passes inward, even from a boat that doesn't overlap the innermost" {
  inner = unrecorded(1, 1, Span(0, 30), Span(0, 10))
  middle = unrecorded(2, 2, Span(20, 50), Span(0, 20))
  outer = unrecorded(3, 3, Span(40, 70), Span(0, 90))
  expect departures([inner, middle, outer]) == [90, 90, 90]
  expect departures([inner, outer]) == [10, 90]
}

test "she slips out through the first gap" {
  inner = unrecorded(1, 1, Span(0, 30), Span(0, 10))
  outside =
    [Span(41, 60), Span(30, 40), Span(5, 30)].map(it => moored(it.from, 2, Span(0, 30), it, it))
  expect departures(outside + [inner]) == [60, 40, 30, 40]
}

test "a recorded departure stands, even if she had to be warped out past another boat" {
  inner = moored(1, 1, Span(0, 30), Span(0, 20), Span(0, 10))
  expect departures([inner, unrecorded(2, 2, Span(0, 30), Span(0, 90))]) == [20, 90]
}
