test "zooming keeps the point under the pointer, even at the limit" {
  expect zoom(Span(1000, 2000), 2.0, 0.2, 100, 5000) == Span(1100, 1600)
  expect zoom(Span(1000, 1100), 2.0, 0.2, 100, 5000) == Span(1000, 1100)
  expect zoom(Span(1000, 2000), 0.0, 0.5, 100, 5000).length() == 5000
}

test "ticks fall on round times, and weekly ones on Mondays" {
  expect time_ticks(Span(20 * hour, 33 * hour)).map(it => it.label)
    == ["21:00", "2 Jan", "03:00", "06:00"]
  expect time_ticks(Span(0, 25 * day)).map(it => it.label) == ["5 Jan", "12 Jan", "19 Jan"]
  expect quay_ticks(Span(30 * metre, 110 * metre)).map(it => it.label) == ["50 m", "75 m", "100 m"]
}

test "a mistyped year doesn't flood the axis" {
  expect time_ticks(Span(0, 1000 * 365 * day)).size <= most_ticks
}

expect pan(Span(100, 201), -0.5) == Span(49, 150)
expect point_at(Span(100, 200), 1.5) == 200 and snap(89, 60) == 60 and snap(-31, 60) == -60
