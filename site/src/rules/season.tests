import ./fixtures { moored }

// A boat that's boxed in for just this time, and the one outside her.
fn jam(berth: Int, during: Span) -> List<Stay> {
  along = Span(berth * 100, berth * 100 + 30)
  [
    moored(2 * berth, 1, along, during, Span(during.from, during.from)),
    moored(2 * berth + 1, 2, along, during, during),
  ]
}

test "the worst moment is the first with the most boats boxed in" {
  one_after_another = jam(1, Span(20, 30)) + jam(2, Span(10, 20))
  expect Season(one_after_another).worst_moment() == 10
  expect Season(one_after_another + jam(3, Span(29, 40))).worst_moment() == 29
  expect Season([]).worst_moment() is none
}

test "clashes are in order of when they start" {
  stays = [(0, 0), (0, 50), (100, 0), (100, 10), (200, 0), (200, 70)].map(
    ((at, from)) => moored(at + from, 1, Span(at, at + 30), Span(from, 90), Span(from, 90))
  )
  expect Season(stays).clashes.map(it => it.during().from) == [10, 50, 70]
}

test "a season is as few whole days and stretches as hold every boat" {
  during = Span(-1, day + 1)
  season = Season([moored(1, 4, Span(49 * metre, 201 * metre), during, during)])
  expect season.dates == Span(-day, 2 * day)
  expect season.quay == Span(25 * metre, 225 * metre) and season.rows == 4
}
