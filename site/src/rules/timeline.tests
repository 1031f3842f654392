import ./fixtures { moored }
import ./stay { all_moorings }

fn spells_of(stay: Stay, others: List<Stay>) -> List<Text> {
  timeline = Timeline(stay, all_moorings(others + [stay]))
  timeline.spells.map(spell => "{spell.activity.name} {spell.during.from}-{spell.during.to}")
}

test "a boat waits outside, moves in, loads, is boxed in and then lingers" {
  first = Mooring {
    line: 1,
    stay: 1,
    boat: "Boat 1",
    row: 2,
    along: Span(0, 30),
    during: Span(0, 20),
  }

  second = Mooring { ..first, line: 2, row: 1, along: Span(50, 80), during: Span(20, 100) }
  stay = Stay([first, second], Span(25, 50))

  outside_new_place = moored(3, 2, Span(70, 95), Span(40, 80), Span(40, 80))
  outside_old_place = moored(4, 3, Span(0, 30), Span(0, 100), Span(0, 100))
  expect spells_of(stay, [outside_new_place, outside_old_place])
    == ["waiting 0-20", "idle 20-25", "working 25-50", "boxed_in 50-80", "idle 80-100"]
}

test "two boats in her way at once make one spell, and a gap makes two" {
  stay = moored(1, 1, Span(0, 30), Span(0, 100), Span(0, 10))
  others: List<Stay> = [
    moored(2, 3, Span(0, 30), Span(30, 60), Span(30, 60)),
    moored(3, 2, Span(0, 30), Span(5, 40), Span(5, 40)),
    moored(4, 2, Span(0, 30), Span(61, 200), Span(61, 200)),
  ]
  expect spells_of(stay, others)
    == ["working 0-10", "boxed_in 10-60", "idle 60-61", "boxed_in 61-100"]
  expect Timeline(stay, all_moorings(others)).blockers(Span(10, 60)) == ["Boat 3", "Boat 2"]
}

test "a boat that shifts while she's in the way is named once, and only for her own minutes" {
  stay = moored(1, 1, Span(0, 30), Span(0, 100), Span(0, 10))
  first = Mooring {
    line: 2,
    stay: 2,
    boat: "Dana",
    row: 3,
    along: Span(0, 30),
    during: Span(30, 50),
  }

  shifting = Stay([first, Mooring { ..first, line: 3, row: 2, during: Span(50, 70) }], Span(30, 70))
  earlier = moored(4, 2, Span(0, 30), Span(0, 40), Span(0, 40))
  timeline = Timeline(stay, all_moorings([stay, shifting, earlier]))
  expect timeline.blockers(Span(10, 70)) == ["Boat 4", "Dana"]
  expect timeline.blockers(Span(10, 30)) == ["Boat 4"]
    and timeline.blockers(Span(40, 70)) == ["Dana"]
  expect timeline.blockers(Span(0, 10)) == [] and timeline.blockers(Span(70, 100)) == []
}

test "loading across another boat's deck is work" {
  stay = moored(1, 2, Span(0, 30), Span(0, 50), Span(10, 50))
  expect spells_of(stay, []) == ["waiting 0-10", "working 10-50"]
}
