import ./clashes { Clash, find_clashes }
import ./fixtures { moored }
import ./roll_call { roll_call }
import ./stay { Mooring, Stay, all_moorings, forever }

test "a period is shared out by boat, by spell and by stretch of quay" {
  season = Season([
    moored(1, 1, Span(0, 3000), Span(0, 100), Span(0, 10)),
    moored(2, 1, Span(4000, 7000), Span(0, 100), Span(0, 30)),
    moored(3, 2, Span(2000, 5000), Span(0, 60), Span(50, 60)),
    moored(4, 1, Span(9000, 9900), Span(0, 20), Span(0, 20)),
  ])

  period = Span(20, 70)
  expect total(season, period) == Tally { working: 20, waiting: 30, boxed_in: 70, idle: 20 }
  expect shares(season, period).map(it => (it.stay, it.tally.boxed_in, it.held_others))
    == [(1, 40, 0), (2, 30, 0), (3, 0, 70)]
  expect delays(season, :boxed_in, period).map(it => (it.stay, it.during))
    == [(1, Span(20, 60)), (2, Span(30, 60))]
  expect stretches(season, :boxed_in, period).map(it => it.minutes) == [40, 0, 30, 0, 0, 0]
}

test "a delay is ongoing only if it runs to the cut-off, and she's still here" {
  stays: List<Stay> = [
    moored(1, 1, Span(0, 3000), Span(0, 100), Span(0, 10)),
    moored(2, 1, Span(4000, 7000), Span(0, 60), Span(0, 30)),
    moored(3, 2, Span(2000, 5000), Span(0, 60), Span(50, 60)),
  ]

  (cut_off, to, ongoing) = each(
    (59, 59, [true, true]),
    (60, 60, [true, false]),
    (61, 61, [false, false]),
    (59, 58, [false, false]),
  )
  expect delays(Season.up_to(stays, cut_off), :boxed_in, Span(0, to)).map(it => it.is_ongoing)
    == ongoing
}

// The rest of this file compares whole seasons with a model that steps through them a minute at a
// time. The numbers are small so that the boats get in each other's way.
type Small = Int where 0 <= it <= 5
type Row = Int where 1 <= it <= 3
type Place { row: Row, position: Small, minutes: Small }

type Plan {
  regular: Small?,  // Plans with the same number are stays of one boat.
  arrives: Small,
  first: Place,
  second: Place?,
  loading: (Small, Small),
  is_recorded: Bool,
}

const last_minute = 20

fn planned(id: Int, plan: Plan) -> Stay {
  boat = plan.regular.map(it => "Regular {it}") else "{id}"
  var moorings = List<Mooring>(), now: Int = plan.arrives
  for place in [some(plan.first), plan.second].filter_map(it => it) {
    (along, during) = (Span(place.position, place.position + 3), Span(now, now + place.minutes + 1))
    line = 2 * id + moorings.size
    moorings.push(Mooring { line, stay: id, boat, row: place.row, along, during })
    now = during.to
  }

  loading =
    Span.between(min(plan.arrives + plan.loading.0, now), min(plan.arrives + plan.loading.1, now))
  Stay(moorings, loading, departure: if plan.is_recorded { :recorded } else { :estimated })
}

fn model(stays: [Stay], period: Span) -> List<Tally> {
  var tallies = List.filled(stays.size, Tally {}), gone = Set<Int>()
  for minute in 0..last_minute {
    places = stays.filter_map(stay => stay.moorings.last_where(it => it.during.from <= minute))
    for place in places.sorted_by(it => -it.row) {
      stay = stays[place.stay]
      is_covered = places.any(
        other => not gone.has(other.stay)
          and other.row > place.row
          and (other.along.from - place.along.from).abs() < 3
      )
      tying_up = places.filter(other => other.stay != stay.id and other.during.from == minute)
      is_replaced = tying_up.any(
        other => other.row == place.row and (other.along.from - place.along.from).abs() < 3
      )
      is_back = tying_up.any(other => other.boat == stay.boat)
      is_held = stay.departure == :estimated and is_covered and not is_replaced and not is_back
      if minute >= stay.during.to and not is_held { gone.add(stay.id) }

      if gone.has(stay.id) or minute < period.from or minute >= period.to { continue }

      edit tally = tallies[stay.id]
      if minute < stay.loading.from {
        if place.row > 1 { tally.waiting += 1 } else { tally.idle += 1 }
      } else if minute < stay.loading.to {
        tally.working += 1
      } else if is_covered {
        tally.boxed_in += 1
      } else {
        tally.idle += 1
      }
    }
  }

  tallies
}

test "every figure agrees with the model" (plans: List<Plan>, from: Small, length: Small) {
  stays = List.filled_by(plans.size, id => planned(id, plans[id]))
  (season, period) = (Season(stays), Span(from, from + 4 * length))
  expected = model(stays, period)
  expect shares(season, period).map(it => it.tally) == expected.filter(it => it.total() > 0)
  for activity in Activity.all {
    minutes = expected.sum(it => it.minutes(activity))
    expect total(season, period).minutes(activity) == minutes
    expect delays(season, activity, period).sum(it => it.during.length()) == minutes
    expect stretches(season, activity, period).sum(it => it.minutes) == minutes
  }
}

// Says whether the stay is open, and if so, whether her loading ever starts, and ever ends.
type Openness = closed | loaded | loading | not_started

fn opened(stay: Stay, openness: Openness) -> Stay {
  loading = match openness {
    :closed => return stay
    :loaded => stay.loading
    :loading => Span(stay.loading.from, forever)
    :not_started => Span(forever, forever)
  }

  var moorings = copy stay.moorings
  edit last = moorings[moorings.size - 1]
  last.during = Span(last.during.from, forever)
  Stay(moorings, loading, departure: :still_here)
}

fn planned_with_open(plans: [(Plan, Openness)]) -> List<Stay> {
  List.filled_by(plans.size, id => opened(planned(id, plans[id].0), plans[id].1))
}

type CutOff = Int where 0 <= it < last_minute

test "a season that's cut has just the model's minutes before the cut-off" (
  plans: List<(Plan, Openness)>,
  cut_off: CutOff,
) {
  stays = planned_with_open(plans)
  (season, always) = (Season.up_to(stays, cut_off), Span(0, forever))
  expected = model(stays, Span(0, cut_off))
  expect shares(season, always).map(it => it.tally) == expected.filter(it => it.total() > 0)
  expect season.dates.to == cut_off and season.pieces.all(it => it.during.to <= cut_off)
  expect pairs(season.clashes)
    == pairs(find_clashes(all_moorings(stays)).filter(it => it.during().from < cut_off))
  expect season.clashes.all(it => it.during().to <= cut_off)

  // A boat is still here if she has a minute on each side of the cut-off.
  at_cut_off = model(stays, Span(cut_off, cut_off + 1))
  here =
    stays.map(it => it.id).filter(id => expected[id].total() > 0 and at_cut_off[id].total() > 0)
  expect roll_call(season).map(it => it.mooring.stay).sorted() == here
  expect shares(season, always).filter(it => it.departure == :still_here).map(it => it.stay) == here
  for it in roll_call(season) {
    (id, during) = (it.mooring.stay, it.spell.during)
    expect model(stays, Span(during.from - 1, cut_off))[id].minutes(it.spell.activity)
      == during.length()
  }
}

test "moving the cut-off later changes no place, category or blockers before it" (
  plans: List<(Plan, Openness)>,
  cut_off: CutOff,
  later_by: CutOff,
) {
  stays = planned_with_open(plans)
  (sooner, later) = (Season.up_to(stays, cut_off), Season.up_to(stays, cut_off + later_by))
  for minute in 0..cut_off { expect seen(sooner, minute) == seen(later, minute) }
}

fn seen(season: Season, minute: Int) -> List<(Int, Int, Span, Activity, List<Text>?)> {
  season.at(minute).map(it => {
    blockers = season.timeline(it.mooring.stay)?.blockers(Span(minute, minute + 1))
    (it.mooring.stay, it.mooring.row, it.mooring.along, it.activity, blockers)
  })
}

test "a season flags just the records that clash if each boat leaves at her earliest" (
  plans: List<Plan>,
) {
  stays = List.filled_by(plans.size, id => planned(id, plans[id]))
  expect pairs(Season(stays).clashes) == pairs(find_clashes(all_moorings(stays)))
}

// A mooring is known here by its stay and its start, since an estimate changes its end.
fn pairs(clashes: [Clash]) -> List<(Int, Int, Int, Int)> {
  clashes
    .map(it => (it.first.stay, it.first.during.from, it.second.stay, it.second.during.from))
    .sorted()
}
