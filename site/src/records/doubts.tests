import ../testing/reading { read_records }
import ./clock

// Her loading always takes her first hour, so these lie on either side of both limits.
table Gap               | minutes: Int {
  minute                | 1
  week                  | 168 * hour
  over_a_week           | 168 * hour + 1
  week_from_loading     | 169 * hour
  over_one_from_loading | 169 * hour + 1
}

type Small = Int where 0 <= it <= 5

// One line of a visit. Lines are put in the sheet in order of `rank`.
type Stop {
  gap: Gap,
  gives_from: Bool,
  gives_to: Bool,
  gives_hours: Bool,
  // Her Left is the time of her next move, which may then repeat her length.
  leaves_to_move: Bool,
  repeats_length: Bool,
  rank: Small,
}

type Moves = List<Stop> where it.size <= 4
type Visit { is_noor: Bool, arrival: Stop, moves: Moves, departure_line: Small }
type Visits = List<Visit> where it.size <= 3

fn cell(minute: Int?) -> Text { clock.iso(minute else return "") }

test "a sheet has just the doubts that the rules call for, in any order of lines" (visits: Visits) {
  var lines = List<(Small, Text, List<Guess>)>(), clocks = [0, 0]
  for made in visits {
    stops = [made.arrival].list() + made.moves
    var times = List<Int>()
    for stop in stops {
      times.push((times.last() else clocks[Int(made.is_noor)]) + stop.gap.minutes)
    }

    (ready, gone) = (times[0] + hour, times[times.size - 1] + hour)
    clocks[Int(made.is_noor)] = gone

    // Otherwise her lines are left out, or she left without loading.
    loads = stops.any(it => it.gives_to or it.gives_hours)

    var lefts = List<Int?>()
    for i, stop in stops {
      at = times[i]
      has_length = i == 0 or (stop.repeats_length and lefts[i - 1] == at)
      var guesses = List<Guess>()
      if loads and not has_length and at - ready > 168 * hour and at - times[i - 1] > 168 * hour {
        if not lefts.any(it => it == at or it == gone) { guesses.push(:stayed) }
      }

      gives_just_hours = stop.gives_hours and not stop.gives_from and not stop.gives_to
      if gives_just_hours and stops[..i].any(it => it.gives_hours) { guesses.push(:loaded_once) }

      left: Int? = if i == made.departure_line {
        gone
      } else if stop.leaves_to_move {
        times.get(i + 1)
      } else {
        none
      }

      from = cell(if stop.gives_from { times[0] } else { none })
      to = cell(if stop.gives_to { ready } else { none })
      (length, hours) =
        (if has_length { "30" } else { "" }, if stop.gives_hours { "1" } else { "" })
      boat = if made.is_noor { "Noor" } else { "Dana" }
      lefts.push(left)
      lines.push(
        (stop.rank, "{boat},{cell(at)},0,1,{length},{from},{to},{hours},{cell(left)}", guesses)
      )
    }
  }

  var sheet: Text = "Boat,Arrived,Position,Row,Length,Loading from,Loading to,Loading hours,Left"
  var expected = List<(Int, Text, Guess)>()
  for i, (_, text, guesses) in lines.sorted_by(it => it.0) {
    sheet.add("\n{text}")
    for guess in guesses { expected.push((i + 2, text.cut(',').0, guess)) }
  }

  expect read_records(sheet).doubts.map(it => (it.line, it.boat, it.guess)) == expected
}
