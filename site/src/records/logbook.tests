import ../rules/span { Span }
import ../rules/stay { all_moorings }
import ../testing/reading { only_stay, read_lines }
import ./clock

test "a move is a line with no length, or one that starts as the last one ends" {
  (first, second) = each(
    ("Noor,@0,10,2,30,@25,@50,@90", "Noor,@20,50,1"),
    ("NOOR,@20,50,1,,@25,@50,@90", "Noor,@0,10,2,30"),
    ("Noor,@0,10,2,30,,,@20", "Noor,@20,50,1,30,@25,@50,@90"),
  )

  stay = only_stay([first, second])
  expect stay.during == Span(0, 90) and stay.loading == Span(25, 50)
  expect stay.moorings.map(it => (it.row, it.along, it.during))
    == [(2, Span(1000, 4000), Span(0, 20)), (1, Span(5000, 8000), Span(20, 90))]
}

test "a boat that comes back has two stays" {
  logbook = read_lines(["Noor,@100,10,1,30,@100,@150", "Noor,@0,10,1,30,@0,@50,@60"])
  expect logbook.stays.map(it => (it.id, it.departure)) == [(3, :recorded), (2, :estimated)]
}

test "a move after she has left is reported, and her stay is kept" {
  logbook = read_lines(["Noor,@0,10,1,30,@0,@50,@60", "Noor,@70,50,1"])
  expect logbook.stays.size == 1 and logbook.problems.map(it => it.line) == [3]
}

test "a move whose arrival can't be read doesn't stretch an earlier stay" {
  logbook = read_lines(["Noor,@0,10,1,30,@0,@50", "Noor,soon,10,2,30,@910,@950", "Noor,@900,50,1"])
  expect logbook.stays.map(it => it.during) == [Span(0, 50)]
  expect logbook.problems.map(it => it.line) == [3, 4]
}

test "a move in the minute that she leaves is reported, and her stay is kept" {
  logbook = read_lines(["Noor,@0,10,2,30,@0,@50,@60", "Noor,@20,10,1", "Noor,@60,50,1"])
  expect logbook.stays.map(it => it.during) == [Span(0, 60)]
  expect logbook.problems.map(it => it.line) == [4]
}

test "an unread arrival cuts off its move in a sheet that has the latest line first" {
  logbook = read_lines(["Noor,@900,50,1", "NOOR,soon,10,2,30,@910,@950", "Noor,@0,10,1,30,@0,@50"])
  expect logbook.stays.map(it => it.during) == [Span(0, 50)]
  expect logbook.problems.map(it => it.line) == [2, 3]
}

test "an unread arrival cuts off its move, even from further down the sheet" {
  logbook =
    read_lines(["Noor,@0,10,1,30,@0,@50", "Noor,@900,50,1", "Noor,@800,10,outer,30,@910,@950"])
  expect logbook.stays.map(it => it.during) == [Span(0, 50)]
  expect logbook.problems.map(it => it.line) == [3, 4]
}

test "an unread move doesn't cut off her next one" {
  logbook = read_lines(["Noor,@0,10,3,30,@20,@50", "Noor,@10,10,second", "Noor,@20,10,1"])
  expect all_moorings(logbook.stays).map(it => it.line) == [2, 4]
  expect logbook.problems.map(it => it.line) == [3]
}

test "another boat's unread line doesn't cut off her move" {
  logbook = read_lines(["Noor,@0,10,2,30,@0,@50", "Dana,soon,10,2,30", "Noor,@20,50,1"])
  expect all_moorings(logbook.stays).map(it => it.line) == [2, 4]
  expect logbook.problems.map(it => it.line) == [3]
}

test "a move in the minute that she arrives is refused with her arrival, whichever is written first" {
  logbook = read_lines(["Noor,@0,50,1", "Noor,@0,10,2,30,@0,@50"])
  expect logbook.stays.is_empty() and logbook.problems.map(it => it.line) == [2, 3]
}

test "a second space in her name doesn't make her another boat" {
  logbook = read_lines(["Al Noor,@0,10,1,30,@0,@50", "Al  Noor,@20,10,2,30,@20,@90"])
  expect logbook.stays.map(it => it.boat) == ["Al Noor", "Al Noor"]
}

type Small = Int where 0 <= it <= 6

test "no line is lost or used twice" (
  rows: List<(Bool, Small, Small, Small?, Small?, Small?, Small?)>,
  cut_off: Small?,
  is_ticked: Bool,
) {
  lines = rows.map(((boat, at, row, length, from, to, left)) => {
    times = [from, to, left].map(time => time.map(it => "@{it}") else "").join(",")
    "{boat},@{at},0,{row},{length.map(it => "{it}") else ""},{times}"
  })

  logbook = read_lines(lines, cut_off: cut_off.map(it => Int(it)), is_ticked: is_ticked)
  accounted_for = all_moorings(logbook.stays).map(it => it.line)
    + logbook.problems.map(it => it.line)
    + logbook.replaced_lines
  expect accounted_for.sorted() == List.filled_by(rows.size, i => i + 2)
}

// One line of a visit. Lines are put in the sheet in order of `rank`.
type Stop { position: Small, minutes: Small, repeats_length: Bool, in_capitals: Bool, rank: Small }

type Visit {
  is_noor: Bool,
  away: Small,
  arrival: Stop,
  moves: List<Stop>,
  loading_line: Small,
  is_recorded: Bool,
}

test "visits read back as they were written, in any order and with either kind of move" (
  visits: List<Visit>,
) {
  var lines = List<(Small, Text)>(), clocks = [0, 0]
  var expected = List<(Text, Int, List<(Int, Int)>, Int, Bool)>()
  for made in visits {
    name: Text = if made.is_noor { "noor" } else { "dana" }
    stops = [made.arrival].list() + made.moves
    arrives = clocks[Int(made.is_noor)] + made.away + 1
    var now = arrives, places = List<(Int, Int)>()
    for i, stop in stops {
      until = now + stop.minutes + 1
      boat = if stop.in_capitals { name.upper_ascii() } else { name }
      length = if i == 0 or stop.repeats_length { "30" } else { "" }
      loading: Text = if i == made.loading_line % stops.size {
        "@{arrives},@{arrives + 1}"
      } else {
        ","
      }

      has_left = stops.get(i + 1)?.repeats_length else made.is_recorded
      left: Text = if has_left { "@{until}" } else { "" }
      lines.push((stop.rank, "{boat},@{now},{stop.position},1,{length},{loading},{left}"))
      is_estimate = i == stops.size - 1 and not made.is_recorded
      places.push((stop.position * 100, if is_estimate { now + 1 } else { until }))
      now = until
    }

    clocks[Int(made.is_noor)] = now
    expected.push((name, arrives, places, arrives + 1, not made.is_recorded))
  }

  logbook = read_lines(lines.sorted_by(it => it.0).map(it => it.1))
  expect logbook.problems == []
  found = logbook.stays.map(stay => {
    places = stay.moorings.map(it => (it.along.from, it.during.to))
    (
      stay.boat.lower_ascii(),
      stay.during.from,
      places,
      stay.loading.to,
      stay.departure == :estimated,
    )
  })

  expect found.sorted() == expected.sorted()
}

// One of her lines, which are an hour apart. They're put in the sheet in order of `rank`.
type Step { is_arrival: Bool, has_typo: Bool, rank: Small }

test "a typo costs its own line, or for an arrival its own visit, wherever it is in the sheet" (
  steps: List<Step>,
) {
  var lines = List<(Small, Text)>(), expected = List<List<Int>>(), is_visit_lost = true
  for i, step in steps {
    (at, row) = (i * 60, if step.has_typo { "outer" } else { "1" })
    rest: Text = if step.is_arrival { "30,@{at},@{at + 5}" } else { "" }
    lines.push((step.rank, "Noor,@{at},10,{row},{rest}"))
    if step.is_arrival { is_visit_lost = step.has_typo }
    if is_visit_lost or step.has_typo { continue }
    if step.is_arrival { expected.push([]) }
    expected[expected.size - 1].push(at)
  }

  logbook = read_lines(lines.sorted_by(it => it.0).map(it => it.1))
  expect logbook.stays.map(stay => stay.moorings.map(it => it.during.from)) == expected
}

test "what can't be seen in a cell doesn't change how it's read" {
  cells = ["Al Noor", "1/1/1970 12:20 AM", "50 m", "1", "", "", "", "1970-01-01 01:30", ""]
  (changed, space) = (each(0..cells.size), each(" ", "  ", "\u{a0}", "\u{202f}"))
  mark = each("", "\u{200e}", "\u{200f}", "\u{61c}", "\u{200b}")
  var typed = cells.map(it => "{it}")
  typed[changed] = "{mark}{cells[changed].replace(" ", "{mark}{space}")}{space}{mark}"

  arrival = "Al Noor,@0,10,2,30,@25,@50"
  expect only_stay([arrival, typed.join(",")]) == only_stay([arrival, cells.join(",")])
}

type Meaning = loading | other | unknown | blank

table Heading | typed: Str       | meaning: Meaning {
  row         | "Row"            | :other
  left        | "Sailed"         | :other
  from        | "loading FROM"   | :loading
  to          | "Ready"          | :loading
  hours       | "Loading hours"  | :loading
  start       | "Start loading"  | :unknown
  time        | "Loading  TIME"  | :unknown
  cargo       | "Cargo, in tons" | :unknown
  arabic      | "الحمولة"        | :unknown
  number      | "#"              | :unknown
  empty       | ""               | :blank
  space       | " "              | :blank
}

type Headings = List<(Heading, Small)> where it.size <= 6

test "every ignored column is named, and a sheet is only read if a loading column is known" (
  drawn: Headings,
  has_row: Bool,
  has_open_quote: Bool,
) {
  added = drawn + if has_row { [(Heading.row, 3)] } else { [] }
  var columns: List<(Text, Text, Meaning)> = [
    ("Boat", "Noor", :other),
    ("Arrived", clock.iso(0), :other),
    ("Position", "0", :other),
    ("Length", "30", :other),
  ]
  for (heading, place) in added {
    cell: Text = match heading {
      :row => "1"
      :left => clock.iso(60)
      else => ""
    }

    columns.insert(min(place, columns.size), (heading.typed, cell, heading.meaning))
  }

  lines = [columns.map(it => "\"{it.0}\"").join(","), columns.map(it => it.1).join(",")]
  logbook = Logbook.read(lines.join("\n") + if has_open_quote { "\n\"Dana" } else { "" })
  expect logbook.ignored_headings == columns.filter(it => it.2 == :unknown).map(it => it.0)

  known = added.map(it => it.0).filter(it => it.meaning is :loading | :other)
  is_readable = known.has(:row)
    and known.any(it => it.meaning == :loading)
    and Set.of(known).size == known.size
    and not has_open_quote
  expect logbook.problems.all(it => it.line == 2) == is_readable
  expect logbook.stays.size == Int(is_readable and known.has(:left))
}

// What may be typed beside a heading without changing which column it is.
table Beside | typed: Str | has_letter: Bool {
  nothing    | ""         | false
  arabic     | " (قدم) "  | true
  persian    | "فوت"      | true
  hindi      | " फ़ुट"      | true
  russian    | " футы"    | true
  accented   | " É"       | true
  numbers    | " 2 ٣"     | false
  symbols    | " (#) – ′" | false
  invisible  | "\u{200f}" | false
}

type Retitled { before: Beside, after: Beside, has_other_name: Bool, rank: Small }

test "a distance whose heading has letters that weren't matched is said to be in metres" (
  retitled: [Retitled; 7],
) {
  // Each has two names, a cell, and whether it's a distance.
  columns = [
    ("Boat", "Dhow", "Noor", false),
    ("Arrived", "Time", "1970-01-01 00:00", false),
    ("Position", "Quay position", "10", true),
    ("Row", "Tier", "1", false),
    ("Length (M)", "LOA", "30", true),
    ("Loading hours", "Load hours", "1", false),
    ("Width", "", "8", false),
  ]

  var made = List<(Small, Text, Text, Bool)>()
  for i, (name, other_name, cell, is_distance) in columns {
    Retitled { before, after, has_other_name, rank } = retitled[i]
    heading = "{before.typed}{if has_other_name { other_name } else { name }}{after.typed}"
    made.push((rank, heading, cell, is_distance and (before.has_letter or after.has_letter)))
  }

  made.sort_by(it => it.0)
  logbook = Logbook.read("{made.map(it => it.1).join("\t")}\n{made.map(it => it.2).join("\t")}")
  expect logbook.metre_headings == made.filter(it => it.3).map(it => it.1)
  expect logbook.problems == [] and all_moorings(logbook.stays)[0].along == Span(1000, 4000)
}
