// Which lines make one visit.
import ../rules/span { Span }
import ../rules/stay { all_moorings }
import ../testing/reading { flags, listed, only_stay, read_lines, read_records, totals }
import ../testing/sheets { amal, amal_without_left, headings, noon, tbc_move }
import ./clock

test "a move is a line with no length, or one that starts as the last one ends" {
  (first, second) = each(
    ("Noor,@0,10,2,30,@25,@50,@90", "Noor,@20,50,1"),
    ("NOOR,@20,50,1,,@25,@50,@90", "Noor,@0,10,2,30"),
    ("Noor,@0,10,2,30,,,@20", "Noor,@20,50,1,30,@25,@50,@90"),
  )

  stay = only_stay([first, second])
  expect stay.during == Span(0, 90) and stay.loading == Span(25, 50)
  expect stay.moorings.map(it => (it.row, it.along, it.during))
    == [(2, Span(1000, 4000), Span(0, 20)), (1, Span(5000, 8000), Span(20, 90))]
}

test "a boat that comes back has two stays" {
  logbook = read_lines(["Noor,@100,10,1,30,@100,@150", "Noor,@0,10,1,30,@0,@50,@60"])
  expect logbook.stays.map(it => (it.id, it.departure)) == [(3, :recorded), (2, :estimated)]
}

test "a move after she has left is reported, and her stay is kept" {
  logbook = read_lines(["Noor,@0,10,1,30,@0,@50,@60", "Noor,@70,50,1"])
  expect logbook.stays.size == 1 and logbook.left_out.map(it => it.line) == [3]
}

test "a move in the minute that she leaves is reported, and her stay is kept" {
  logbook = read_lines(["Noor,@0,10,2,30,@0,@50,@60", "Noor,@20,10,1", "Noor,@60,50,1"])
  expect logbook.stays.map(it => it.during) == [Span(0, 60)]
  expect logbook.left_out.map(it => it.line) == [4]
}

test "a move in the minute that she arrives is refused with her arrival, whichever is written first" {
  logbook = read_lines(["Noor,@0,50,1", "Noor,@0,10,2,30,@0,@50"])
  expect logbook.stays.is_empty() and logbook.left_out.map(it => it.line) == [2, 3]
}

type Small = Int where 0 <= it <= 6

test "no line is lost or used twice" (
  rows: List<(Bool, Small, Small, Small?, Small?, Small?, Small?)>,
  cut_off: Small?,
  is_ticked: Bool,
) {
  lines = rows.map(((boat, at, row, length, from, to, left)) => {
    times = [from, to, left].map(time => time.map(it => "@{it}") else "").join(",")
    "{boat},@{at},0,{row},{length.map(it => "{it}") else ""},{times}"
  })

  logbook = read_lines(lines, cut_off: cut_off.map(it => Int(it)), is_ticked: is_ticked)
  accounted_for = all_moorings(logbook.stays).map(it => it.line)
    + logbook.left_out.map(it => it.line)
    + logbook.replaced_lines
  expect accounted_for.sorted() == List.filled_by(rows.size, i => i + 2)
}

// One line of a visit. Lines are put in the sheet in order of `rank`.
type Stop { position: Small, minutes: Small, repeats_length: Bool, in_capitals: Bool, rank: Small }

type Visit {
  is_noor: Bool,
  away: Small,
  arrival: Stop,
  moves: List<Stop>,
  loading_line: Small,
  is_recorded: Bool,
}

test "visits read back as they were written, in any order and with either kind of move" (
  visits: List<Visit>,
) {
  var lines = List<(Small, Text)>(), clocks = [0, 0]
  var expected = List<(Text, Int, List<(Int, Int)>, Int, Bool)>()
  for made in visits {
    name: Text = if made.is_noor { "noor" } else { "dana" }
    stops = [made.arrival].list() + made.moves
    arrives = clocks[Int(made.is_noor)] + made.away + 1
    var now = arrives, places = List<(Int, Int)>()
    for i, stop in stops {
      until = now + stop.minutes + 1
      boat = if stop.in_capitals { name.upper_ascii() } else { name }
      length = if i == 0 or stop.repeats_length { "30" } else { "" }
      loading: Text = if i == made.loading_line % stops.size {
        "@{arrives},@{arrives + 1}"
      } else {
        ","
      }

      has_left = stops.get(i + 1)?.repeats_length else made.is_recorded
      left: Text = if has_left { "@{until}" } else { "" }
      lines.push((stop.rank, "{boat},@{now},{stop.position},1,{length},{loading},{left}"))
      is_estimate = i == stops.size - 1 and not made.is_recorded
      places.push((stop.position * 100, if is_estimate { now + 1 } else { until }))
      now = until
    }

    clocks[Int(made.is_noor)] = now
    expected.push((name, arrives, places, arrives + 1, not made.is_recorded))
  }

  logbook = read_lines(lines.sorted_by(it => it.0).map(it => it.1))
  expect logbook.left_out == []
  found = logbook.stays.map(stay => {
    places = stay.moorings.map(it => (it.along.from, it.during.to))
    (
      stay.boat.lower_ascii(),
      stay.during.from,
      places,
      stay.loading.to,
      stay.departure == :estimated,
    )
  })

  expect found.sorted() == expected.sorted()
}

// The rest of this file is about lines that can't be read, and what they take with them.
test "a move whose arrival can't be read doesn't stretch an earlier stay" {
  logbook = read_lines(["Noor,@0,10,1,30,@0,@50", "Noor,soon,10,2,30,@910,@950", "Noor,@900,50,1"])
  expect logbook.stays.map(it => it.during) == [Span(0, 50)]
  expect logbook.left_out.map(it => it.line) == [3, 4]
}

test "an unread arrival cuts off its move in a sheet that has the latest line first" {
  logbook = read_lines(["Noor,@900,50,1", "NOOR,soon,10,2,30,@910,@950", "Noor,@0,10,1,30,@0,@50"])
  expect logbook.stays.map(it => it.during) == [Span(0, 50)]
  expect logbook.left_out.map(it => it.line) == [2, 3]
}

test "an unread arrival cuts off its move, even from further down the sheet" {
  logbook =
    read_lines(["Noor,@0,10,1,30,@0,@50", "Noor,@900,50,1", "Noor,@800,10,outer,30,@910,@950"])
  expect logbook.stays.map(it => it.during) == [Span(0, 50)]
  expect logbook.left_out.map(it => it.line) == [3, 4]
}

test "an unread arrival with no time takes a move that's below it, and not one that's above" {
  (move, arrival) = ("Amal,2025-11-10 06:00,100,1", "Amal,soon,100,2,30")
  above = read_lines([amal_without_left, move, arrival], under: headings)
  expect flags(above) == ["left out 4"] and totals(above) == ["24 h", "0 h", "0 h", "144 h 1 min"]

  below = read_lines([amal_without_left, arrival, move], under: headings)
  expect flags(below) == ["left out 3", "left out 4"]
  expect totals(below) == ["24 h", "0 h", "0 h", "2 h"]
}

test "an unread move doesn't cut off her next one" {
  logbook = read_lines(["Noor,@0,10,3,30,@20,@50", "Noor,@10,10,second", "Noor,@20,10,1"])
  expect all_moorings(logbook.stays).map(it => it.line) == [2, 4]
  expect logbook.left_out.map(it => it.line) == [3]
}

test "another boat's unread line doesn't cut off her move" {
  logbook = read_lines(["Noor,@0,10,2,30,@0,@50", "Dana,soon,10,2,30", "Noor,@20,50,1"])
  expect all_moorings(logbook.stays).map(it => it.line) == [2, 4]
  expect logbook.left_out.map(it => it.line) == [3]
}

// One of her lines, which are an hour apart. They're put in the sheet in order of `rank`.
type Step { is_arrival: Bool, has_typo: Bool, rank: Small }

test "a typo costs its own line, or for an arrival its own visit, wherever it is in the sheet" (
  steps: List<Step>,
) {
  var lines = List<(Small, Text)>(), expected = List<List<Int>>(), is_visit_lost = true
  for i, step in steps {
    (at, row) = (i * 60, if step.has_typo { "outer" } else { "1" })
    rest: Text = if step.is_arrival { "30,@{at},@{at + 5}" } else { "" }
    lines.push((step.rank, "Noor,@{at},10,{row},{rest}"))
    if step.is_arrival { is_visit_lost = step.has_typo }
    if is_visit_lost or step.has_typo { continue }
    if step.is_arrival { expected.push([]) }
    expected[expected.size - 1].push(at)
  }

  logbook = read_lines(lines.sorted_by(it => it.0).map(it => it.1))
  expect logbook.stays.map(stay => stay.moorings.map(it => it.during.from)) == expected
}

test "yesterday's unfinished move is left out by itself, and today's is used" {
  book = read_records(tbc_move)
  expect flags(book) == ["left out 4"]
  expect book.stays.size == 2 and book.replaced_lines == [3]
  expect totals(book) == ["42 h", "23 h", "3 h", "26 h"]
}

test "she keeps her earlier place until her next move, and is still here" {
  book = read_records(
    """
      {headings}
      {amal}
      Bahar,2025-11-03 12:00,15,3,30,,,
      Bahar,2025-11-04 06:00,15,2,,tbc,,
      Bahar,2025-11-04 11:00,100,1,,2025-11-04 12:00,,
      """,
    cut_off: noon,
  )
  expect flags(book) == ["left out 4"]
  expect totals(book) == ["48 h", "23 h", "3 h", "25 h"]
  expect listed(book) == ["Bahar working 24 h"]
  expect book.stays[1].moorings.map(it => it.row) == [3, 1]
}

test "a line with anything in Length still takes its moves with it" {
  (row, length) = each(("two", "30"), ("2", "tbc"), ("2", "0"), ("2", "-"))
  book = read_records("""
    {headings}
    {amal_without_left}
    Amal,2025-11-09 06:00,100,{row},{length}
    Amal,2025-11-10 06:00,100,1
    """)
  expect flags(book) == ["left out 3", "left out 4"]
  expect totals(book) == ["24 h", "0 h", "0 h", "2 h"]
}

type Hour = Int where 0 <= it <= 5
type CellNumber = Int where 1 <= it <= 8

// How a line is spoiled. A jotted one has her name and time, with something else between them.
type Typo = in_cell(CellNumber) | no_name | no_time | extra_cell | jotted(Separator)

table Separator | text: Str {
  comma         | ","
  tab           | "\t"
  semicolon     | ";"
}

// A line of a generated sheet. There are few boats and times, so that most lines meet others.
type Written {
  is_noor: Bool,
  at: Hour,
  is_outer: Bool,
  is_move: Bool,
  gives_from: Bool,
  gives_to: Bool,
  gives_hours: Bool,
  gives_left: Bool,
  typo: Typo?,
}

fn Written.text(self, separator: Separator) -> Text {
  var cells: List<Text> = [
    if @is_noor { "Noor" } else { "Dana" },
    clock.iso(@at * 60),
    "10",
    if @is_outer { "2" } else { "1" },
    if @is_move { " " } else { "30" },
    if @gives_from { clock.iso(6 * 60) } else { "" },
    if @gives_to { clock.iso(7 * 60) } else { "" },
    if @gives_hours { "1" } else { "" },
    if @gives_left { clock.iso(8 * 60) } else { "" },
    if separator == :comma { "Rice; tea" } else { "Rice, tea" },
  ]

  match @typo {
    some(:no_name) => cells[0] = ""
    some(:in_cell(4)) if @is_move => cells[2] = "tbc"
    some(:in_cell(at)) => cells[at] = "tbc"
    some(:no_time) => cells[1] = ""
    some(:extra_cell) => cells.push("tbc")
    some(:jotted(between)) => return cells[..2].join(between.text)
    none => {}
  }

  cells.join(separator.text)
}

fn Written.is_unread_move(self) -> Bool { @typo is some(typo) and (@is_move or typo is :jotted(_)) }

test "a sheet reads as it would if she had blanked each move that can't be read" (
  drawn: List<Written>,
  separator: Separator,
  cut_off: Hour?,
  is_ticked: Bool,
) {
  as_typed = drawn.map(it => it.text(separator))
  blanked = drawn.map(it => if it.is_unread_move() { "" } else { it.text(separator) })
  top = "Boat,Arrived,Position,Row,Length,Loading from,Loading to,Loading hours,Left,Cargo".replace(
    ",",
    separator.text,
  )
  end = cut_off.map(it => it * 120)
  book = read_lines(as_typed, under: top, cut_off: end, is_ticked: is_ticked)
  expected = read_lines(blanked, under: top, cut_off: end, is_ticked: is_ticked)

  moves = List.filled_by(drawn.size, i => i + 2).filter(line => drawn[line - 2].is_unread_move())
  expect book.left_out.map(it => it.line).filter(line => moves.has(line)) == moves
  expect book.left_out.filter(it => not moves.has(it.line)) == expected.left_out
  expect book.stays == expected.stays and book.doubts == expected.doubts
  expect book.replaced_lines == expected.replaced_lines
}
