// Sheets with an arrival whose Boat is blank, from their text to their figures.
import ./records/clock
import ./records/logbook { Logbook }
import ./testing/reading { flags, read_records, totals }
import ./testing/sheets { headings, nameless_return, noon }

const nameless = ",2025-11-09 06:00,100,2,30"
const as_if_she_stayed: List<Text> = ["42 h", "96 h", "95 h", "50 h 1 min"]
const doubted: List<Text> = ["left out 4", "nameless 4 before 5"]

fn with_line_4(start: Str) -> Logbook { read_records(nameless_return.replace(nameless, start)) }

test "the move is in doubt if the nameless line is after her loading, and no later than the move" {
  (arrived, is_in_doubt) = each(
    ("2025-11-09 06:00", true),
    ("2025-11-04 08:01", true),
    ("2025-11-10 06:00", true),
    ("2025-11-04 08:00", false),
    ("2025-11-10 06:01", false),
    ("soon", false),
  )

  book = with_line_4(",{arrived},100,2,30")
  expect flags(book) == if is_in_doubt { doubted } else { ["left out 4"] }
  expect totals(book) == as_if_she_stayed
}

test "a nameless line counts if it has anything in Length, whatever else is wrong with it" {
  (start, is_in_doubt) = each(
    (",2025-11-09 06:00,far,two,tbc", true),
    (",2025-11-09 06:00,100,2,30,,,,,", true),
    (" \u{200f},2025-11-09 06:00,100,2,30", true),
    (",2025-11-09 06:00,100,2,", false),
    (",2025-11-09 06:00,100,2,\u{200f}", false),
    ("Dana,2025-11-09 06:00,100,two,30", false),
  )

  book = with_line_4(start)
  expect flags(book) == if is_in_doubt { doubted } else { ["left out 4"] }
  expect totals(book) == as_if_she_stayed
}

test "there's no doubt if an earlier line has her leaving after the move" {
  book = read_records(nameless_return.replace("04 08:00,", "04 08:00,2025-11-12 06:00"))
  expect flags(book) == ["left out 4"] and totals(book) == ["42 h", "96 h", "95 h", "98 h"]
}

test "nor if she has no loading times" {
  left = each("", "2025-11-04 12:00")
  book = read_records(
    """
      {headings}
      Amal,2025-11-03 06:00,10,2,30
      ,2025-11-03 12:00,100,2,30
      Amal,2025-11-04 06:00,100,1,,,,{left}
      """,
    cut_off: noon,
  )
  expect flags(book) == ["left out 3"]
}

test "with her name on it, it's her return, or takes her move with it if it can't be read" {
  named = with_line_4("Amal{nameless}")
  expect named.stays.size == 4 and flags(named) == []
  expect totals(named) == ["42 h", "120 h", "23 h", "27 h"]

  unread = with_line_4("Amal,2025-11-09 06:00,100,two,30")
  expect flags(unread) == ["left out 4", "left out 5"]
  expect totals(unread) == ["42 h", "96 h", "23 h", "3 h"]
}

test "a move has one such doubt, which names the first line in the sheet, and her next has none" {
  book = read_records("""
    {nameless_return}
    ,2025-11-08 06:00,200,1,30
    ,2025-11-10 06:00,200,1,30
    Amal,2025-11-10 07:00,150,1
    """)
  expect flags(book) == ["left out 4", "left out 7", "left out 8", "nameless 4 before 5"]
}

test "a move can have that doubt and the one for 168 hours" {
  book = read_records(nameless_return.replace("Amal,2025-11-10", "Amal,2025-11-20"))
  expect flags(book) == ["left out 4", "stayed 5", "nameless 4 before 5"]
}

type Small = Int where 0 <= it <= 5

// One line of a visit, which comes `wait` minutes after her last one, or after her loading. Lines
// are put in the sheet in order of `rank`.
type Stop { wait: Small, rank: Small }
type Moves = List<Stop> where it.size <= 3
type Slip = no_name | no_row | neither

type Visit {
  is_noor: Bool,
  arrival: Stop,
  loading_minutes: Small,
  moves: Moves,
  is_recorded: Bool,
  slip: Slip?,
}

test "whatever arrivals are lost, no stay runs on into another visit without a doubt on that move" (
  visits: List<Visit>,
) {
  // Each line has its rank, its text and the number of its visit.
  var lines = List<(Small, Text, Int)>(), clocks = [0, 0]
  for number, made in visits {
    boat = if made.is_noor { "Noor" } else { "Dana" }
    arrives = clocks[Int(made.is_noor)] + made.arrival.wait + 1
    ready = arrives + made.loading_minutes
    var now = arrives
    for stop in made.moves {
      now += stop.wait + 1
      lines.push((stop.rank, "{boat},{clock.iso(now)},10,1", number))
    }

    gone = max(ready, now + 1)
    clocks[Int(made.is_noor)] = if made.is_recorded { gone } else { max(ready, now) }

    name = if made.slip is some(:no_name | :neither) { "" } else { boat }
    row = if made.slip is some(:no_row | :neither) { "" } else { "1" }
    left: Text = if made.is_recorded { clock.iso(gone) } else { "" }
    loading = "{clock.iso(arrives)},{clock.iso(ready)}"
    lines.push(
      (made.arrival.rank, "{name},{clock.iso(arrives)},10,{row},30,{loading},{left}", number)
    )
  }

  lines.sort_by(it => it.0)
  book = read_records("{headings}\n{lines.map(it => it.1).join("\n")}")
  for stay in book.stays {
    for i in 1..stay.moorings.size {
      (previous, move) = (stay.moorings[i - 1].line, stay.moorings[i].line)
      if lines[previous - 2].2 != lines[move - 2].2 {
        expect book.doubts.any(it => it.line == move)
      }
    }
  }

  // The doubts that nameless lines cause change no stay.
  named = lines.map(it => if it.1.starts_with(",") { "" } else { it.1 })
  expect book.stays == read_records("{headings}\n{named.join("\n")}").stays
}
