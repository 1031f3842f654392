// Sheets with an arrival whose Boat is blank, from their text to their figures.
import ./open_stays { flags, read_up_to, totals }
import ./records/logbook { Logbook }
import ./small_wharf { headings, nameless_return }

const nameless = ",2025-11-09 06:00,100,2,30"
const as_if_she_stayed: List<Text> = ["42 h", "96 h", "95 h", "50 h 1 min"]
const doubted: List<Text> = ["left out 4", "nameless 4 before 5"]

fn with_line_4(start: Str) -> Logbook { Logbook.read(nameless_return.replace(nameless, start)) }

test "the move is in doubt if the nameless line is after her loading, and no later than the move" {
  (arrived, is_in_doubt) = each(
    ("2025-11-09 06:00", true),
    ("2025-11-04 08:01", true),
    ("2025-11-10 06:00", true),
    ("2025-11-04 08:00", false),
    ("2025-11-10 06:01", false),
    ("soon", false),
  )

  book = with_line_4(",{arrived},100,2,30")
  expect flags(book) == if is_in_doubt { doubted } else { ["left out 4"] }
  expect totals(book) == as_if_she_stayed
}

test "a nameless line counts if it has anything in Length, whatever else is wrong with it" {
  (start, is_in_doubt) = each(
    (",2025-11-09 06:00,far,two,tbc", true),
    (",2025-11-09 06:00,100,2,30,,,,,", true),
    (" \u{200f},2025-11-09 06:00,100,2,30", true),
    (",2025-11-09 06:00,100,2,", false),
    (",2025-11-09 06:00,100,2,\u{200f}", false),
    ("Dana,2025-11-09 06:00,100,two,30", false),
  )

  book = with_line_4(start)
  expect flags(book) == if is_in_doubt { doubted } else { ["left out 4"] }
  expect totals(book) == as_if_she_stayed
}

test "there's no doubt if an earlier line has her leaving after the move" {
  book = Logbook.read(nameless_return.replace("04 08:00,", "04 08:00,2025-11-12 06:00"))
  expect flags(book) == ["left out 4"] and totals(book) == ["42 h", "96 h", "95 h", "98 h"]
}

test "nor if she has no loading times" {
  left = each("", "2025-11-04 12:00")
  book = read_up_to("""
    {headings}
    Amal,2025-11-03 06:00,10,2,30
    ,2025-11-03 12:00,100,2,30
    Amal,2025-11-04 06:00,100,1,,,,{left}
    """)
  expect flags(book) == ["left out 3"]
}

test "with her name on it, it's her return, or takes her move with it if it can't be read" {
  named = with_line_4("Amal{nameless}")
  expect named.stays.size == 4 and flags(named) == []
  expect totals(named) == ["42 h", "120 h", "23 h", "27 h"]

  unread = with_line_4("Amal,2025-11-09 06:00,100,two,30")
  expect flags(unread) == ["left out 4", "left out 5"]
  expect totals(unread) == ["42 h", "96 h", "23 h", "3 h"]
}

test "a move has one such doubt, which names the first line in the sheet, and her next has none" {
  book = Logbook.read("""
    {nameless_return}
    ,2025-11-08 06:00,200,1,30
    ,2025-11-10 06:00,200,1,30
    Amal,2025-11-10 07:00,150,1
    """)
  expect flags(book) == ["left out 4", "left out 7", "left out 8", "nameless 4 before 5"]
}

test "a move can have that doubt and the one for 168 hours" {
  book = Logbook.read(nameless_return.replace("Amal,2025-11-10", "Amal,2025-11-20"))
  expect flags(book) == ["left out 4", "stayed 5", "nameless 4 before 5"]
}
