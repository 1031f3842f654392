// Sheets with boats that are still at the wharf, from their text to their figures.
import ./records/clock
import ./rules/roll_call { roll_call }
import ./rules/timeline { Activity }
import ./sample/sample
import ./testing/reading { flags, listed, read_records, totals }
import ./testing/sheets { mid_season, noon }

const bahar_with_hours = mid_season.replace("15,2,30,,,,", "15,2,30,,,20,")
const bahar_moving_in = "{bahar_with_hours}\nBahar,2025-11-05 06:00,100,1"

test "boats that are waiting or loading are kept, and so is the one that they box in" {
  (text, later_lines) = each(
    (mid_season, 0),
    (bahar_with_hours, 0),
    ("{mid_season}\nLulwa,2025-11-05 12:00,60,1,30,,,,", 1),
  )

  book = read_records(text, cut_off: noon)
  expect book.stays_begun() == 3 and book.later_lines() == later_lines and flags(book) == []
  expect totals(book) == ["50 h", "48 h", "28 h", "6 h"]
  expect listed(book) == ["Amal boxed_in 28 h by Bahar", "Bahar waiting 48 h", "Dana working 26 h"]
}

test "with no cut-off they're left out, ticked or not" {
  book = read_records(mid_season, is_ticked: each(false, true))
  expect book.stays_begun() == 1 and flags(book) == ["left out 3", "left out 4"]
  expect totals(book) == ["24 h", "0 h", "0 h", "2 h"] and listed(book) == []
}

test "once her way is clear she's taken to have left, unless the box is ticked" {
  book = read_records(bahar_moving_in, cut_off: noon)
  expect totals(book) == ["56 h", "42 h", "22 h", "6 h"]
  expect listed(book) == ["Dana working 26 h", "Bahar working 6 h"]
  amal = book.season().timelines[0].stay
  expect amal.departure == :estimated and clock.short(amal.during.to) == "5 Nov 06:00"

  ticked = read_records(bahar_moving_in, cut_off: noon, is_ticked: true)
  expect totals(ticked) == ["56 h", "42 h", "22 h", "12 h"]
  expect listed(ticked) == ["Dana working 26 h", "Bahar working 6 h", "Amal idle 6 h"]
}

test "a boat that leaves at the cut-off has left, and a move then is a later line" {
  book = read_records(bahar_moving_in, cut_off: "2025-11-05 06:00")
  expect book.later_lines() == 1 and listed(book) == ["Bahar waiting 42 h", "Dana working 20 h"]
  expect roll_call(book.season())[0].mooring.row == 2

  sooner = read_records(bahar_moving_in, cut_off: "2025-11-05 05:59")
  expect listed(sooner)[0] == "Amal boxed_in 21 h 59 min by Bahar"
}

test "a boat that takes her place ends an estimated stay, and clashes with an open one" {
  text = "{mid_season}\nLulwa,2025-11-05 00:00,10,1,30,,,,"
  book = read_records(text, cut_off: noon)
  expect flags(book) == [] and totals(book) == ["50 h", "48 h", "16 h", "18 h"]
  expect listed(book) == ["Bahar waiting 48 h", "Dana working 26 h", "Lulwa idle 12 h"]

  ticked = read_records(text, cut_off: noon, is_ticked: true)
  expect totals(ticked)[2] == "28 h" and flags(ticked) == ["clash 2 5"]
  expect clock.range(ticked.season().clashes[0].during()) == "5 Nov 00:00 to 5 Nov 12:00"
}

test "a stay isn't open if she has a later one, or a recorded departure" {
  back = read_records("{mid_season}\nBahar,2025-11-08 06:00,100,1,30,,,24,", cut_off: noon)
  expect flags(back) == ["left out 3"] and back.later_lines() == 1
  expect totals(back)[2] == "0 h" and listed(back) == ["Dana working 26 h"]

  gone = read_records("{mid_season}2025-11-05 06:00", cut_off: noon)
  expect flags(gone) == ["left out 4"] and totals(gone) == ["24 h", "48 h", "28 h", "2 h"]
}

test "a boat with two stays that are both going on is listed for each" {
  book =
    read_records("{mid_season}\nDana,2025-11-03 00:00,200,1,30,,,,2025-11-09 00:00", cut_off: noon)
  expect listed(book)[2..] == ["Dana working 26 h", "Dana idle 60 h"]
    and flags(book) == ["clash 5 4"]
}

const in_the_jam = "2025-12-17 12:00"

test "the sample can be cut in its jam" {
  book = read_records(sample.records(), cut_off: in_the_jam)
  expect book.stays_begun() == 121 and book.later_lines() == 283
  expect flags(book).map(it => it.starts_with("clash")) == [true, true, true]
  expect totals(book) == ["6,420 h 45 min", "2,413 h 15 min", "1,427 h", "431 h 30 min"]
  expect roll_call(book.season()).map(it => it.spell.activity)
    == List.filled(8, Activity.boxed_in)
      + List.filled(8, Activity.waiting)
      + [:working, :working, :idle]
  expect listed(book)[0] == "Kismet boxed_in 80 h 15 min by Dana, Al Fajr, Mansour"
}

test "the book as it stood that day has the same figures, if the box is ticked" {
  var lines: List<Text> = [sample.headings]
  for line in sample.records().lines()[1..] {
    cells = line.split(',').list()
    if cells[1] >= in_the_jam { continue }
    lines.push(
      cells
        .map(it => if clock.parse(it) is not none and it > in_the_jam { "" } else { it })
        .join(",")
    )
  }

  whole = read_records(sample.records(), cut_off: in_the_jam)
  ticked = read_records(lines.join("\n"), cut_off: in_the_jam, is_ticked: true)
  expect totals(ticked) == totals(whole) and listed(ticked) == listed(whole)
  expect ticked.later_lines() == 0

  unticked = read_records(lines.join("\n"), cut_off: in_the_jam)
  expect totals(unticked)[2] == "1,289 h 45 min" and listed(unticked).size == 15
}
