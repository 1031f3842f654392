// Sheets with a move that can't be read, from their text to their figures.
import ./open_stays { flags, listed, read_up_to, totals }
import ./records/logbook { Logbook }
import ./small_wharf { amal, headings }

test "yesterday's unfinished move is left out by itself, and today's is used" {
  book = Logbook.read("""
    {headings}
    {amal}
    Bahar,2025-11-03 12:00,15,2,30,,,
    Bahar,2025-11-04 11:00,100,1,,2025-11-04 12:00,tbc,
    Bahar,2025-11-03 12:00,15,2,30,,,
    Bahar,2025-11-04 11:00,100,1,,2025-11-04 12:00,2025-11-05 06:00,2025-11-05 07:00
    """)
  expect flags(book) == ["left out 4"]
  expect book.stays.size == 2 and book.replaced_lines == [3]
  expect totals(book) == ["42 h", "23 h", "3 h", "26 h"]
}

test "she keeps her earlier place until her next move, and is still here" {
  book = read_up_to("""
    {headings}
    {amal}
    Bahar,2025-11-03 12:00,15,3,30,,,
    Bahar,2025-11-04 06:00,15,2,,tbc,,
    Bahar,2025-11-04 11:00,100,1,,2025-11-04 12:00,,
    """)
  expect flags(book) == ["left out 4"]
  expect totals(book) == ["48 h", "23 h", "3 h", "25 h"]
  expect listed(book) == ["Bahar working 24 h"]
  expect book.stays[1].moorings.map(it => it.row) == [3, 1]
}

test "a move that's jotted down with a comma doesn't get the sheet refused" {
  book = Logbook.read("""
    Boat;Arrived;Position;Row;Length;Loading hours;Cargo
    Amal moved, time tbc
    Amal;2025-11-03 06:00;10;1;30;24;Rice, tea
    """)
  expect flags(book) == ["left out 2"] and totals(book) == ["24 h", "0 h", "0 h", "0 h"]
}

test "a line with anything in Length still takes its moves with it" {
  (row, length) = each(("two", "30"), ("2", "tbc"), ("2", "0"), ("2", "-"))
  book = Logbook.read("""
    {headings}
    {amal.replace("2025-11-05 09:00", "")}
    Amal,2025-11-09 06:00,100,{row},{length}
    Amal,2025-11-10 06:00,100,1
    """)
  expect flags(book) == ["left out 3", "left out 4"]
  expect totals(book) == ["24 h", "0 h", "0 h", "2 h"]
}
