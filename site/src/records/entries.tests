import ../testing/reading { entries_in }
import ../testing/sheets { hours_headings }

test "a paste from a spreadsheet may have its columns in any order, and others besides" {
  text = "Row\tCargo\tDhow\tLength (m)\tPosition\tArrival\tReady\r\n\r\n2\tRice, tea\t Al Noor \t28.5\t100\t1/1/1970 2:00\r\n\t\t\t\r\n"
  Reading { entries, left_out, .. } = entries_in(text)
  [entry] = entries else panic("there should be one")
  expect (entry.line, entry.at, entry.position, entry.row) == (3, 120, 10_000, 2)
  expect entry.boat == "Al Noor" and entry.length == 2850 and left_out.is_empty()
}

test "a bad line is reported by its number, and the others are still read" {
  (bad, reason) = each(
    (",1970-01-01 00:00,0,1,30", "Boat is blank."),
    ("B,,0,1,30", "Arrived is blank."),
    ("B,Tuesday,0,1,30", "Arrived should be a date and time"),
    ("B,1970-01-01 00:00,-5,1,30", "Position should be"),
    ("B,1970-01-01 00:00,0,0,30", "Row should be"),
    ("B,1970-01-01 00:00,0,1,0", "Length should be"),
    ("B,1970-01-01 00:00,0,1,30,5,8", "There are more cells"),
  )

  Reading { entries, left_out, .. } =
    entries_in("{hours_headings}\n{bad}\nA,1970-01-01 00:00,0,1,30")
  expect entries.map(entry => entry.line) == [3] and left_out.map(it => it.line) == [2]
  expect left_out[0].message.starts_with(reason)
}

// The position, row, length and loading minutes that are read from those four cells.
fn numbers(cells: Str) -> (Int, Int, Int, Int)? {
  Reading { entries, left_out, .. } = entries_in("{hours_headings}\nA,1970-01-01 00:00,{cells}")
  expect entries.size + left_out.size == 1
  entry = try entries.first()
  (entry.position, entry.row, try entry.length, try entry.loading_minutes)
}

test "a number at its limit is read, and one just past it is refused" {
  expect numbers("0,1,1,0") == (0, 1, 100, 0)
  expect numbers("20000,20,500,10000") == (2_000_000, 20, 50_000, 600_000)
  expect numbers(each("-0.01,1,1,0", "0,0,1,0", "0,1,0.99,0", "0,1,1,-0.02")) is none
  expect numbers(each("20000.01,1,1,0", "0,21,1,0", "0,1,500.01,0", "0,1,1,10000.02")) is none
}

test "loading hours are taken to the nearest minute, and have to be a number" {
  expect numbers(each("0,1,1,1.33", "0,1,1,1.34")) == (0, 1, 100, 80)
  expect numbers(each("0,1,1,NaN", "0,1,1,inf", "0,1,1,1e300", "0,1,1,2 days")) is none
}
