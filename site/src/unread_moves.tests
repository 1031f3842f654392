// Sheets with a move that can't be read, from their text to their figures.
import ./records/clock
import ./testing/reading { flags, listed, read_lines, read_records, totals }
import ./testing/sheets { amal, amal_without_left, headings, noon, tbc_move }

test "yesterday's unfinished move is left out by itself, and today's is used" {
  book = read_records(tbc_move)
  expect flags(book) == ["left out 4"]
  expect book.stays.size == 2 and book.replaced_lines == [3]
  expect totals(book) == ["42 h", "23 h", "3 h", "26 h"]
}

test "she keeps her earlier place until her next move, and is still here" {
  book = read_records(
    """
      {headings}
      {amal}
      Bahar,2025-11-03 12:00,15,3,30,,,
      Bahar,2025-11-04 06:00,15,2,,tbc,,
      Bahar,2025-11-04 11:00,100,1,,2025-11-04 12:00,,
      """,
    cut_off: noon,
  )
  expect flags(book) == ["left out 4"]
  expect totals(book) == ["48 h", "23 h", "3 h", "25 h"]
  expect listed(book) == ["Bahar working 24 h"]
  expect book.stays[1].moorings.map(it => it.row) == [3, 1]
}

test "a move that's jotted down with a comma doesn't get the sheet refused" {
  book = read_records("""
    Boat;Arrived;Position;Row;Length;Loading hours;Cargo
    Amal moved, time tbc
    Amal;2025-11-03 06:00;10;1;30;24;Rice, tea
    """)
  expect flags(book) == ["left out 2"] and totals(book) == ["24 h", "0 h", "0 h", "0 h"]
}

test "a line with anything in Length still takes its moves with it" {
  (row, length) = each(("two", "30"), ("2", "tbc"), ("2", "0"), ("2", "-"))
  book = read_records("""
    {headings}
    {amal_without_left}
    Amal,2025-11-09 06:00,100,{row},{length}
    Amal,2025-11-10 06:00,100,1
    """)
  expect flags(book) == ["left out 3", "left out 4"]
  expect totals(book) == ["24 h", "0 h", "0 h", "2 h"]
}

type Hour = Int where 0 <= it <= 5
type CellNumber = Int where 1 <= it <= 8

// How a line is spoiled. A jotted one has her name and time, with something else between them.
type Typo = in_cell(CellNumber) | no_name | no_time | extra_cell | jotted(Separator)

table Separator | text: Str {
  comma         | ","
  tab           | "\t"
  semicolon     | ";"
}

// A line of a generated sheet. There are few boats and times, so that most lines meet others.
type Written {
  is_noor: Bool,
  at: Hour,
  is_outer: Bool,
  is_move: Bool,
  gives_from: Bool,
  gives_to: Bool,
  gives_hours: Bool,
  gives_left: Bool,
  typo: Typo?,
}

fn Written.text(self, separator: Separator) -> Text {
  var cells: List<Text> = [
    if @is_noor { "Noor" } else { "Dana" },
    clock.iso(@at * 60),
    "10",
    if @is_outer { "2" } else { "1" },
    if @is_move { " " } else { "30" },
    if @gives_from { clock.iso(6 * 60) } else { "" },
    if @gives_to { clock.iso(7 * 60) } else { "" },
    if @gives_hours { "1" } else { "" },
    if @gives_left { clock.iso(8 * 60) } else { "" },
    if separator == :comma { "Rice; tea" } else { "Rice, tea" },
  ]

  match @typo {
    some(:no_name) => cells[0] = ""
    some(:in_cell(4)) if @is_move => cells[2] = "tbc"
    some(:in_cell(at)) => cells[at] = "tbc"
    some(:no_time) => cells[1] = ""
    some(:extra_cell) => cells.push("tbc")
    some(:jotted(between)) => return cells[..2].join(between.text)
    none => {}
  }

  cells.join(separator.text)
}

fn Written.is_unread_move(self) -> Bool { @typo is some(typo) and (@is_move or typo is :jotted(_)) }

test "a sheet reads as it would if she had blanked each move that can't be read" (
  drawn: List<Written>,
  separator: Separator,
  cut_off: Hour?,
  is_ticked: Bool,
) {
  as_typed = drawn.map(it => it.text(separator))
  blanked = drawn.map(it => if it.is_unread_move() { "" } else { it.text(separator) })
  top = "Boat,Arrived,Position,Row,Length,Loading from,Loading to,Loading hours,Left,Cargo".replace(
    ",",
    separator.text,
  )
  end = cut_off.map(it => it * 120)
  book = read_lines(as_typed, under: top, cut_off: end, is_ticked: is_ticked)
  expected = read_lines(blanked, under: top, cut_off: end, is_ticked: is_ticked)

  moves = List.filled_by(drawn.size, i => i + 2).filter(line => drawn[line - 2].is_unread_move())
  expect book.problems.map(it => it.line).filter(line => moves.has(line)) == moves
  expect book.problems.filter(it => not moves.has(it.line)) == expected.problems
  expect book.stays == expected.stays and book.doubts == expected.doubts
  expect book.replaced_lines == expected.replaced_lines
}
