const headings = "Boat,Arrived,Position,Row,Length,Loading hours\n"

test "a paste from a spreadsheet may have its columns in any order, and others besides" {
  text = "Row\tCargo\tDhow\tLength (m)\tPosition\tArrival\tReady\r\n\r\n2\tRice, tea\t Al Noor \t28.5\t100\t1/1/1970 2:00\r\n\t\t\t\r\n"
  Reading { entries, left_out, .. } = read_entries(text)
  [entry] = entries else panic("there should be one")
  expect (entry.line, entry.at, entry.position, entry.row) == (3, 120, 10_000, 2)
  expect entry.boat == "Al Noor" and entry.length == 2850 and left_out.is_empty()
}

test "a bad line is reported by its number, and the others are still read" {
  (bad, reason) = each(
    (",1970-01-01 00:00,0,1,30", "Boat is blank."),
    ("B,,0,1,30", "Arrived is blank."),
    ("B,Tuesday,0,1,30", "Arrived should be a date and time"),
    ("B,1970-01-01 00:00,-5,1,30", "Position should be"),
    ("B,1970-01-01 00:00,0,0,30", "Row should be"),
    ("B,1970-01-01 00:00,0,1,0", "Length should be"),
    ("B,1970-01-01 00:00,0,1,30,5,8", "There are more cells"),
  )

  Reading { entries, left_out, .. } = read_entries("{headings}{bad}\nA,1970-01-01 00:00,0,1,30")
  expect entries.map(entry => entry.line) == [3] and left_out.map(it => it.line) == [2]
  expect left_out[0].message.starts_with(reason)
}

// The position, row, length and loading minutes that are read from those four cells.
fn numbers(cells: Str) -> (Int, Int, Int, Int)? {
  Reading { entries, left_out, .. } = read_entries("{headings}A,1970-01-01 00:00,{cells}")
  expect entries.size + left_out.size == 1
  entry = try entries.first()
  (entry.position, entry.row, try entry.length, try entry.loading_minutes)
}

test "a number at its limit is read, and one just past it is refused" {
  expect numbers("0,1,1,0") == (0, 1, 100, 0)
  expect numbers("20000,20,500,10000") == (2_000_000, 20, 50_000, 600_000)
  expect numbers(each("-0.01,1,1,0", "0,0,1,0", "0,1,0.99,0", "0,1,1,-0.02")) is none
  expect numbers(each("20000.01,1,1,0", "0,21,1,0", "0,1,500.01,0", "0,1,1,10000.02")) is none
}

test "loading hours are taken to the nearest minute, and have to be a number" {
  expect numbers(each("0,1,1,1.33", "0,1,1,1.34")) == (0, 1, 100, 80)
  expect numbers(each("0,1,1,NaN", "0,1,1,inf", "0,1,1,1e300", "0,1,1,2 days")) is none
}

test "text with missing or doubled headings, or an open quote, is refused whole" {
  expect read_entries("Boat,Arrived,Length,Loading to") fails Refusal {
    message: "The first line has to name the columns. It's missing Position, Row.",
    ..,
  }

  expect read_entries("Boat,Arrived,Length") fails Refusal {
    message: "The first line has to name the columns. It's missing Position, Row, one of Loading from, Loading to or Loading hours.",
    ..,
  }

  expect read_entries("Name,{headings}") fails Refusal {
    message: "Two columns both mean Boat. Rename one of them.",
    ..,
  }

  expect read_entries("{headings}\"A,1") fails Refusal { line: 2, .. }
}

table Written | text: Str                                | lines: Int | is_entry: Bool {
  plain       | "Noor,1970-01-01 00:00,0,1,30"           | 1          | true
  bare_quote  | "Al \"Noor\",1970-01-01 00:00,0,1,30"    | 1          | true
  wrapped     | " \"Al\nNoor\" ,1970-01-01 00:00,0,1,30" | 2          | true
  empty       | ""                                       | 1          | false
  blank_cells | " ,,"                                    | 1          | false
}

test "each entry has the number of the line that it starts on" (
  rows: List<Written>,
  has_crlf: Bool,
) {
  var text: Text = headings, expected = List<Int>(), line = 2
  for row in rows {
    text.add(row.text + if has_crlf { "\r\n" } else { "\n" })
    if row.is_entry { expected.push(line) }
    line += row.lines
  }

  Reading { entries, left_out, .. } = read_entries(text)
  expect entries.map(entry => entry.line) == expected and left_out == []
}

test "two ditto marks don't swallow the boat between them" {
  text = """
    Boat,Arrived,Position,Row,Length,Loading hours,Cargo
    Amal,2025-11-03 06:00,10,1,30,24,Rice
    Dana,2025-11-03 12:00,100,1,30,24,"
    Bahar,2025-11-03 12:00,200,1,30,24,"
    """.replace(",", each(",", "\t"))
  expect read_entries(text) fails Refusal {
    line: 3,
    message: "A quote mark here runs on into the next record. Remove it, or if it's a ditto mark, write the cell out.",
    ..,
  }
}

table Slip | before: Str | keeps_cell: Bool | after: Str {
  ditto    | "\""        | false            | ""
  opening  | "\""        | true             | ""
  inches   | ""          | true             | "\""
}

type CellNumber = Int where 0 <= it <= 7
type Record { is_move: Bool, slip: (CellNumber, Slip)? }
type Records = List<Record> where it.size <= 4

const noted_headings = "Agent,Boat,Arrived,Position,Row,Cargo,Length,Loading hours"

fn Record.written(self) -> Text {
  var cells: List<Text> = ["Ali", "Noor", "1970-01-01 00:00", "0", "1", "Rice", "30", "5"]
  if @is_move { cells.truncate(6) }
  if @slip is some((at, slip)) and at < cells.size {
    cells[at] = "{slip.before}{if slip.keeps_cell { cells[at] } else { "" }}{slip.after}"
  }

  cells.join(",")
}

test "wherever quotes stray, a line is read or else a message leads to it" (records: Records) {
  text = "{noted_headings}\n{records.map(it => it.written()).join("\n")}"
  Reading { entries, left_out, .. } = read_entries(
    text.replace(",", each(",", "\t", ";"))
  ) catch refusal {
    expect records[refusal.line - 2].slip is not none
    return
  }

  // A line that isn't mentioned has been taken as part of the last one that is.
  var is_flagged = false
  for line in 2..records.size + 2 {
    if entries.any(it => it.line == line) {
      is_flagged = false
    } else {
      is_flagged = is_flagged or left_out.any(it => it.line == line)
      expect is_flagged
    }
  }
}

test "a note of several lines is still one cell" {
  note = each("Rice, tea, dates, sugar\nTyres", "Checked, 1970-01-01 00:00\nby Ali")
  text = "{noted_headings}\nAli,Noor,1970-01-01 00:00,0,1,\"{note}\",30,5"
  Reading { entries, left_out, .. } = read_entries(text)
  expect entries.size == 1 and left_out == []
}

// What can be typed in a cell. A comma stands for the sheet's separator.
table Typed     | text: Str                 | is_ditto: Bool {
  plain         | "Rice"                    | false
  blank         | ""                        | false
  inches        | "pipe 5\""                | false
  quoted        | " \"Rice, tea\" "         | false
  quoted_blank  | "\"\""                    | false
  quoted_space  | "\" \""                   | false
  quoted_quote  | "\"\"\"\""                | false
  inner_quotes  | "\"a,\"\",b\""            | false
  two_lines     | "\"Rice\ntea\""           | false
  ends_in_comma | "\"Rice, \""              | false
  ends_in_break | "\"Rice\n\""              | false
  ditto         | "\""                      | true
  spaced_ditto  | "  \"  "                  | true
  unseen_ditto  | "\u{200f}\"\u{a0}\u{61c}" | true
  comma_first   | "\",Rice\""               | true
  break_first   | "\" \nRice\""             | true
}

type TypedRow { cells: [Typed; 3], has_typo: Bool }
type TypedRows = List<TypedRow> where it.size <= 4

test "a sheet is refused at its first ditto mark, and without one no line is lost" (
  rows: TypedRows,
) {
  var text: Text = "Agent,Boat,Arrived,Position,Row,Cargo,Length,Loading hours,Notes"
  var starts = List<Int>(), dittos = List<Int>()
  for row in rows {
    text.add("\n")
    starts.push(text.bytes.count(it => it == '\n') + 1)
    arrived = if row.has_typo { "3 Nov" } else { "1970-01-01 00:00" }
    for i, cell in row.cells {
      if cell.is_ditto { dittos.push(text.bytes.count(it => it == '\n') + 1) }
      text.add(cell.text + [",Noor,{arrived},0,1,", ",30,5,", ""][i])
    }
  }

  sheet = text.replace(",", each(",", "\t", ";")).replace("\n", each("\n", "\r\n"))
  Reading { entries, left_out, .. } = read_entries(sheet) catch refusal {
    expect refusal.line == dittos.first() and refusal.message.ends_with("write the cell out.")
    return
  }

  expect dittos == []
  expect (entries.map(it => it.line) + left_out.map(it => it.line)).sorted() == starts
}

test "a ditto mark is found on any line, however lines end, unless a fault comes before it" {
  (text, line, message) = each(
    ("Boat,\"\nNoor", 1, stray_quote),
    ("\u{feff}\"Boat,\",Arrived\nNoor,\"", 2, stray_quote),
    ("{headings}\n\"Al\nNoor\",\",0,1,30", 4, stray_quote),
    ("{headings}\"Al\" Noor\nDana,\"", 2, "The text can't be split into cells"),
  )

  sheet = text.replace("\n", each("\n", "\r\n", "\r"))
  _ = read_entries(sheet) catch refusal {
    expect refusal.line == line and refusal.message.starts_with(message)
    return
  }

  panic("it should be refused")
}
