// Splitting the text into lines and cells.
import ../testing/reading { entries_in, flags, read_records, totals }
import ../testing/sheets { hours_headings }
import ./entries { Reading }

table Written | text: Str                                | lines: Int | is_entry: Bool {
  plain       | "Noor,1970-01-01 00:00,0,1,30"           | 1          | true
  bare_quote  | "Al \"Noor\",1970-01-01 00:00,0,1,30"    | 1          | true
  wrapped     | " \"Al\nNoor\" ,1970-01-01 00:00,0,1,30" | 2          | true
  empty       | ""                                       | 1          | false
  blank_cells | " ,,"                                    | 1          | false
}

test "each entry has the number of the line that it starts on" (
  rows: List<Written>,
  has_crlf: Bool,
) {
  var text: Text = "{hours_headings}\n", expected = List<Int>(), line = 2
  for row in rows {
    text.add(row.text + if has_crlf { "\r\n" } else { "\n" })
    if row.is_entry { expected.push(line) }
    line += row.lines
  }

  Reading { entries, left_out, .. } = entries_in(text)
  expect entries.map(entry => entry.line) == expected and left_out == []
}

test "a move that's jotted down with a comma doesn't get the sheet refused" {
  book = read_records("""
    Boat;Arrived;Position;Row;Length;Loading hours;Cargo
    Amal moved, time tbc
    Amal;2025-11-03 06:00;10;1;30;24;Rice, tea
    """)
  expect flags(book) == ["left out 2"] and totals(book) == ["24 h", "0 h", "0 h", "0 h"]
}
