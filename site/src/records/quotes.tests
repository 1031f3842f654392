// Sheets with quote marks, and above all those that stand for "the same as above".
import test_tabs { css }
import ../testing/browsing { open_records, paste_records, shown_totals, summary }
import ../testing/reading { entries_in }
import ../testing/sheets { hours_headings }
import ./entries { Reading }
import ./faults { Refusal }

const one_boat = """
  Boat,Arrived,Position,Row,Length,Loading hours,Cargo
  Amal,2025-11-03 06:00,10,1,30,24,tyres
  """

const with_dittos = """
  {one_boat}
  Bahar,2025-11-03 07:00,60,1,30,24,"
  Dana,3 Nov,110,1,30,24,"
  """

const ditto_refusal = "Line 3: A quote mark here runs on into the next record. Remove it, or if it's a ditto mark, write the cell out."

test "a ditto mark doesn't hide a boat whose date is mistyped" with test_tabs {
  tab = paste_records(with_dittos)
  expect tab.texts(css(".preview p")) == [ditto_refusal, "Ignored column: “Cargo”."]
  expect tab.is_disabled("Draw the season")
}

test "a sheet that was saved with ditto marks says why it isn't drawn" with test_tabs {
  tab = open_records(with_dittos)
  expect tab.texts(css(".refusal .danger")) == [ditto_refusal] and tab.count(css(".totals")) == 0
}

test "a note of two lines and an empty quoted cell aren't ditto marks" with test_tabs {
  tab = open_records("""
    {one_boat}
    Bahar,2025-11-03 07:00,60,1,30,24,"tyres, rice, tea, cloth
    and a car"
    Dana,2025-11-03 08:00,110,1,30,24,""
    """)
  expect summary(tab).contains("3 stays")
  expect shown_totals(tab)[0] == "72 h" and tab.count(css(".flag-link")) == 0
}

test "a quote that's never closed gets the sheet refused" {
  expect entries_in("{hours_headings}\n\"A,1") fails Refusal { line: 2, .. }
}

test "two ditto marks don't swallow the boat between them" {
  text = """
    Boat,Arrived,Position,Row,Length,Loading hours,Cargo
    Amal,2025-11-03 06:00,10,1,30,24,Rice
    Dana,2025-11-03 12:00,100,1,30,24,"
    Bahar,2025-11-03 12:00,200,1,30,24,"
    """.replace(",", each(",", "\t"))
  expect entries_in(text) fails Refusal {
    line: 3,
    message: "A quote mark here runs on into the next record. Remove it, or if it's a ditto mark, write the cell out.",
    ..,
  }
}

table Slip | before: Str | keeps_cell: Bool | after: Str {
  ditto    | "\""        | false            | ""
  opening  | "\""        | true             | ""
  inches   | ""          | true             | "\""
}

type CellNumber = Int where 0 <= it <= 7
type Record { is_move: Bool, slip: (CellNumber, Slip)? }
type Records = List<Record> where it.size <= 4

const noted_headings = "Agent,Boat,Arrived,Position,Row,Cargo,Length,Loading hours"

fn Record.written(self) -> Text {
  var cells: List<Text> = ["Ali", "Noor", "1970-01-01 00:00", "0", "1", "Rice", "30", "5"]
  if @is_move { cells.truncate(6) }
  if @slip is some((at, slip)) and at < cells.size {
    cells[at] = "{slip.before}{if slip.keeps_cell { cells[at] } else { "" }}{slip.after}"
  }

  cells.join(",")
}

test "wherever quotes stray, a line is read or else a message leads to it" (records: Records) {
  text = "{noted_headings}\n{records.map(it => it.written()).join("\n")}"
  Reading { entries, left_out, .. } = entries_in(
    text.replace(",", each(",", "\t", ";"))
  ) catch refusal {
    expect records[refusal.line - 2].slip is not none
    return
  }

  // A line that isn't mentioned has been taken as part of the last one that is.
  var is_flagged = false
  for line in 2..records.size + 2 {
    if entries.any(it => it.line == line) {
      is_flagged = false
    } else {
      is_flagged = is_flagged or left_out.any(it => it.line == line)
      expect is_flagged
    }
  }
}

test "a note of several lines is still one cell" {
  note = each("Rice, tea, dates, sugar\nTyres", "Checked, 1970-01-01 00:00\nby Ali")
  text = "{noted_headings}\nAli,Noor,1970-01-01 00:00,0,1,\"{note}\",30,5"
  Reading { entries, left_out, .. } = entries_in(text)
  expect entries.size == 1 and left_out == []
}

// What can be typed in a cell. A comma stands for the sheet's separator.
table Typed     | text: Str                 | is_ditto: Bool {
  plain         | "Rice"                    | false
  blank         | ""                        | false
  inches        | "pipe 5\""                | false
  quoted        | " \"Rice, tea\" "         | false
  quoted_blank  | "\"\""                    | false
  quoted_space  | "\" \""                   | false
  quoted_quote  | "\"\"\"\""                | false
  inner_quotes  | "\"a,\"\",b\""            | false
  two_lines     | "\"Rice\ntea\""           | false
  ends_in_comma | "\"Rice, \""              | false
  ends_in_break | "\"Rice\n\""              | false
  ditto         | "\""                      | true
  spaced_ditto  | "  \"  "                  | true
  unseen_ditto  | "\u{200f}\"\u{a0}\u{61c}" | true
  comma_first   | "\",Rice\""               | true
  break_first   | "\" \nRice\""             | true
}

type TypedRow { cells: [Typed; 3], has_typo: Bool }
type TypedRows = List<TypedRow> where it.size <= 4

test "a sheet is refused at its first ditto mark, and without one no line is lost" (
  rows: TypedRows,
) {
  var text: Text = "Agent,Boat,Arrived,Position,Row,Cargo,Length,Loading hours,Notes"
  var starts = List<Int>(), dittos = List<Int>()
  for row in rows {
    text.add("\n")
    starts.push(text.bytes.count(it => it == '\n') + 1)
    arrived = if row.has_typo { "3 Nov" } else { "1970-01-01 00:00" }
    for i, cell in row.cells {
      if cell.is_ditto { dittos.push(text.bytes.count(it => it == '\n') + 1) }
      text.add(cell.text + [",Noor,{arrived},0,1,", ",30,5,", ""][i])
    }
  }

  sheet = text.replace(",", each(",", "\t", ";")).replace("\n", each("\n", "\r\n"))
  Reading { entries, left_out, .. } = entries_in(sheet) catch refusal {
    expect refusal.line == dittos.first() and refusal.message.ends_with("write the cell out.")
    return
  }

  expect dittos == []
  expect (entries.map(it => it.line) + left_out.map(it => it.line)).sorted() == starts
}

test "a ditto mark is found on any line, however lines end, unless a fault comes before it" {
  (text, line, message) = each(
    ("Boat,\"\nNoor", 1, stray_quote),
    ("\u{feff}\"Boat,\",Arrived\nNoor,\"", 2, stray_quote),
    ("{hours_headings}\n\n\"Al\nNoor\",\",0,1,30", 4, stray_quote),
    ("{hours_headings}\n\"Al\" Noor\nDana,\"", 2, "The text can't be split into cells"),
  )

  sheet = text.replace("\n", each("\n", "\r\n", "\r"))
  _ = entries_in(sheet) catch refusal {
    expect refusal.line == line and refusal.message.starts_with(message)
    return
  }

  panic("it should be refused")
}
