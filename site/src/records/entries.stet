// Reads pasted text a line at a time. A line that can't be read is reported, and never guessed at.
import csv
import unicode
import ../rules/units { hour, metre }
import ./clock
import ./columns { Column, read_headings }
import ./faults { LeftOut, Refusal, UnreadArrival }
import ./metres
import ./spelling { as_shown }

// These are far beyond any dhow wharf. They catch a number that's in the wrong column.
const most_rows = 20
const longest_quay = 20_000 * metre
const longest_boat = 500 * metre
const longest_loading = 10_000 * hour

// A move has just a boat, a time, a position and a row.
const fewest_cells = 4

// Trying each separator on the whole of a long sheet would be slow, so only this much is used.
const room_for_headings = 10_000

const leniency = csv.Leniency { quotes: :allow_bare, trim_around_quotes: true }
const stray_quote = "A quote mark here runs on into the next record. Remove it, or if it's a ditto mark, write the cell out."

// One line, on which a boat ties up somewhere.
pub data Entry {
  line: Int,
  boat: Text,
  at: Int,
  position: Int,
  row: Int,
  length: Int?,
  loading_from: Int?,
  loading_to: Int?,
  loading_minutes: Int?,
  left: Int?,
}

// Each line below the headings is an entry, or is left out. An unread arrival is left out too.
pub data Reading {
  entries: List<Entry> = [],
  left_out: List<LeftOut> = [],
  unread_arrivals: List<UnreadArrival> = [],
}

// Fails with a Refusal if nothing at all can be read.
pub fn read_entries(text: Str) -> Reading {
  claim if succeeds { result.entries.all_distinct(entry => entry.line) }

  // What's above a ditto mark is still split, so that the sheet is refused at its first fault.
  separator = separator_of(text)
  ditto = find_ditto(text, separator)
  above = text[..ditto else text.size]
  rows = read_rows(above, separator) catch csv.ParseError(error) {
    fail Refusal {
      line: error.line,
      message: "The text can't be split into cells: {error.kind.message()}.",
    }
  }

  if ditto is not none {
    fail Refusal { line: line_breaks(above) + 1, message: stray_quote }
  }

  (heading_line, headings) = rows.first() else return Reading {}
  columns = read_headings(heading_line, headings)
  var entries = List<Entry>(), left_out = List<LeftOut>()
  var unread_arrivals = List<UnreadArrival>()
  for at, (number, cells) in rows[1..] {
    invariant every entry in entries {
      any row in rows[..at + 1] { row.0 == entry.line }
    }

    line = Line { number, columns, cells }
    entries.push(line.entry()) catch unread {
      left_out.push(unread)
      if line.as_unread_arrival() is some(arrival) { unread_arrivals.push(arrival) }
    }
  }

  Reading { entries, left_out, unread_arrivals }
}

// The headings, as they were typed. Nothing below them is read, so they're found even in a sheet
// that's refused.
pub fn typed_headings(text: Str) -> List<Text> { first_row(text, separator_of(text)) }

// The guess goes by the lines below the headings too, and a bad line can sway it. So it gives way
// to a separator that makes sense of the headings.
fn separator_of(text: Str) -> csv.Separator {
  guess = csv.guess_separator(text)
  top = text.first_bytes(room_for_headings)
  for separator in [guess, ',', '\t', ';', '|'] {
    _ = read_headings(1, first_row(top, separator)) catch _ { continue }
    return separator
  }

  guess
}

fn first_row(text: Str, separator: csv.Separator) -> List<Text> {
  // If the first line can't be split, there are no headings, and read_entries says why.
  rows = read_rows(text, separator, most: 1) catch _ { return [] }
  rows.first()?.1 else []
}

// The cells of each line that isn't blank, with the line's number.
fn read_rows(text: Str, separator: csv.Separator, most: Int? = none) -> List<(Int, List<Text>)> {
  claim if succeeds { result.all_distinct(row => row.0) }

  repaired = csv.repair(text, separator, leniency)
  var reader = csv.reader(repaired, separator), rows = List<(Int, List<Text>)>()
  while rows.size != most and reader.next() {
    invariant if rows.last() is some(last) {
      every row in rows { row.0 <= last.0 }
    }

    // Stays and flags are known by these numbers, and csv doesn't claim that they rise.
    if rows.last() is some(last) and reader.line <= last.0 {
      panic("each row starts on a later line")
    }

    if reader.row.any(cell => swallows_a_record(cell, separator)) {
      fail Refusal { line: reader.line, message: stray_quote }
    }

    if not reader.row.all(cell => cell.is_blank()) { rows.push((reader.line, reader.row)) }
  }

  rows
}

// Where the first cell starts that shows nothing but a quote mark, up to its separator or its
// line's end. The rows can't tell, since to the reader that mark opens a quoted cell.
fn find_ditto(text: Str, separator: csv.Separator) -> Int? {
  if not text.has('"') { return none }

  // Inside a quoted cell, such a mark only closes it. The repairer is run just to tell which it is.
  var repairer = csv.Repairer(separator, leniency, text.size), repaired = List<u8>()
  var start = 0
  for piece in split_at_every_break(text, separator) {
    if piece.has('"') and not repairer.is_in_quotes() and as_shown(piece) == "\"" { return start }
    next = min(start + piece.size + 1, text.size)
    repairer.add(text.bytes[start..next], edit repaired)
    start = next
  }

  none
}

fn split_at_every_break(text: Str, separator: csv.Separator) -> List<Str> {
  unicode.split_where(text, it => it is '\n' | '\r' or it == Char(separator))
}

fn line_breaks(text: Str) -> Int {
  text.replace("\r\n", "\n").bytes.count(it => it is '\n' | '\r')
}

// All that lies between two stray quotes is read as one cell. Unlike a note of several lines, it
// has a record's worth of separators, and a time among them.
fn swallows_a_record(cell: Str, separator: csv.Separator) -> Bool {
  if not cell.has('\n') and not cell.has('\r') { return false }
  pieces = split_at_every_break(cell, separator)
  cell.split(separator).list().size >= fewest_cells
    and pieces.any(piece => clock.parse(as_shown(piece)) is not none)
}

type Line { number: Int, columns: [Column?], cells: [Text] }

fn Line.entry(self) -> Entry {
  if @cells.size > @columns.size and not @cells[@columns.size..].all(cell => cell.is_blank()) {
    fail @left_out("There are more cells than columns. Put quotes round a cell that has a comma.")
  }

  if @cell(:boat).is_empty() { fail @left_out("Boat is blank.") }

  Entry {
    line: @number,
    boat: @as_typed(:boat),
    at: @required(:arrived),
    position: @required(:position),
    row: @required(:row),
    length: @optional(:length),
    loading_from: @optional(:loading_from),
    loading_to: @optional(:loading_to),
    loading_minutes: @optional(:loading_hours),
    left: @optional(:left),
  }
}

fn Line.cell(self, column: Column) -> Text { as_shown(@as_typed(column)) }

// A name is kept like this, since an invisible mark may decide how its letters join.
fn Line.as_typed(self, column: Column) -> Str {
  at = @columns.find(column) else return ""
  unicode.trim(@cells.get(at) else return "")
}

fn Line.required(self, column: Column) -> Int {
  @optional(column) else fail @left_out("{column.heading} is blank.")
}

fn Line.optional(self, column: Column) -> Int? {
  text = @cell(column)
  if text.is_empty() { return none }
  value = parse(column, text)
    else fail @left_out("{column.heading} should be {expected(column)}, not “{text}”.")
  value
}

fn Line.left_out(self, message: Str) -> LeftOut {
  LeftOut { line: @number, boat: @as_typed(:boat), message }
}

// With Length blank it's a move, whatever else it holds.
fn Line.as_unread_arrival(self) -> UnreadArrival? {
  if @cell(:length).is_empty() { return none }
  UnreadArrival { line: @number, boat: @as_typed(:boat), at: parse(:arrived, @cell(:arrived)) }
}

fn parse(column: Column, text: Str) -> Int? {
  match column {
    :position => in_range(try metres.parse(text), 0, longest_quay)
    :length => in_range(try metres.parse(text), metre, longest_boat)
    :row => in_range(try text.to_int(), 1, most_rows)
    :loading_hours =>
      in_range(try ((try text.to_float()) * 60.0).round().to_int(), 0, longest_loading)
    else => clock.parse(text)
  }
}

fn expected(column: Column) -> Text {
  match column {
    :position => "from 0 to {metres.number(longest_quay)} metres, with two decimals at most"
    :length => "from 1 to {metres.number(longest_boat)} metres, with two decimals at most"
    :row => "a whole number from 1, against the quay, to {most_rows}"
    :loading_hours => "a number of hours such as 36.5"
    else => "a date and time such as 2025-11-03 14:30"
  }
}

fn in_range(value: Int, least: Int, most: Int) -> Int? {
  if least <= value <= most { value } else { none }
}
