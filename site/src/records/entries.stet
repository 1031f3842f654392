// Reads a sheet's cells a line at a time. A line that can't be read is left out, and never guessed
// at.
import unicode
import ../rules/units { hour, metre }
import ./clock
import ./columns { Column, read_headings }
import ./faults { LeftOut, UnreadArrival }
import ./grid { Grid }
import ./metres
import ./spelling { as_shown }

// These are far beyond any dhow wharf. They catch a number that's in the wrong column.
const most_rows = 20
const longest_quay = 20_000 * metre
const longest_boat = 500 * metre
const longest_loading = 10_000 * hour

// One line, on which a boat ties up somewhere.
pub data Entry {
  line: Int,
  boat: Text,
  at: Int,
  position: Int,
  row: Int,
  length: Int?,
  loading_from: Int?,
  loading_to: Int?,
  loading_minutes: Int?,
  left: Int?,
}

// Each line below the headings is an entry, or is left out. An unread arrival is left out too.
pub data Reading {
  entries: List<Entry> = [],
  left_out: List<LeftOut> = [],
  unread_arrivals: List<UnreadArrival> = [],
}

// Fails with a Refusal if nothing at all can be read.
pub fn read_entries(grid: Grid) -> Reading {
  claim if succeeds { result.entries.all_distinct(entry => entry.line) }

  rows = grid.body()
  headings = grid.headings else return Reading {}
  columns = read_headings(headings.line, headings.cells)
  var entries = List<Entry>(), left_out = List<LeftOut>()
  var unread_arrivals = List<UnreadArrival>()
  for at, row in rows {
    invariant every entry in entries {
      any seen in rows[..at] { seen.line == entry.line }
    }

    line = Line { number: row.line, columns, cells: row.cells }
    entries.push(line.entry()) catch unread {
      left_out.push(unread)
      if line.as_unread_arrival() is some(arrival) { unread_arrivals.push(arrival) }
    }
  }

  Reading { entries, left_out, unread_arrivals }
}

type Line { number: Int, columns: [Column?], cells: [Text] }

fn Line.entry(self) -> Entry {
  if @cells.size > @columns.size and not @cells[@columns.size..].all(cell => cell.is_blank()) {
    fail @left_out("There are more cells than columns. Put quotes round a cell that has a comma.")
  }

  if @cell(:boat).is_empty() { fail @left_out("Boat is blank.") }

  Entry {
    line: @number,
    boat: @as_typed(:boat),
    at: @required(:arrived),
    position: @required(:position),
    row: @required(:row),
    length: @optional(:length),
    loading_from: @optional(:loading_from),
    loading_to: @optional(:loading_to),
    loading_minutes: @optional(:loading_hours),
    left: @optional(:left),
  }
}

fn Line.cell(self, column: Column) -> Text { as_shown(@as_typed(column)) }

// A name is kept like this, since an invisible mark may decide how its letters join.
fn Line.as_typed(self, column: Column) -> Str {
  at = @columns.find(column) else return ""
  unicode.trim(@cells.get(at) else return "")
}

fn Line.required(self, column: Column) -> Int {
  @optional(column) else fail @left_out("{column.heading} is blank.")
}

fn Line.optional(self, column: Column) -> Int? {
  text = @cell(column)
  if text.is_empty() { return none }
  value = parse(column, text)
    else fail @left_out("{column.heading} should be {expected(column)}, not “{text}”.")
  value
}

fn Line.left_out(self, message: Str) -> LeftOut {
  LeftOut { line: @number, boat: @as_typed(:boat), message }
}

// With Length blank it's a move, whatever else it holds.
fn Line.as_unread_arrival(self) -> UnreadArrival? {
  if @cell(:length).is_empty() { return none }
  UnreadArrival { line: @number, boat: @as_typed(:boat), at: parse(:arrived, @cell(:arrived)) }
}

fn parse(column: Column, text: Str) -> Int? {
  match column {
    :position => in_range(try metres.parse(text), 0, longest_quay)
    :length => in_range(try metres.parse(text), metre, longest_boat)
    :row => in_range(try text.to_int(), 1, most_rows)
    :loading_hours =>
      in_range(try ((try text.to_float()) * 60.0).round().to_int(), 0, longest_loading)
    else => clock.parse(text)
  }
}

fn expected(column: Column) -> Text {
  match column {
    :position => "from 0 to {metres.number(longest_quay)} metres, with two decimals at most"
    :length => "from 1 to {metres.number(longest_boat)} metres, with two decimals at most"
    :row => "a whole number from 1, against the quay, to {most_rows}"
    :loading_hours => "a number of hours such as 36.5"
    else => "a date and time such as 2025-11-03 14:30"
  }
}

fn in_range(value: Int, least: Int, most: Int) -> Int? {
  if least <= value <= most { value } else { none }
}
