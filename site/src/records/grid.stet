// Splits pasted text into rows of cells.
import csv
import ./columns { read_headings }
import ./faults { Refusal }
import ./line_ends { line_after }
import ./quotes { find_ditto, leniency, stray_quote, swallows_a_record }

// Trying each separator on the whole of a long sheet would be slow, so only this much is used.
const room_for_headings = 10_000

// A row of the text, and the number of the line that it starts on.
pub data TextRow { line: Int, cells: List<Text> }

// The headings are split apart from the rest, so they're found even in a sheet that's refused.
pub type Grid { text: Str, separator: csv.Separator, pub readonly headings: TextRow? }

pub fn Grid.new(text: Str) -> Grid {
  separator = separator_of(text)
  Grid { text, separator, headings: first_row(text, separator) }
}

// The rows below the headings. Fails with a Refusal if the text can't be split.
pub fn Grid.body(self) -> List<TextRow> {
  claim if succeeds { result.all_distinct(row => row.line) }

  // What's above a ditto mark is still split, so that the sheet is refused at its first fault.
  ditto = find_ditto(@text, @separator)
  above = @text[..ditto else @text.size]
  var rows = read_rows(above, @separator) catch csv.ParseError(error) {
    fail Refusal {
      line: error.line,
      message: "The text can't be split into cells: {error.kind.message()}.",
    }
  }

  if ditto is not none {
    fail Refusal { line: line_after(above), message: stray_quote }
  }

  if not rows.is_empty() { _ = rows.remove(0) }
  rows
}

// The guess goes by the lines below the headings too, and a bad line can sway it. So it gives way
// to a separator that makes sense of the headings.
fn separator_of(text: Str) -> csv.Separator {
  guess = csv.guess_separator(text)
  top = text.first_bytes(room_for_headings)
  for separator in [guess, ',', '\t', ';', '|'] {
    _ = read_headings(1, first_row(top, separator)?.cells else []) catch _ { continue }
    return separator
  }

  guess
}

fn first_row(text: Str, separator: csv.Separator) -> TextRow? {
  // If the first line can't be split, there are no headings, and Grid.body says why.
  rows = read_rows(text, separator, most: 1) catch _ { return none }
  rows.first()
}

// Blank lines are passed over.
fn read_rows(text: Str, separator: csv.Separator, most: Int? = none) -> List<TextRow> {
  claim if succeeds { result.all_distinct(row => row.line) }

  repaired = csv.repair(text, separator, leniency)
  var reader = csv.reader(repaired, separator), rows = List<TextRow>()
  while rows.size != most and reader.next() {
    invariant if rows.last() is some(last) {
      every row in rows { row.line <= last.line }
    }

    // Stays and flags are known by these numbers, and csv doesn't claim that they rise.
    if rows.last() is some(last) and reader.line <= last.line {
      panic("each row starts on a later line")
    }

    if reader.row.any(cell => swallows_a_record(cell, separator)) {
      fail Refusal { line: reader.line, message: stray_quote }
    }

    if not reader.row.all(cell => cell.is_blank()) {
      rows.push(TextRow { line: reader.line, cells: reader.row })
    }
  }

  rows
}
