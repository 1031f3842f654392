// Finds the quote marks that would run one line into the next, such as a ditto mark.
import csv
import unicode
import ./clock
import ./line_ends { has_line_end, is_line_end }
import ./spelling { as_shown }

// A move has just a boat, a time, a position and a row.
const fewest_cells = 4

pub const leniency = csv.Leniency { quotes: :allow_bare, trim_around_quotes: true }
pub const stray_quote = "A quote mark here runs on into the next record. Remove it, or if it's a ditto mark, write the cell out."

// Where the first cell starts that shows nothing but a quote mark, up to its separator or its
// line's end. The rows can't tell, since to the reader that mark opens a quoted cell.
pub fn find_ditto(text: Str, separator: csv.Separator) -> Int? {
  if not text.has('"') { return none }

  // Inside a quoted cell, such a mark only closes it. The repairer is run just to tell which it is.
  var repairer = csv.Repairer(separator, leniency, text.size), repaired = List<u8>()
  var start = 0
  for piece in split_at_every_break(text, separator) {
    if piece.has('"') and not repairer.is_in_quotes() and as_shown(piece) == "\"" { return start }
    next = min(start + piece.size + 1, text.size)
    repairer.add(text.bytes[start..next], edit repaired)
    start = next
  }

  none
}

// All that lies between two stray quotes is read as one cell. Unlike a note of several lines, it
// has a record's worth of separators, and a time among them.
pub fn swallows_a_record(cell: Str, separator: csv.Separator) -> Bool {
  if not has_line_end(cell) { return false }
  pieces = split_at_every_break(cell, separator)
  cell.split(separator).list().size >= fewest_cells
    and pieces.any(piece => clock.parse(as_shown(piece)) is not none)
}

fn split_at_every_break(text: Str, separator: csv.Separator) -> List<Str> {
  unicode.split_where(text, it => is_line_end(it) or it == Char(separator))
}
