// The columns of the records, and the headings that they're known by.
import unicode
import ./faults { Refusal }

pub table Column | heading: Str    | is_required: Bool | other_headings: Str {
  boat           | "Boat"          | true              | "name dhow vessel boatname"
  arrived        | "Arrived"       | true              | "arrival tiedup time"
  position       | "Position"      | true              | "positionm quayposition"
  row            | "Row"           | true              | "abreast tier"
  length         | "Length"        | true              | "lengthm loa"
  loading_from   | "Loading from"  | false             | "loadingstart loadstart loadingstarted"
  loading_to     | "Loading to"    | false             | "loadingend loadend loadingfinished ready"
  loading_hours  | "Loading hours" | false             | "loadhours"
  left           | "Left"          | false             | "departed departure sailed"
}

// Capitals, spaces and punctuation don't matter, so "Length (m)" is the length.
pub fn Column.with_heading(heading: Str) -> Column? {
  wanted = letters(heading)
  Column.all.first_where(
    column => letters(column.heading) == wanted
      or column.other_headings.split(' ').any(other => other == wanted)
  )
}

// Which column each heading stands for. Fails with a Refusal unless they'll do for a sheet.
pub fn read_headings(line: Int, headings: [Text]) -> List<Column?> {
  // Otherwise every boat would seem to have left without loading.
  claim if succeeds {
    result.has(Column.loading_from)
      or result.has(Column.loading_to)
      or result.has(Column.loading_hours)
  }

  columns = headings.map(heading => Column.with_heading(heading))
  var missing = Column.all
    .filter(column => column.is_required and not columns.has(column))
    .map(column => "{column.heading}")
  if not columns.any(it => it is some(:loading_from | :loading_to | :loading_hours)) {
    missing.push("one of Loading from, Loading to or Loading hours")
  }

  if not missing.is_empty() {
    names = missing.join(", ")
    fail Refusal { line, message: "The first line has to name the columns. It's missing {names}." }
  }

  if Column.all.first_where(column => columns.count(it => it == column) > 1) is some(twice) {
    fail Refusal { line, message: "Two columns both mean {twice.heading}. Rename one of them." }
  }

  columns
}

pub fn is_ignored(heading: Str) -> Bool {
  not heading.is_blank() and Column.with_heading(heading) is none
}

// Letters that the matching passed over may name another unit, as "قدم" does feet.
pub fn is_assumed_metres(heading: Str) -> Bool {
  if Column.with_heading(heading) is not some(:position | :length) { return false }
  heading.chars.any(it => unicode.is_letter(it) and it is not 'a'..='z' | 'A'..='Z')
}

fn letters(text: Str) -> Text {
  text.lower_ascii().bytes.filter(byte => byte is 'a'..='z').into_text_lossy()
}

expect Column.with_heading(" Length (m)") == Column.length
expect Column.with_heading("load_end") == Column.loading_to
expect Column.with_heading("Cargo") is none and Column.with_heading("") is none
