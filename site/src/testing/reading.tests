// Reads a sheet with no browser, and sums up what it holds.
import ../records/clock
import ../records/entries { Reading, read_entries }
import ../records/grid { Grid }
import ../records/logbook { Logbook }
import ../rules/report
import ../rules/roll_call { roll_call }
import ../rules/stay { Stay }
import ../rules/timeline { Activity }

// The test fails if the sheet is refused.
pub fn read_records(text: Str, cut_off: Str = "", is_ticked: Bool = false) -> Logbook {
  book = Logbook.read(text, cut_off: clock.parse(cut_off), is_blank_still_here: is_ticked)
  expect book.refusal is none
  book
}

// The lines as they're read, before any is replaced or gathered into a stay.
pub fn entries_in(text: Str) -> Reading { read_entries(Grid(text)) }

const every_heading = "Boat,Arrived,Position,Row,Length,Loading from,Loading to,Left,Loading hours"

// Puts the lines under a line of headings. In them, "@90" stands for minute 90.
pub fn read_lines(
  lines: List<Text>,
  under: Str = every_heading,
  cut_off: Int? = none,
  is_ticked: Bool = false,
) -> Logbook {
  written = lines.map(line => line.split(',').list().map(spelled_out).join(","))
  read_records(
    "{under}\n{written.join("\n")}",
    cut_off: cut_off.map(it => clock.iso(it)) else "",
    is_ticked: is_ticked,
  )
}

fn spelled_out(cell: Str) -> Text { clock.iso(cell.strip_prefix("@")?.to_int() else return cell) }

// The time spent working, waiting, boxed in and idle.
pub fn totals(book: Logbook) -> List<Text> {
  season = book.season()
  total = report.total(season, season.dates)
  Activity.all.map(activity => clock.duration(total.minutes(activity)))
}

// The boats under "Still at the wharf".
pub fn listed(book: Logbook) -> List<Text> {
  roll_call(book.season()).map(it => {
    cause: Text = if it.blockers.is_empty() { "" } else { " by {it.blockers.join(", ")}" }
    "{it.mooring.boat} {it.spell.activity.name} {clock.duration(it.spell.during.length())}{cause}"
  })
}

// Each flag, with the numbers of its lines.
pub fn flags(book: Logbook) -> List<Text> {
  book.left_out.map(it => "left out {it.line}")
    + book.doubts.map(it => match it.guess {
      :stayed => "stayed {it.line}"
      :not_back_on(line) => "nameless {line} before {it.line}"
      :loaded_once => "loaded_once {it.line}"
      :still_here => "still_here {it.line}"
    })
    + book.season().clashes.map(it => "clash {it.first.line} {it.second.line}")
}

// The one stay that the lines make, with none of them left out.
pub fn only_stay(lines: List<Text>) -> Stay {
  logbook = read_lines(lines)
  expect logbook.left_out == [] and logbook.stays.size == 1
  logbook.stays[0]
}
