// A table of each stay's hours in the period.
import browser
import csv
import fields
import icons { Icon }
import extra/data_table
import ../records/clock
import ../rules/report { Share }
import ../rules/span { Span }
import ../rules/stay { Departure }
import ../rules/units { hour }
import ../state/selection
import ../state/spotlight
import ../state/wharf

// The times stay as minutes, so that the columns sort by value.
data Row {
  stay: Int,
  boat: Text,
  arrived: Int,
  until: Int,  // When she left, or the cut-off if she's still here.
  departure: Departure,
  working: Int,
  waiting: Int,
  boxed_in: Int,
  idle: Int,
  total: Int,
  held_others: Int,
}

Row is fields.Fields

const durations = [
  ("working", "Working"), ("waiting", "Waiting"), ("boxed_in", "Boxed in"), ("idle", "Idle"),
  ("total", "Total"), ("held_others", "Held others"),
]

const columns = [
  data_table.column("boat", "Boat", width: 120),
  data_table.column("arrived", "Arrived", width: 104, searchable: false),
].list()
  + durations.map(
    ((field, label)) => data_table.column(field, label, width: 104, searchable: false)
  )

fn Row.of(share: Share) -> Row {
  Row {
    stay: share.stay,
    boat: share.boat,
    arrived: share.during.from,
    until: share.during.to,
    departure: share.departure,
    working: share.tally.working,
    waiting: share.tally.waiting,
    boxed_in: share.tally.boxed_in,
    idle: share.tally.idle,
    total: share.tally.total(),
    held_others: share.held_others,
  }
}

fn Row.minutes(self, field: Str) -> Int {
  match field {
    "working" => @working
    "waiting" => @waiting
    "boxed_in" => @boxed_in
    "idle" => @idle
    "total" => @total
    "held_others" => @held_others
    else => panic("that column isn't a duration")
  }
}

pub view Stays() {
  live rows = report.shares(wharf.current, selection.period).map(share => Row.of(share))
  live table = data_table.table(
    @rows,
    row => "{row.stay}",
    columns,
    default_sort: "-boxed_in",
    is_paged: false,
  )

  <section class="panel stays" aria-label="Stays">
    <header>
      <hgroup>
        <h2>"{@rows.size.with_noun("stay", "stays")} in this period"</h2>
        <p class="muted">"“Held others” is the time that other boats spent boxed in behind her."</p>
      </hgroup>
      <data_table.Search table={@table} label="Find a boat"/>
      <button
        disabled={@table.total == 0}
        on.click={Files.download(File([to_csv(@table.matching_rows())], "stays.csv"))}
      >
        <Icon name={icons.download}/>"Download"
      </button>
    </header>
    <data_table.Table
      table={@table}
      label="Hours of each stay"
      empty="There are no stays to list."
      class="stay-table"
    >
      view cell(row, field) { <Cell row={row} field={field}/> }
    </data_table.Table>
  </section>
}

view Cell(row: Row, field: Str) {
  match field {
    "boat" => <button
      class="link"
      on.click={spotlight.visit(row.stay, Span(row.arrived, row.until))}
    >
      {row.boat}
    </button>
    "arrived" => <span>
      {clock.short(row.arrived)}
      if row.departure == :still_here {
        " " <small class="still-here">{row.departure.label}</small>
      }
    </span>
    else => <span class.muted={row.minutes(field) == 0}>{clock.duration(row.minutes(field))}</span>
  }
}

fn to_csv(rows: [Row]) -> Text {
  var sheet = csv.Writer.for_people(',')
  sheet.write_row(
    ["Boat", "Arrived", "Left", "Departure"] + durations.map(((_, label)) => "{label} (h)")
  )
  for row in rows {
    left: Text = if row.departure == :still_here { "" } else { clock.iso(row.until) }
    hours = durations.map(((field, _)) => (F64(row.minutes(field)) / F64(hour)).to_fixed(2))
    sheet.write_row([row.boat, clock.iso(row.arrived), left, row.departure.label] + hours)
  }

  // Excel needs this mark to read Arabic names as UTF-8.
  "\u{feff}{sheet.take_text()}"
}
