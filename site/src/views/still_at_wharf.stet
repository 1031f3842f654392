// The boats that are still at the wharf, as they are in the last minute before the cut-off.
import fields
import extra/data_table
import ../records/clock
import ../records/metres
import ../rules/roll_call { Standing, roll_call }
import ../rules/span { Span }
import ../rules/timeline { Activity }
import ../state/spotlight
import ../state/wharf

data Row {
  stay: Int,
  boat: Text,
  row: Int,
  position: Text,
  activity: Activity,
  since: Int,
  cut_off: Int,
  blockers: Text,
}

Row is fields.Fields

// The order is the roll call's, so no column sorts.
const columns = [
  data_table.column("boat", "Boat", sortable: false, width: 160),
  data_table.column("row", "Row", sortable: false, width: 80),
  data_table.column("position", "Position", sortable: false, width: 160),
  data_table.column("activity", "Category", sortable: false, width: 190),
  data_table.column("since", "For", sortable: false, width: 150),
  data_table.column("blockers", "Boxed in by", sortable: false),
]

fn Row.of(standing: Standing) -> Row {
  Row {
    stay: standing.mooring.stay,
    boat: standing.mooring.boat,
    row: standing.mooring.row,
    position: metres.range(standing.mooring.along),
    activity: standing.spell.activity,
    since: standing.spell.during.from,
    cut_off: standing.spell.during.to,
    blockers: standing.blockers.join(", "),
  }
}

pub view StillAtWharf(cut_off: Int) {
  live rows = roll_call(wharf.current).map(standing => Row.of(standing))
  live table = data_table.table(@rows, row => "{row.stay}", columns, is_paged: false)

  <section class="panel roll-call" aria-label="Still at the wharf">
    <hgroup>
      <h2>"Still at the wharf"</h2>
      <p class="muted">
        if @rows.is_empty() {
          "No boat is still here at {clock.short(cut_off)}."
        } else {
          "{@rows.size.with_noun("boat", "boats")} in the last minute before {clock.short(cut_off)}, whatever period is chosen."
        }
      </p>
    </hgroup>
    if not @rows.is_empty() {
      <data_table.Table table={@table} label="Boats that are still here" class="roll-table">
        view cell(row, field) {
          spell = Span(row.since, row.cut_off)
          match field {
            "boat" => <button class="link" on.click={spotlight.visit(row.stay, spell)}>
              {row.boat}
            </button>
            "activity" => <span class="swatched {row.activity.name}">{row.activity.label}</span>
            "since" => "{clock.duration(spell.length())}"
            "blockers" => <span class="blockers">{row.blockers}</span>
            else => "{@table.cell_text(row, field)}"
          }
        }
      </data_table.Table>
    }
  </section>
}
