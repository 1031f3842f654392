// The controls under the chart.
import icons { Icon }
import widgets/dialog
import widgets/shortcuts
import ../records/metres
import ../state/cursor
import ../state/keys
import ../state/viewport
import ../state/wharf

pub view Toolbar() {
  <div class="toolbar">
    <div class="group">
      <button
        class="ghost icon small"
        aria-label="Zoom in"
        data-tip="Zoom in, or pinch, or scroll with Ctrl held"
        disabled={not viewport.can_zoom_in}
        on.click={cursor.zoom_around(2.0)}
      >
        <Icon name={icons.zoom_in}/>
      </button>
      <button
        class="ghost icon small"
        aria-label="Zoom out"
        data-tip="Zoom out"
        disabled={not viewport.can_zoom_out}
        on.click={cursor.zoom_around(0.5)}
      >
        <Icon name={icons.zoom_out}/>
      </button>
      <button
        class="ghost small"
        disabled={not viewport.can_zoom_out}
        on.click={viewport.show(wharf.current.dates)}
      >
        "Fit season"
      </button>
    </div>
    <RowPicker/>
    <div class="group quay-range">
      <span>"Quay {metres.range(viewport.quay)}"</span>
      <viewport.QuaySlider/>
    </div>
    <KeyHelp/>
  </div>
}

view RowPicker() {
  <select
    aria-label="Rows on the chart"
    value={viewport.frame.only_row}
    on.change={viewport.show_row(value)}
  >
    <option value="">"All rows"</option>
    for row in 1..=wharf.current.rows { <option value="{row}">"Row {row} only"</option> }
  </select>
}

view KeyHelp() {
  var is_open = false

  <button
    class="ghost icon small wide-only"
    aria-label="Keys"
    data-tip="Keys"
    on.click={@is_open = true}
  >
    <Icon name={icons.keyboard}/>
  </button>
  if @is_open {
    <dialog.Dialog aria-label="Keys for the chart" on.close={@is_open = false}>
      <h2>"Keys for the chart"</h2>
      <p class="muted">"Click the chart, or tab to it, and then:"</p>
      <shortcuts.Sheet commands={keys.commands}/>
      <footer><button on.click={@is_open = false}>"Close"</button></footer>
    </dialog.Dialog>
  }
}
