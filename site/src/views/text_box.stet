// The dialog's text, with a mark on each line that's at fault.
import browser
import extra/code_view
import ../records/logbook { Logbook }
import ../sample/sample
import ../state/draft

const example = """
  {sample.headings}
  Al Noor,2025-11-03 06:00,10,1,32,2025-11-03 08:00,2025-11-05 14:00,2025-11-06 09:00
  Bahar,2025-11-04 11:30,18,2,28,2025-11-06 10:00,2025-11-08 17:00,
  Bahar,2025-11-06 09:00,12,1
  """

pub view TextBox(book: Logbook) {
  <div on.mount={leave_tab_to_browser(element)}>
    <draft.TextField marks={marks(book)} placeholder={example}/>
  </div>
}

fn marks(book: Logbook) -> List<code_view.Mark> {
  lines: List<Int> = if book.refusal is some(refusal) {
    [refusal.line]
  } else {
    book.left_out.map(it => it.line)
  }

  lines.filter_map(line => code_view.Mark {
    line,
    start: 0,
    end: (try draft.lines.get(line - 1)).size,
  })
}

// The code field indents on Tab, and only lets go after Escape, which closes the dialog. So Tab is
// stopped on its way down to the field, and the browser moves the focus as usual.
fn leave_tab_to_browser(frame: HTMLElement) {
  frame.on_keydown(event => if event.key == "Tab" { event.stop_propagation() }, capture: true)
}
