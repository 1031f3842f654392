// The records as they're being pasted or corrected. The season doesn't change until they're
// submitted.
import browser
import extra/code_view
import widgets/toasts
import ../records/line_ends { lines_of }
import ../records/sheet { Sheet }
import ../sample/sample
import ./wharf

const example = """
  {sample.headings}
  Al Noor,2025-11-03 06:00,10,1,32,2025-11-03 08:00,2025-11-05 14:00,2025-11-06 09:00
  Bahar,2025-11-04 11:30,18,2,28,2025-11-06 10:00,2025-11-08 17:00,
  Bahar,2025-11-06 09:00,12,1
  """

pub var is_open = false
pub var edited = Sheet {}

// What they were before she touched them.
var original = Sheet {}

pub live lines = lines_of(@edited.text)

live has_edits = @edited != @original

// Her edits were made to records that Undo or another tab has since replaced.
pub live is_outdated = @has_edits and @original != wharf.own_records

task follow_saved_records {
  run while not @has_edits
  restart on wharf.own_records

  discard_edits()
}

// This has the browser ask before she leaves. The router could too, but it takes over scrolling.
task guard_edits {
  window.on_beforeunload(event => if @has_edits { event.prevent_default() })
}

pub fn discard_edits() {
  replace_with(wharf.own_records)
  @original = wharf.own_records
}

// If the dialog was closed with edits in it, they're still there.
pub fn open() { @is_open = true }

pub fn close() { @is_open = false }

// The settings stay as they are.
pub fn fill(text: Text) { replace_with(Sheet { ..@edited, text }) }

// Apart from her own typing, this is the only way that the text or a setting is replaced.
action replace_with(records: Sheet) {
  overlap if running

  (hers, begun_from) = (copy @edited, copy @original)
  @edited = records
  loses_text =
    hers.text != begun_from.text and hers.text != records.text and not hers.text.is_blank()
  loses_settings = not hers.has_settings_of(begun_from) and not hers.has_settings_of(records)
  if not loses_text and not loses_settings { return }

  if await toasts.show_with_button("Your edits were replaced.", "Restore them") {
    (@edited, @original) = (hers, begun_from)
    open()
  }
}

pub fn submit() {
  @original = @edited
  close()
  wharf.replace_records(@edited)
}

pub fn forget() {
  replace_with(Sheet {})
  submit()
}

// The fields edit the draft directly, and only this file may do that.
pub view Field(marks: List<code_view.Mark>) {
  <div on.mount={leave_tab_to_browser(element)}>
    <code_view.CodeField
      id="records"
      aria-label="Records"
      placeholder={example}
      autofocus
      marks={marks}
      value={edit @edited.text}
    />
  </div>
}

// The code field indents on Tab, and only lets go after Escape, which closes the dialog. So Tab is
// stopped on its way down to the field, and the browser moves the focus as usual.
fn leave_tab_to_browser(frame: HTMLElement) {
  frame.on_keydown(event => if event.key == "Tab" { event.stop_propagation() }, capture: true)
}

// It's plain text, since a browser's date field reads as blank while it's half typed.
pub view CutOffField() {
  <input autocomplete="off" placeholder="yyyy-mm-dd hh:mm" value={edit @edited.up_to}/>
}

pub view StillHereBox() {
  <input type="checkbox" checked={edit @edited.is_blank_still_here}/>
}
