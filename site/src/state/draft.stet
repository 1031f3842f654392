// The records as they're being pasted or corrected. The season doesn't change until they're
// submitted.
import browser
import extra/code_view
import widgets/toasts
import ../records/line_ends { lines_of }
import ../records/sheet { Sheet }
import ./wharf

pub var is_open = false
pub var edited = Sheet {}

// What they were before she touched them.
var original = Sheet {}

pub live lines = lines_of(@edited.text)

live has_edits = @edited != @original

// Her edits were made to records that Undo or another tab has since replaced.
pub live is_outdated = @has_edits and @original != wharf.own_records

task follow_saved_records {
  run while not @has_edits
  restart on wharf.own_records

  discard_edits()
}

// This has the browser ask before she leaves. The router could too, but it takes over scrolling.
task guard_edits {
  window.on_beforeunload(event => if @has_edits { event.prevent_default() })
}

pub fn discard_edits() {
  replace_with(wharf.own_records)
  @original = wharf.own_records
}

// If the dialog was closed with edits in it, they're still there.
pub fn open() { @is_open = true }

pub fn close() { @is_open = false }

// The settings stay as they are.
pub fn fill(text: Text) { replace_with(Sheet { ..@edited, text }) }

// Apart from her own typing, this is the only way that the text or a setting is replaced.
action replace_with(records: Sheet) {
  overlap if running

  (hers, begun_from) = (copy @edited, copy @original)
  @edited = records
  loses_text =
    hers.text != begun_from.text and hers.text != records.text and not hers.text.is_blank()
  loses_settings = not hers.has_settings_of(begun_from) and not hers.has_settings_of(records)
  if not loses_text and not loses_settings { return }

  if await toasts.show_with_button("Your edits were replaced.", "Restore them") {
    (@edited, @original) = (hers, begun_from)
    open()
  }
}

pub fn submit() {
  @original = @edited
  close()
  wharf.replace_records(@edited)
}

pub fn forget() {
  replace_with(Sheet {})
  submit()
}

// The fields edit the draft directly, and only this file may do that.
pub view TextField(marks: List<code_view.Mark>, placeholder: Str) {
  <code_view.CodeField
    id="records"
    aria-label="Records"
    placeholder={placeholder}
    autofocus
    marks={marks}
    value={edit @edited.text}
  />
}

// It's plain text, since a browser's date field reads as blank while it's half typed.
pub view CutOffField() {
  <input autocomplete="off" placeholder="yyyy-mm-dd hh:mm" value={edit @edited.up_to}/>
}

pub view StillHereBox() {
  <input type="checkbox" checked={edit @edited.is_blank_still_here}/>
}
