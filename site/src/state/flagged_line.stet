// Opens the dialog at a flag's line, wherever her edits have put it.
import browser
import ../records/line_ends { lines_of }
import ./draft
import ./wharf

pub action go_to(line: Int) {
  restart if running

  draft.open()
  await next_draw()
  field = document.element("textarea#records")
  caret = draft.lines.first_items(lines_before(line)).sum(it => it.utf16_size() + 1)
  field.set_selection_range(caret, caret)

  // A browser scrolls to the caret only as the field takes the focus.
  field.blur()
  field.focus()
}

// A flag has a line's number in the saved records, and her edits may have moved that line. If
// they've changed the line itself, its number is all that there is to go by.
fn lines_before(saved_line: Int) -> Int {
  was_at = saved_line - 1
  (saved, now) = (lines_of(wharf.own_records.text), draft.lines)
  matches = List.filled_by(now.size, i => i).filter(i => now[i] == saved.get(was_at))

  // Correcting a copy that a lower line replaces would change nothing.
  replaced = if matches.size > 1 { draft.edited.read().replaced_lines } else { [] }
  matches.min_by(i => (replaced.has(i + 1), (i - was_at).abs())) else was_at
}
