// Reads a file that's chosen or dropped into the draft, or says why it wasn't read.
import browser
import widgets/toasts
import ./draft

// If a file is still being read, this waits for it, so that neither is passed over.
pub action open(chosen: List<File>) {
  queue if running

  if chosen.size > 1 {
    toasts.show(
      "None of those {chosen.size} files was read. Open one file at a time.",
      kind: :error,
    )
    return
  }

  file = chosen.first() else return
  if await Files.read_text(file) is some(contents) {
    draft.fill(contents.strip_prefix("\u{feff}") else contents)
  } else {
    toasts.show(
      "That file isn't text. Save it as CSV UTF-8, or copy its cells and paste them.",
      kind: :error,
    )
  }
}

// The drop zone keeps its own drops. The browser would open or download any other, without a word.
task refuse_stray_drops {
  window.on_dragover(event => if has_files(event) { event.prevent_default() })
  window.on_drop(event => if has_files(event) {
    event.prevent_default()
    toasts.show(
      "That wasn't read. Drop one file on the text box, under “Paste records” or “Edit records”.",
      kind: :error,
    )
  })
}

fn has_files(event: DragEvent) -> Bool { event.data_transfer?.types.has("Files") == true }
