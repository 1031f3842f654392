// What the keys do while the chart has the focus.
import widgets/shortcuts { Command }
import ../rules/span { Span }
import ../rules/units { day, hour }
import ./cursor
import ./pointer
import ./selection
import ./viewport
import ./wharf

pub type Action = step(Int) | play | zoom_in | zoom_out | fit | start_period | end_period | cancel

pub const commands: List<Command<Action>> = [
  Command { id: Action.step(1), label: "A minute later", keys: "shift+down" },
  Command { id: Action.step(-1), label: "A minute earlier", keys: "shift+up" },
  Command { id: Action.step(hour), label: "An hour later", keys: "down" },
  Command { id: Action.step(-hour), label: "An hour earlier", keys: "up" },
  Command { id: Action.step(day), label: "A day later", keys: "pagedown" },
  Command { id: Action.step(-day), label: "A day earlier", keys: "pageup" },
  Command { id: Action.play, label: "Play or pause", keys: "space" },
  Command { id: Action.zoom_in, label: "Zoom in", keys: "plus" },
  Command { id: Action.zoom_out, label: "Zoom out", keys: "-" },
  Command { id: Action.fit, label: "Fit the season", keys: "0" },
  Command { id: Action.start_period, label: "Start the period at the cursor", keys: "[" },
  Command { id: Action.end_period, label: "End the period at the cursor", keys: "]" },
  Command { id: Action.cancel, label: "Cancel a drag, or clear the period", keys: "escape" },
]

// On many keyboards, + shares its key with = and needs Shift.
const aliases: List<Command<Action>> = [
  Command { id: Action.zoom_in, label: "Zoom in", keys: "shift+plus" },
  Command { id: Action.zoom_in, label: "Zoom in", keys: "=" },
]

var listener = shortcuts.Listener()

pub fn press(event: KeyEvent) {
  match @listener.press(event, commands + aliases) else return {
    :step(minutes) => cursor.go_to(cursor.minute + minutes)
    :play => cursor.play_or_pause()
    :zoom_in => cursor.zoom_around(2.0)
    :zoom_out => cursor.zoom_around(0.5)
    :fit => viewport.show(wharf.current.dates)
    :start_period => start_period(cursor.minute)
    :end_period => end_period(cursor.minute)
    :cancel => if pointer.is_dragging { pointer.abandon_drag() } else { selection.clear() }
  }
}

// If the period's other end is now on the wrong side, it goes out to that end of the season.
fn start_period(from: Int) {
  to = if from < selection.period.to { selection.period.to } else { wharf.current.dates.to }
  selection.select(Span(from, to))
}

fn end_period(to: Int) {
  from = if selection.period.from < to { selection.period.from } else { wharf.current.dates.from }
  selection.select(Span(from, to))
}
