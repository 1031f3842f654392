// What the pointer does on the chart. A click pins the cursor, a drag selects a period, and the
// wheel or two fingers pan and zoom.
import extra/gestures { Motion }
import ../drawing/axis
import ../rules/span { Span }
import ./cursor
import ./selection
import ./spotlight
import ./viewport
import ./wharf

var pointers = gestures.Pointers()

// The minute at which a lone pointer went down. A second finger makes it a pinch, and clears this.
var anchor: Int? = none

pub live is_dragging = @anchor is not none

pub fn press(event: PointerEvent) {
  if event.button != 0 { return }
  cursor.pause()
  @pointers.press(event)
  abandon_drag()
  if @pointers.count() == 1 { @anchor = minute_under(event) }
}

pub fn move(event: PointerEvent) {
  if @pointers.move(event) is some(motion) {
    if motion.pointer_count > 1 { return follow(motion, event.height) }
    if @anchor is some(start) { selection.drag(Span.between(start, minute_under(event))) }
  }

  cursor.hover(minute_under(event))
}

pub fn lift(event: PointerEvent) {
  if @pointers.lift(event) { click(event) }
  selection.finish_drag()
  @anchor = none
}

pub fn cancel(event: PointerEvent) {
  @pointers.cancel(event)
  abandon_drag()
}

pub fn abandon_drag() {
  @anchor = none
  selection.abandon_drag()
}

pub fn wheel(event: PointerEvent) {
  cursor.pause()
  before = viewport.dates
  follow(gestures.wheel(event), event.height)
  cursor.hover(minute_under(event))

  // At either end of the season, the wheel goes back to scrolling the page.
  if viewport.dates != before or event.ctrl or event.meta { event.prevent_default() }
}

fn click(event: PointerEvent) {
  cursor.pin(minute_under(event))
  point = axis.point_at(viewport.quay, event.x / event.width)
  minute = axis.point_at(viewport.dates, event.y / event.height)
  spotlight.choose(viewport.frame.piece_at(wharf.current.pieces, point, minute)?.mooring.stay)
}

fn follow(motion: Motion, height: F64) {
  viewport.zoom(motion.scale, motion.y / height, after_panning: -motion.dy / height)
}

fn minute_under(event: PointerEvent) -> Int {
  axis.snap(axis.point_at(viewport.dates, event.y / event.height), axis.time_step(viewport.dates))
}
