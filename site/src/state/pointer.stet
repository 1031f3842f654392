// What the pointer does on the chart.
import extra/gestures { Motion }
import ../drawing/axis
import ./cursor
import ./viewport

var pointers = gestures.Pointers()

pub fn press(event: PointerEvent) {
  if event.button == 0 { @pointers.press(event) }
}

pub fn move(event: PointerEvent) {
  if @pointers.move(event) is some(motion) and motion.pointer_count > 1 {
    follow(motion, event.height)
  } else {
    cursor.hover(minute_under(event))
  }
}

pub fn lift(event: PointerEvent) {
  if @pointers.lift(event) { cursor.pin(minute_under(event)) }
}

pub fn cancel(event: PointerEvent) { @pointers.cancel(event) }

pub fn wheel(event: PointerEvent) {
  before = viewport.dates
  follow(gestures.wheel(event), event.height)
  cursor.hover(minute_under(event))

  // At either end of the season, the wheel goes back to scrolling the page.
  if viewport.dates != before or event.ctrl or event.meta { event.prevent_default() }
}

fn follow(motion: Motion, height: F64) {
  viewport.zoom(motion.scale, motion.y / height, after_panning: -motion.dy / height)
}

fn minute_under(event: PointerEvent) -> Int {
  axis.snap(axis.point_at(viewport.dates, event.y / event.height), axis.time_step(viewport.dates))
}
