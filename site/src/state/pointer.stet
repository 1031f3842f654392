// What the pointer does on the chart.
import ../drawing/axis
import ./cursor
import ./viewport

pub fn move(event: PointerEvent) { cursor.hover(minute_under(event)) }

pub fn lift(event: PointerEvent) { cursor.pin(minute_under(event)) }

fn minute_under(event: PointerEvent) -> Int {
  axis.snap(axis.point_at(viewport.dates, event.y / event.height), axis.time_step(viewport.dates))
}
