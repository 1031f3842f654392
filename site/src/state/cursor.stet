// The minute that the view from above shows.
import ../drawing/axis
import ./viewport
import ./wharf

var pinned: Int? = none

// While the pointer is over the chart the cursor follows it, and afterward it goes back to its pin.
var hovered: Int? = none

pub live pinned_minute = in_season(@pinned else viewport.opening_moment)
pub live minute = in_season(@hovered else @pinned_minute)

task start_over {
  restart on wharf.records

  @pinned = none
}

fn in_season(at: Int) -> Int {
  at.clamp(wharf.current.dates.from, wharf.current.dates.to - 1)
}

pub fn pin(at: Int) {
  @pinned = at
  @hovered = none
}

// Pins the cursor, and brings it into view if it isn't.
pub fn go_to(at: Int) {
  pin(at)
  if not viewport.dates.has(@minute) { viewport.centre_on(@minute) }
}

pub fn hover(at: Int?) { @hovered = at }

// Zooms about the cursor if it's in view, and otherwise about the middle of the chart.
pub fn zoom_around(scale: F64) {
  anchor = if viewport.dates.has(@minute) {
    axis.offset(viewport.dates, @minute) / 100.0
  } else {
    0.5
  }

  viewport.zoom(scale, anchor)
}
