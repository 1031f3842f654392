// The minute that the view from above shows.
import ./viewport
import ./wharf

var pinned: Int? = none

// While the pointer is over the chart the cursor follows it, and afterward it goes back to its pin.
var hovered: Int? = none

pub live pinned_minute = in_season(@pinned else viewport.opening_moment)
pub live minute = in_season(@hovered else @pinned_minute)

fn in_season(at: Int) -> Int {
  at.clamp(wharf.current.dates.from, wharf.current.dates.to - 1)
}

pub fn pin(at: Int) {
  @pinned = at
  @hovered = none
}

pub fn hover(at: Int?) { @hovered = at }
