// The minute that the view from above shows.
import ../drawing/axis
import ./viewport
import ./wharf

// Playback takes this long to cross the chart, however far in that's zoomed.
const seconds_to_cross = 20.0

pub var is_playing = false

var pinned: Int? = none

// While the pointer is over the chart the cursor follows it, and afterward it goes back to its pin.
var hovered: Int? = none

pub live pinned_minute = in_season(@pinned else viewport.opening_moment)
pub live minute = in_season(@hovered else @pinned_minute)

task start_over {
  restart on wharf.records

  (@pinned, @hovered) = (none, none)
  pause()
}

task play {
  run while @is_playing

  var last_frame = await Window.next_frame(), exact_minute = F64(@pinned_minute)
  while not is_at_end() {
    now = await Window.next_frame()

    // A hidden tab gets no frames, and shouldn't leap ahead when it's shown again.
    seconds = min(now - last_frame, 250.0) / 1000.0
    last_frame = now
    exact_minute += F64(viewport.dates.length()) * seconds / seconds_to_cross
    @pinned = exact_minute.floor().to_int()
    if @pinned_minute > viewport.dates.middle() { viewport.centre_on(@pinned_minute) }
  }

  pause()
}

pub fn play_or_pause() {
  if @is_playing { return pause() }
  go_to(if is_at_end() { wharf.current.dates.from } else { @minute })
  @is_playing = true
}

pub fn pause() { @is_playing = false }

fn is_at_end() -> Bool { @pinned_minute == wharf.current.dates.to - 1 }

fn in_season(at: Int) -> Int {
  at.clamp(wharf.current.dates.from, wharf.current.dates.to - 1)
}

pub fn pin(at: Int) {
  @pinned = at
  @hovered = none
  pause()
}

// Pins the cursor, and brings it into view if it isn't.
pub fn go_to(at: Int) {
  pin(at)
  if not viewport.dates.has(@minute) { viewport.centre_on(@minute) }
}

pub fn hover(at: Int?) {
  if not @is_playing { @hovered = at }
}

// Zooms about the cursor if it's in view, and otherwise about the middle of the chart.
pub fn zoom_around(scale: F64) {
  anchor = if viewport.dates.has(@minute) {
    axis.offset(viewport.dates, @minute) / 100.0
  } else {
    0.5
  }

  viewport.zoom(scale, anchor)
}
