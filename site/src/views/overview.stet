// The whole season in a strip beside the chart, where it also serves as a scroll bar.
import ../drawing/axis
import ../drawing/profile
import ../records/clock
import ../rules/span { Span }
import ../rules/units { hour }
import ../state/cursor
import ../state/selection
import ../state/viewport
import ../state/wharf

const bar_count = 96

pub view Overview() {
  var is_held = false
  live bars = profile.slices(wharf.current, bar_count)
  live flagged = profile.flagged_times(wharf.current)
  live busiest = @bars.map(bar => bar.total()).max() else 0

  <div
    class="overview"
    role="img"
    aria-label="The whole season"
    data-tip="The whole season. Drag to move through it."
    on.pointerdown={
      @is_held = event.button == 0
      if @is_held { go_to(event) }
    }
    on.pointermove={if @is_held { go_to(event) }}
    on.pointerup={@is_held = false}
    on.pointercancel={@is_held = false}
  >
    <svg viewBox="0 0 {max(@busiest, 1)} {bar_count}" preserveAspectRatio="none" aria-hidden="true">
      for activity in profile.stacking_order {
        <path class="bars {activity.name}" d={profile.path(@bars, activity)}/>
      }
    </svg>
    <small class="first">{clock.short_date(wharf.current.dates.from)}</small>
    <small class="last">{clock.short_date(wharf.current.dates.to - 1)}</small>
    for during in @flagged key during.from { <Marker class="flag" during={during}/> }
    if selection.selected is some(period) { <Marker class="measured" during={period}/> }
    <Marker class="window" during={viewport.dates}/>
  </div>
}

fn go_to(event: PointerEvent) {
  minute = axis.snap(axis.point_at(wharf.current.dates, event.y / event.height), hour)
  viewport.centre_on(minute)
  cursor.pin(minute)
}

view Marker(during: Span, ...div) {
  <div
    ...
    style.top="{axis.offset(wharf.current.dates, during.from)}%"
    style.height="{axis.extent(wharf.current.dates, during.length())}%"
  ></div>
}
