// The chart, which has the quay running across it and time running down.
import ../drawing/axis
import ../rules/span { Span }
import ../state/cursor
import ../state/keys
import ../state/pointer
import ../state/selection
import ../state/spotlight
import ../state/viewport
import ../state/wharf
import ../records/clock

const least_roomy_percent = 4.5

// The moorings that are tall enough on the chart for a name or an outline.
live roomy = wharf.current.moorings.filter(it => {
  axis.extent(viewport.dates, it.during.within(viewport.dates).length()) >= least_roomy_percent
})

pub view Chart() {
  live ticks = axis.time_ticks(viewport.dates)

  // The season ends at the cut-off, so that can only be at the foot of the chart.
  live shows_cut_off = wharf.current.cut_off == viewport.dates.to

  <div class="time-axis" aria-hidden="true">
    for tick in @ticks {
      <span style.top="{axis.offset(viewport.dates, tick.at)}%">{tick.label}</span>
    }
  </div>
  <div
    id="chart"
    class="chart"
    role="slider"
    tabindex="0"
    aria-orientation="vertical"
    aria-valuemin={wharf.current.dates.from}
    aria-valuemax={wharf.current.dates.to}
    aria-valuenow={cursor.minute}
    aria-valuetext={clock.long(cursor.minute)}
    aria-label="Chart of quay against time"
    on.keydown={keys.press(event)}
    on.wheel={pointer.wheel(event)}
    on.pointerdown={pointer.press(event)}
    on.pointermove={pointer.move(event)}
    on.pointerup={pointer.lift(event)}
    on.pointercancel={pointer.cancel(event)}
    on.pointerleave={cursor.hover(none)}
  >
    for tick in @ticks {
      <div class="gridline" style.top="{axis.offset(viewport.dates, tick.at)}%"></div>
    }
    <Bands/>
    <Names/>
    if selection.selected is some(period) {
      <Area class="selection" along={viewport.quay} during={period}/>
    }
    if spotlight.chosen is some(chosen) {
      for mooring in chosen.stay.moorings {
        <Area class="chosen" along={mooring.along} during={mooring.during}/>
      }
    }
    if @shows_cut_off {
      <div class="cut-off"><span>"Records up to {clock.short(viewport.dates.to)}"</span></div>
    }
    <div class="pin" style.top="{axis.offset(viewport.dates, cursor.pinned_minute)}%"></div>
    <div
      class="cursor"
      class.low={axis.offset(viewport.dates, cursor.minute) > 97.0}
      style.top="{axis.offset(viewport.dates, cursor.minute)}%"
    >
      <span>{clock.short(cursor.minute)}</span>
    </div>
  </div>
}

view Bands() {
  live layers = viewport.frame.layers(wharf.current.pieces)

  // A narrow band has an outline, to show the length of quay that the boat really covers.
  live outlines = @roomy
    .filter(it => not viewport.frame.is_full_length(it))
    .map(it => viewport.frame.rectangle(it.along, it.during))

  <svg
    viewBox="0 0 {viewport.quay.length()} {viewport.dates.length()}"
    preserveAspectRatio="none"
    aria-hidden="true"
  >
    for layer in @layers key "{layer.row} {layer.activity.name}" {
      <path class="band {layer.activity.name}" class.outer={layer.row > 1} d={layer.path}/>
    }
    <path class="outline" d={@outlines.join("")}/>
    <ClashMarks/>
  </svg>
}

view Names() {
  live named = @roomy.filter(it => it.row == (viewport.frame.only_row else 1))

  for mooring in @named {
    <Area class="name" along={mooring.along} during={mooring.during}>
      <span>{mooring.boat}</span>
    </Area>
  }
}

view ClashMarks() {
  <pattern
    id="hatching"
    patternUnits="userSpaceOnUse"
    width="1.2%"
    height="2.4%"
    viewBox="0 0 8 8"
    preserveAspectRatio="none"
  >
    <path class="hatching" d="M0 8L8 0"/>
  </pattern>
  <path class="clash-mark" d={viewport.frame.clash_marks(wharf.current.clashes)}/>
}

// A box over as much of a rectangle as is in view.
view Area(along: Span, during: Span, children: view(), ...div) {
  live across = along.within(viewport.quay)
  live down = during.within(viewport.dates)

  if not @across.is_empty() and not @down.is_empty() {
    <div
      ...
      class="area"
      style.left="{axis.offset(viewport.quay, @across.from)}%"
      style.width="{axis.extent(viewport.quay, @across.length())}%"
      style.top="{axis.offset(viewport.dates, @down.from)}%"
      style.height="{axis.extent(viewport.dates, @down.length())}%"
    >
      children()
    </div>
  }
}
