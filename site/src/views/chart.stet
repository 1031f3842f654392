// The chart, which has the quay running across it and time running down.
import ../drawing/axis
import ../rules/span { Span }
import ../state/viewport
import ../state/wharf

// A boat is named on the chart if she takes up this much of its height, in percent.
const least_named_height = 4.5

pub view Chart() {
  live ticks = axis.time_ticks(viewport.dates)

  <div class="time-axis" aria-hidden="true">
    for tick in @ticks {
      <span style.top="{axis.offset(viewport.dates, tick.at)}%">{tick.label}</span>
    }
  </div>
  <div id="chart" class="chart" role="img" aria-label="Chart of quay against time">
    for tick in @ticks {
      <div class="gridline" style.top="{axis.offset(viewport.dates, tick.at)}%"></div>
    }
    <Bands/>
    <Names/>
    <ClashMarks/>
  </div>
}

view Bands() {
  live layers = viewport.frame.layers(wharf.current.pieces)

  <svg
    viewBox="0 0 {viewport.quay.length()} {viewport.dates.length()}"
    preserveAspectRatio="none"
    aria-hidden="true"
  >
    for layer in @layers key "{layer.row} {layer.activity.name}" {
      <path class="band {layer.activity.name}" class.outer={layer.row > 1} d={layer.path}/>
    }
  </svg>
}

view Names() {
  live named = wharf.current.timelines.flat_map(timeline => timeline.stay.moorings.filter(it => {
    height = axis.extent(viewport.dates, it.during.within(viewport.dates).length())
    height >= least_named_height and it.row == (viewport.frame.only_row else 1)
  }))

  for mooring in @named {
    <Area class="name" along={mooring.along} during={mooring.during}>
      <span>{mooring.boat}</span>
    </Area>
  }
}

view ClashMarks() {
  for i, clash in wharf.current.clashes key i {
    <Area class="clash-mark" along={clash.first.along} during={clash.during()}/>
    <Area class="clash-mark" along={clash.second.along} during={clash.during()}/>
  }
}

// A box over as much of a rectangle as is in view.
view Area(along: Span, during: Span, children: view(), ...div) {
  live across = along.within(viewport.quay)
  live down = during.within(viewport.dates)

  if not @across.is_empty() and not @down.is_empty() {
    <div
      ...
      class="area"
      style.left="{axis.offset(viewport.quay, @across.from)}%"
      style.width="{axis.extent(viewport.quay, @across.length())}%"
      style.top="{axis.offset(viewport.dates, @down.from)}%"
      style.height="{axis.extent(viewport.dates, @down.length())}%"
    >
      children()
    </div>
  }
}
