// The part of the season that the chart shows.
import widgets/range_slider { Range }
import ../drawing/axis
import ../drawing/bands { Frame }
import ../rules/span { Span }
import ../rules/stay { Mooring }
import ../rules/units { day, hour, metre }
import ./wharf

const shortest_time = 6 * hour
const opening_time = 10 * day
const shortest_quay = 75 * metre

var wanted_dates: Span? = none
var wanted_metres = whole_quay()
var only_row: Int? = none

// The page opens on the last minute before the cut-off, or else on the worst jam of the season.
pub live opening_moment = wharf.current.cut_off.map(it => it - 1)
  else wharf.current.worst_moment()
  else wharf.current.pieces.first()?.during.from
  else wharf.current.dates.from

pub live dates = axis.fit(
  @wanted_dates else axis.centred(@opening_moment, opening_time),
  wharf.current.dates,
  shortest_time,
)

pub live quay = axis.fit(
  Span(@wanted_metres.low * metre, @wanted_metres.high * metre),
  wharf.current.quay,
  shortest_quay,
)

pub live frame = Frame { dates: @dates, quay: @quay, only_row: @only_row }
pub live can_zoom_in = @dates.length() > shortest_time
pub live can_zoom_out = @dates != wharf.current.dates

task start_over {
  restart on wharf.records

  @wanted_dates = none
  @wanted_metres = whole_quay()
  @only_row = none
}

fn whole_quay() -> Range { in_metres(wharf.current.quay) }

fn in_metres(along: Span) -> Range { Range { low: along.from / metre, high: along.to / metre } }

// Shows a time at one place, with as long again before and after it.
pub fn close_in_on(place: Mooring, during: Span) {
  show(axis.centred(during.middle(), max(3 * during.length(), day)))
  if @only_row != place.row { @only_row = none }
  if place.along.within(@quay) != place.along {
    around = axis.centred(place.along.middle(), @quay.length())
    @wanted_metres = in_metres(axis.fit(around, wharf.current.quay, shortest_quay))
  }
}

pub fn show_row(row: Int?) { @only_row = row }

pub fn show(wanted: Span) { @wanted_dates = wanted }

pub fn centre_on(minute: Int) { show(axis.centred(minute, @dates.length())) }

// A pinch pans as it zooms. The two are one step, or the end of the season could stop the pan even
// though the zoom makes room for it.
pub fn zoom(scale: F64, anchor: F64, after_panning: F64 = 0.0) {
  panned = axis.pan(@dates, after_panning)
  show(axis.zoom(panned, scale, anchor, shortest_time, wharf.current.dates.length()))
}

// The slider edits its var directly, and only this file may do that.
pub view QuaySlider() {
  <range_slider.Slider
    aria-label="Part of the quay to show"
    low_label="Quay from"
    high_label="Quay to"
    min={whole_quay().low}
    max={whole_quay().high}
    step={5}
    value={edit @wanted_metres}
  />
}
