// The one stay that's being looked at closely.
import ../rules/span { Span }
import ../rules/stay { StayId }
import ../rules/timeline { Timeline }
import ./cursor
import ./viewport
import ./wharf

pub var chosen_id: StayId? = none

pub live chosen: Timeline? = if @chosen_id is some(id) { wharf.current.timeline(id) } else { none }

task start_over {
  restart on wharf.records

  @chosen_id = none
}

pub fn choose(id: StayId?) { @chosen_id = id }

pub fn toggle(id: StayId) {
  choose(if @chosen_id == id { none } else { id })
}

// Takes the chart and the cursor to a part of a stay.
pub fn visit(id: StayId, during: Span) {
  piece = wharf.current.at(during.from).first_where(it => it.mooring.stay == id)
    else panic("the time is part of the stay")

  viewport.close_in_on(piece.mooring, during)
  cursor.pin(during.from)
  choose(id)
  Window.scroll_into_view("wharf")
}
