// The one stay that's being looked at closely.
import ../rules/stay { StayId }
import ../rules/timeline { Timeline }
import ./wharf

pub var chosen_id: StayId? = none

pub live chosen: Timeline? = if @chosen_id is some(id) { wharf.current.timeline(id) } else { none }

task start_over {
  restart on wharf.records

  @chosen_id = none
}

pub fn choose(id: StayId?) { @chosen_id = id }

pub fn toggle(id: StayId) {
  choose(if @chosen_id == id { none } else { id })
}
