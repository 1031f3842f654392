// The period that's being measured.
import ../rules/span { Span }
import ./wharf

var settled: Span? = none

// A drag is kept apart until it ends, so one that's interrupted leaves the old selection as it was.
var dragged: Span? = none

pub live selected = in_season(@dragged else @settled)
pub live period: Span = @selected else wharf.current.dates

task start_over {
  restart on wharf.records

  clear()
}

fn in_season(wanted: Span?) -> Span? {
  part = (try wanted).within(wharf.current.dates)
  if part.is_empty() { none } else { part }
}

pub fn select(wanted: Span) { (@settled, @dragged) = (wanted, none) }

pub fn clear() { (@settled, @dragged) = (none, none) }

pub fn drag(over: Span) {
  @dragged = if over.is_empty() { none } else { over }
}

pub fn finish_drag() {
  if @dragged.take() is some(over) { @settled = over }
}

pub fn abandon_drag() { @dragged = none }
