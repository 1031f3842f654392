// The part of the season that the chart shows.
import ../drawing/axis
import ../drawing/bands { Frame }
import ../rules/span { Span }
import ../rules/units { day, hour }
import ./wharf

const shortest_time = 6 * hour
const opening_time = 10 * day

// The page opens on the worst jam of the season.
pub live opening_moment = wharf.current.worst_moment()
  else wharf.current.pieces.first()?.during.from
  else wharf.current.dates.from

pub live dates =
  axis.fit(axis.centred(@opening_moment, opening_time), wharf.current.dates, shortest_time)

pub live quay: Span = wharf.current.quay
pub live frame = Frame { dates: @dates, quay: @quay }
