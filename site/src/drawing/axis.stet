// Zooming, panning and marking an axis. What an axis shows is a span of minutes or of centimetres.
import ../records/clock
import ../records/metres
import ../rules/span { Span }
import ../rules/units { day, hour, metre }

const most_ticks = 12

// Day 0 was a Thursday, and weekly ticks should fall on Mondays.
const first_monday = 4 * day

pub data Tick { key at: Int, label: Text }

// The view that's nearest to the one that's wanted, without leaving the bounds.
pub fn fit(wanted: Span, bounds: Span, shortest: Int) -> Span {
  claim bounds.from <= result.from and result.to <= bounds.to
  claim result.length() >= min(shortest, bounds.length())
  claim if bounds.from <= wanted.from and wanted.to <= bounds.to and wanted.length() >= shortest {
    result == wanted
  }

  length = min(max(wanted.length(), shortest), bounds.length())
  from = wanted.from.clamp(bounds.from, bounds.to - length)
  Span(from, from + length)
}

// Zooms about the point that's `anchor` of the way along, which stays where it is.
pub fn zoom(shown: Span, scale: F64, anchor: F64, shortest: Int, longest: Int) -> Span {
  length = (F64(shown.length()) / scale).round().to_int_clamped(min(shortest, longest), longest)
  from = shown.from + part_of(shown.length() - length, anchor)
  Span(from, from + length)
}

pub fn pan(shown: Span, fraction: F64) -> Span {
  centred(shown.middle() + part_of(shown.length(), fraction), shown.length())
}

pub fn centred(middle: Int, length: Int) -> Span {
  from = middle - length / 2
  Span(from, from + length)
}

pub fn point_at(shown: Span, fraction: F64) -> Int {
  shown.from + part_of(shown.length(), fraction.clamp(0.0, 1.0))
}

// How far along the axis a point is, as a percentage.
pub fn offset(shown: Span, point: Int) -> F64 { extent(shown, point - shown.from) }

// How much of the axis a length takes up, as a percentage.
pub fn extent(shown: Span, length: Int) -> F64 { 100.0 * F64(length) / F64(shown.length()) }

// The round number of minutes that the pointer snaps to, which is a few pixels' worth.
pub fn time_step(shown: Span) -> Int {
  [day, 6 * hour, hour, 15].first_where(step => step * 100 <= shown.length()) else 5
}

pub fn snap(point: Int, step: Int) -> Int { (point + step / 2).floor_div(step) * step }

pub fn time_ticks(shown: Span) -> List<Tick> {
  step = tick_step(shown, [hour, 3 * hour, 6 * hour, 12 * hour, day, 2 * day, 7 * day], most_ticks)
  multiples(shown, step, first_monday).map(at => Tick { at, label: time_label(at, step) })
}

fn time_label(at: Int, step: Int) -> Text {
  if step > 28 * day { return "{clock.month(at)} {clock.date_of(at).year}" }
  if at.floor_mod(day) == 0 { clock.short_date(at) } else { clock.time_of_day(at) }
}

pub fn quay_ticks(shown: Span) -> List<Tick> {
  step =
    tick_step(shown, [10 * metre, 25 * metre, 50 * metre, 100 * metre, 250 * metre], most_ticks / 2)
  multiples(shown, step, 0).map(at => Tick { at, label: "{metres.number(at)} m" })
}

fn tick_step(shown: Span, round_steps: [Int], most: Int) -> Int {
  var step = round_steps.first_where(it => it * most >= shown.length())
    else round_steps[round_steps.size - 1]
  while step * most < shown.length() { step *= 2 }

  step
}

fn multiples(shown: Span, step: Int, origin: Int) -> List<Int> {
  first = (shown.from - origin).ceil_div(step)
  List.filled_by((shown.to - origin).ceil_div(step) - first, i => origin + (first + i) * step)
}

fn part_of(length: Int, fraction: F64) -> Int {
  (F64(length) * fraction).round().to_int() else panic("a fraction of an axis is finite")
}
