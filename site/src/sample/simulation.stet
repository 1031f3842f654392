// Makes up a season by playing it out an hour at a time. The same seed always gives the same one.
import random
import ../rules/span { Span }
import ../rules/units { day, hour, metre }

const quay_length = 300 * metre
const most_rows = 4
const days_of_arrivals = 104
const fender_gap = metre

// Nobody sails during the shamal, and everybody wants to load before Ramadan.
const shamal = Span(43 * day, 47 * day)
const rush = Span(80 * day, 97 * day)

pub data Berth { since: Int, row: Int, along: Span }

pub data Dhow {
  berths: List<Berth>,
  loading_minutes: Int,
  patience: Int,
  loading: Span? = none,
  left: Int? = none,
}

fn Dhow.berth(self) -> Berth { @berths.last() else panic("a dhow arrives at a berth") }

type Wharf { rng: random.Rng, now: Int = 0, moored: List<Dhow> = [], sailed: List<Dhow> = [] }

// The times count from the start of the season.
pub fn play(seed: Int) -> List<Dhow> {
  var wharf = Wharf { rng: random.new(seed) }
  while wharf.now < days_of_arrivals * day or not wharf.moored.is_empty() {
    wharf.let_one_sail()
    wharf.close_up()
    if wharf.rng.chance(arrivals_per_hour(wharf.now)) { wharf.admit() }
    wharf.now += 15 * wharf.rng.between(3, 5)
  }

  wharf.sailed.sorted_by(dhow => dhow.berths[0].since)
}

fn arrivals_per_hour(now: Int) -> F64 {
  if now >= days_of_arrivals * day { return 0.0 }
  if now < 2 * day { 0.2 } else if rush.has(now) { 0.15 } else { 0.09 }
}

// A boat whose master has run out of patience is warped out past the boats outside her.
fn Wharf.let_one_sail(edit self) {
  if shamal.has(@now) or @rng.chance(0.5) { return }
  index = @moored.find_where(dhow => {
    ready_at = dhow.loading?.to else return false
    @now >= ready_at + if @is_covered(dhow.berth()) { dhow.patience } else { 0 }
  }) else return

  @sailed.push(Dhow { ..@moored.remove(index), left: @now })
}

fn Wharf.is_covered(self, berth: Berth) -> Bool {
  @moored.any(other => other.berth().row > berth.row and other.berth().along.overlaps(berth.along))
}

// Boats that are waiting take any room at the quay, in the order that they came. A boat with
// nothing left inside her is hauled in a row.
fn Wharf.close_up(edit self) {
  for i in 0..@moored.size {
    berth = @moored[i].berth()
    if berth.row == 1 { continue }
    if @is_free(berth.row - 1, berth.along) {
      @moored[i].berths.push(Berth { since: @now, row: berth.row - 1, along: berth.along })
    } else if @moored[i].loading is none and @find_room(1, berth.along.length()) is some(room) {
      @moored[i].berths.push(room)
    }

    if @moored[i].berth().row == 1 { @start_loading(i) }
  }
}

fn Wharf.admit(edit self) {
  length = @rng.between(24, 40) * metre
  for row in 1..=most_rows {
    // Masters like to lie beside a boat from their own port, even if that's further out.
    if 1 < row < most_rows and @rng.chance(0.4) and @find_room(row + 1, length) is not none {
      continue
    }

    berth = @find_room(row, length) else continue
    @moored.push(Dhow {
      berths: [berth],
      loading_minutes: @rng.between(30, 84) * hour,
      patience: @rng.between(8, 60) * hour,
    })

    // Some cargo is light enough to be carried over another boat's deck.
    if row == 1 or (row == 2 and @rng.chance(0.3)) { @start_loading(@moored.size - 1) }
    return
  }
}

fn Wharf.start_loading(edit self, index: Int) {
  from = @now + @rng.between(1, 8) * 30
  edit dhow = @moored[index]
  if dhow.loading is none { dhow.loading = Span(from, from + dhow.loading_minutes) }
}

// At the quay itself, boats are packed together so that no room is wasted. Further out, each ties
// up roughly level with a boat in the row inside.
fn Wharf.find_room(edit self, row: Int, length: Int) -> Berth? {
  neighbours = @moored.map(dhow => dhow.berth()).filter(berth => berth.row == max(1, row - 1))
  starts = if row == 1 {
    (neighbours.map(berth => berth.along.to + fender_gap) + [fender_gap]).sorted()
  } else {
    neighbours.map(berth => berth.along.from + @rng.between(-8, 8) * metre)
  }

  places = starts.map(from => Span(from, from + length)).filter(along => @is_free(row, along))
  along = try if row == 1 { places.first() } else { @rng.choice(places) }
  Berth { since: @now, row, along }
}

fn Wharf.is_free(self, row: Int, along: Span) -> Bool {
  if along.from < 0 or along.to > quay_length { return false }
  with_fenders = Span(along.from - fender_gap, along.to + fender_gap)
  not @moored.any(dhow => dhow.berth().row == row and dhow.berth().along.overlaps(with_fenders))
}
