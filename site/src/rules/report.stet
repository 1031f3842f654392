// Measures a period: the totals, each boat's share, and the worst stretches of time and of quay.
import ./blocking { Block, blamed, is_in_the_way }
import ./season { Piece, Season, scene, shown, stretch_length }
import ./span { Span }
import ./stay { Departure, Mooring, Stay, StayId, is_in_one_place }
import ./tally { Tally, counted, counts_minute_by_minute, spent }
import ./timeline {
  Activity, Timeline, blames_truly, divides_truly, is_doing, spells_over, true_activity,
}

part proofs/report

pub data Share {
  stay: StayId,
  boat: Text,
  during: Span,
  departure: Departure,
  tally: Tally,
  // The minutes that other boats spent boxed in behind her. Where two boats were in the way, both
  // are charged in full.
  held_others: Int,
}

// An unbroken spell of one boat's, cut to the period. It's ongoing if it runs to the cut-off, and
// she's still here.
pub data Delay { stay: StayId, boat: Text, during: Span, is_ongoing: Bool }

pub data Stretch { along: Span, minutes: Int }

// The minutes that all the boats spent on an activity, counted one by one.
spec fn true_total(season: Season, activity: Activity, period: Span) -> Int {
  season.timelines.sum(it => counted(it.stay, season.moorings, activity, period.from, period.to))
}

// One minute for each minute and each stay that she was in the way of.
spec fn true_held(stay: Stay, season: Season, period: Span) -> Int {
  season.timelines.sum(it => minutes_behind(stay, it.stay, period.from, period.to))
}

spec fn minutes_behind(outer: Stay, inner: Stay, from: Int, to: Int) -> Int {
  range_list(from, to)
    .count(minute => any place in outer.moorings { is_in_the_way(place, inner, minute) })
}

spec fn is_share_of(share: Share, stay: Stay, season: Season, period: Span) -> Bool {
  share.stay == stay.id
    and share.boat == stay.boat
    and share.during == stay.during
    and share.departure == stay.departure
    and every activity: Activity {
      share.tally.minutes(activity)
        == counted(stay, season.moorings, activity, period.from, period.to)
    }
}

// One share for each stay that has any time in the period.
pub fn shares(season: Season, period: Span) -> List<Share> {
  spec present = season.timelines.filter(it => it.stay.during.overlaps(period))
  claim result.size == present.size
  claim every i, timeline in present { is_share_of(result[i], timeline.stay, season, period) }
  claim every activity: Activity {
    result.sum(share => share.tally.minutes(activity)) == true_total(season, activity, period)
  } by {
    shares_add_up(result, season, activity, period)
  }

  claim every i, timeline in present {
    result[i].held_others == true_held(timeline.stay, season, period)
  } by {
    each_stay_is_charged(season, period)
  }

  proof each_stay_is_counted(season, period)
  held = minutes_held(season.timelines, period)
  season.timelines.filter_map(timeline => {
    stay = timeline.stay
    if not stay.during.overlaps(period) { return none }
    Share {
      stay: stay.id,
      boat: stay.boat,
      during: stay.during,
      departure: stay.departure,
      tally: Tally.of(timeline.spells, period),
      held_others: held.get(stay.id) else 0,
    }
  })
}

fn minutes_held(timelines: [Timeline], period: Span) -> Map<StayId, Int> {
  claim every id: StayId {
    (result.get(id) else 0) == timelines.sum(it => charged(it.blocks, id, period.from, period.to))
  }

  var held = Map<StayId, Int>()
  for timeline in timelines {
    spec before = held
    for j, block in timeline.blocks {
      invariant every id: StayId {
        (held.get(id) else 0)
          == (before.get(id) else 0) + charged(timeline.blocks[..j], id, period.from, period.to)
      }

      held.get_or_insert(block.outer.stay, 0) += block.during.within(period).length()
    }
  }

  held
}

pub fn total(season: Season, period: Span) -> Tally {
  claim every activity: Activity {
    result.minutes(activity) == true_total(season, activity, period)
  } by {
    spells_add_up(season.timelines, season.moorings, activity, period)
  }

  Tally.of(season.timelines.flat_map(timeline => timeline.spells), period)
}

// The spells of one activity, longest first.
pub fn delays(season: Season, activity: Activity, period: Span) -> List<Delay> {
  claim every delay in result {
    any it in season.timelines {
      is_delay_of(delay, it.stay, season.moorings, activity, period)
    }
  }

  claim result.sum(it => it.during.to - it.during.from) == true_total(season, activity, period)
  claim every i in 1..result.size {
    result[i - 1].during.to - result[i - 1].during.from
      >= result[i].during.to - result[i].during.from
  }

  proof each_stay_is_counted(season, period)
  var found = List<Delay>()
  for timeline in season.timelines {
    spec before = found.sum(it => it.during.to - it.during.from)
    for j, spell in timeline.spells {
      invariant found.sum(it => it.during.to - it.during.from)
        == before + spent(timeline.spells[..j], activity, period.from, period.to)

      if spell.activity != activity or not spell.during.overlaps(period) { continue }
      during = spell.during.within(period)
      delay = Delay {
        stay: timeline.stay.id,
        boat: timeline.stay.boat,
        during,
        is_ongoing: timeline.stay.departure == :still_here and during.to == timeline.stay.during.to,
      }

      // Its first and last minutes are in a spell, so they're in her stay.
      prove is_delay_of(delay, timeline.stay, season.moorings, activity, period) by {
        prove spells_over(timeline.spells, delay.during.from) > 0
        prove spells_over(timeline.spells, delay.during.to - 1) > 0
      }

      found.push(delay)
    }
  }

  found.sorted_by(delay => (-delay.during.length(), delay.during.from))
}

// She spent all of it on the activity, and it runs for as long as she did within the period.
spec fn is_delay_of(
  delay: Delay,
  stay: Stay,
  wharf: [Mooring],
  activity: Activity,
  period: Span,
) -> Bool {
  (from, to) = (delay.during.from, delay.during.to)
  delay.stay == stay.id
    and delay.boat == stay.boat
    and delay.is_ongoing == (stay.departure == :still_here and to == stay.during.to)
    and period.from <= from < to <= period.to
    and (from == period.from or not is_doing(stay, wharf, activity, from - 1))
    and (to == period.to or not is_doing(stay, wharf, activity, to))
    and every minute in from..to { is_doing(stay, wharf, activity, minute) }
}

// The time spent on one activity in each stretch of the quay, in order along it. A boat counts
// where her middle lies, so the stretches add up to the total.
pub fn stretches(season: Season, activity: Activity, period: Span) -> List<Stretch> {
  claim divide_the_quay(result, season.quay)
  claim every stretch in result {
    stretch.minutes == minutes_along(season, activity, stretch.along, period.from, period.to)
  } by {
    // Adding up whole pieces comes to the same as counting the boats in each minute.
    pieces_are_counted(season, activity, stretch.along, period.from, period.to)
  }

  claim result.sum(stretch => stretch.minutes) == true_total(season, activity, period) by {
    pieces_are_counted(season, activity, none, period.from, period.to)
    scenes_add_up(season, activity, period.from, period.to)
  }

  var found = List.filled_by(season.quay.length() / stretch_length, i => {
    from = season.quay.from + i * stretch_length
    Stretch { along: Span(from, from + stretch_length), minutes: 0 }
  })

  for at, piece in season.pieces {
    // The stretches stay where they are, and hold the minutes of the pieces so far.
    invariant divide_the_quay(found, season.quay)
    invariant every stretch in found {
      stretch.minutes
        == placed(season.pieces[..at], activity, stretch.along, period.from, period.to)
    }

    invariant found.sum(stretch => stretch.minutes)
      == placed(season.pieces[..at], activity, none, period.from, period.to)

    if piece.activity != activity { continue }
    index = (piece.mooring.along.middle() - season.quay.from) / stretch_length

    // Her middle lies in that stretch, and in no other.
    prove every i, stretch in found { has_middle_in(piece.mooring, stretch.along) == (i == index) }
    found[index].minutes += piece.during.within(period).length()
  }

  found
}

spec fn divide_the_quay(found: [Stretch], quay: Span) -> Bool {
  found.size * stretch_length == quay.to - quay.from and every i, stretch in found {
    stretch.along.from == quay.from + i * stretch_length
      and stretch.along.to == stretch.along.from + stretch_length
  }
}

// One for each minute and each boat that spent it on the activity, with her middle in `along`. If
// that's none, she may be anywhere.
spec fn minutes_along(season: Season, activity: Activity, along: Span?, from: Int, to: Int) -> Int {
  range_list(from, to)
    .sum(minute => boats_along(scene(season.timelines, season.moorings, minute), activity, along))
}

spec fn boats_along(boats: [(Mooring, Activity)], activity: Activity, along: Span?) -> Int {
  boats.count(it => it.1 == activity and has_middle_in(it.0, along))
}

spec fn has_middle_in(mooring: Mooring, along: Span?) -> Bool {
  if along is some(part) {
    2 * part.from <= mooring.along.from + mooring.along.to < 2 * part.to
  }
}
