// Measures a period: the totals, each boat's share, and the worst stretches of time and of quay.
import ./season { Season, stretch_length }
import ./span { Span }
import ./stay { StayId }
import ./tally { Tally }
import ./timeline { Activity }

pub data Share {
  stay: StayId,
  boat: Text,
  during: Span,
  is_departure_estimated: Bool,
  tally: Tally,
  // The minutes that other boats spent boxed in behind her. Where two boats were in the way, both
  // are charged in full.
  held_others: Int,
}

// An unbroken spell of one boat's, cut to the period.
pub data Delay { stay: StayId, boat: Text, during: Span }

pub data Stretch { along: Span, minutes: Int }

// One share for each stay that has any time in the period.
pub fn shares(season: Season, period: Span) -> List<Share> {
  var held = Map<StayId, Int>()
  for timeline in season.timelines {
    for block in timeline.blocks {
      held.get_or_insert(block.outer.stay, 0) += block.during.within(period).length()
    }
  }

  season.timelines.filter_map(timeline => {
    stay = timeline.stay
    if not stay.during.overlaps(period) { return none }
    Share {
      stay: stay.id,
      boat: stay.boat,
      during: stay.during,
      is_departure_estimated: stay.is_departure_estimated,
      tally: Tally.of(timeline.spells, period),
      held_others: held.get(stay.id) else 0,
    }
  })
}

pub fn total(season: Season, period: Span) -> Tally {
  Tally.of(season.timelines.flat_map(timeline => timeline.spells), period)
}

// The spells of one activity, longest first.
pub fn delays(season: Season, activity: Activity, period: Span) -> List<Delay> {
  var found = List<Delay>()
  for timeline in season.timelines {
    for spell in timeline.spells {
      if spell.activity != activity or not spell.during.overlaps(period) { continue }
      found.push(Delay {
        stay: timeline.stay.id,
        boat: timeline.stay.boat,
        during: spell.during.within(period),
      })
    }
  }

  found.sorted_by(delay => (-delay.during.length(), delay.during.from))
}

// The time spent on one activity in each stretch of the quay, in order along it. A boat counts
// where her middle lies, so the stretches add up to the total.
pub fn stretches(season: Season, activity: Activity, period: Span) -> List<Stretch> {
  var found = List<Stretch>()
  for from in season.quay.from..season.quay.to by stretch_length {
    found.push(Stretch { along: Span(from, from + stretch_length), minutes: 0 })
  }

  for piece in season.pieces {
    if piece.activity != activity { continue }
    index = (piece.mooring.along.middle() - season.quay.from) / stretch_length
    found[index].minutes += piece.during.within(period).length()
  }

  found
}
