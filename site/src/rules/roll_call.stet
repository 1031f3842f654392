// Lists the boats that are still at the wharf, as they are in the last minute before the cut-off.
import ./season { Season }
import ./span { Span }
import ./stay { Mooring }
import ./timeline { Activity, Spell, Timeline, divides_truly, has_whole_spells, is_doing }

// `spell` is as long as she has been doing that unbroken. `blockers` are in her way at its end.
pub data Standing { mooring: Mooring, spell: Spell, blockers: List<Text> }

table urgency(activity: Activity) -> Int {
  :boxed_in => 0
  :waiting  => 1
  :working  => 2
  :idle     => 3
}

pub fn roll_call(season: Season) -> List<Standing> {
  claim if season.cut_off is none { result.is_empty() }

  // Each stay that's still going on is listed once, and no other is.
  claim if season.cut_off is not none {
    is_permutation(
      result.map(it => it.mooring.stay),
      season.timelines.filter(it => it.stay.departure == :still_here).map(it => it.stay.id),
    )
  }

  claim every standing in result {
    season.cut_off is some(end)
      and any it in season.timelines { describes(standing, it, season.moorings, end) }
  }

  claim every i in 1..result.size { may_come_before(result[i - 1], result[i]) }

  if season.cut_off is none { return [] }
  here = season.timelines.filter(it => it.stay.departure == :still_here)
  var standings = here.map(it => standing_of(it))
  prove standings.map(it => it.mooring.stay) == here.map(it => it.stay.id)
  standings.sort_by(it => (urgency(it.spell.activity), it.spell.during.from, it.mooring.stay))
  standings
}

fn standing_of(timeline: Timeline) -> Standing {
  claim result.mooring.stay == timeline.stay.id
  claim every wharf: List<Mooring> {
    if divides_truly(timeline, wharf) and has_whole_spells(timeline, wharf) {
      describes(result, timeline, wharf, timeline.stay.during.to)
    }
  }

  last_minute = Span(timeline.stay.during.to - 1, timeline.stay.during.to)
  Standing {
    mooring: timeline.stay.moorings.last() else panic("a stay has a mooring"),
    spell: timeline.spells.last_where(it => it.during.has(last_minute.from))
      else panic("each minute of a stay is in a spell"),
    blockers: timeline.blockers(last_minute),
  }
}

spec fn describes(standing: Standing, hers: Timeline, wharf: [Mooring], cut_off: Int) -> Bool {
  (place, activity, since) = (standing.mooring, standing.spell.activity, standing.spell.during.from)
  hers.stay.moorings.has(place)
    and place.during.from < cut_off == place.during.to
    and since < cut_off == standing.spell.during.to
    and (every minute in since..cut_off { is_doing(hers.stay, wharf, activity, minute) })
    and not is_doing(hers.stay, wharf, activity, since - 1)
    and standing.blockers == hers.blockers(Span(cut_off - 1, cut_off))
}

spec fn may_come_before(a: Standing, b: Standing) -> Bool {
  if a.spell.activity != b.spell.activity {
    return a.spell.activity == :boxed_in
      or b.spell.activity == :idle
      or (a.spell.activity == :waiting and b.spell.activity == :working)
  }

  (first, second) =
    (a.spell.during.to - a.spell.during.from, b.spell.during.to - b.spell.during.from)
  first > second or (first == second and a.mooring.stay <= b.mooring.stay)
}
