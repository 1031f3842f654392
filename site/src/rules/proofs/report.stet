// The lemmas behind the claims about a period's figures.
part of report

proof fn each_stay_is_counted(season: Season, period: Span) {
  claim every timeline in season.timelines {
    every activity: Activity {
      spent(timeline.spells, activity, period.from, period.to)
        == counted(timeline.stay, season.moorings, activity, period.from, period.to)
    }
  } by {
    counts_minute_by_minute(timeline, season.moorings, period, activity)
  }
}

proof fn spells_add_up(timelines: [Timeline], wharf: [Mooring], activity: Activity, period: Span) {
  require every timeline in timelines { divides_truly(timeline, wharf) }
  claim spent(timelines.flat_map(it => it.spells), activity, period.from, period.to)
    == timelines.sum(it => counted(it.stay, wharf, activity, period.from, period.to))

  if timelines.last() is some(last) {
    spells_add_up(timelines[..timelines.size - 1], wharf, activity, period)
    counts_minute_by_minute(last, wharf, period, activity)
  }
}

// A stay that has no share has no minute in the period, so leaving it out loses nothing.
proof fn shares_add_up(found: [Share], season: Season, activity: Activity, period: Span) {
  spec present = season.timelines.filter(it => it.stay.during.overlaps(period))

  require found.size == present.size
  require every i, timeline in present { is_share_of(found[i], timeline.stay, season, period) }

  claim found.sum(share => share.tally.minutes(activity)) == true_total(season, activity, period)

  prove found.map(share => share.tally.minutes(activity))
    == present.map(it => counted(it.stay, season.moorings, activity, period.from, period.to))
  prove every it in season.timelines {
    it.stay.during.overlaps(period)
      or counted(it.stay, season.moorings, activity, period.from, period.to) == 0
  }

  filter_sum(
    season.timelines,
    it => it.stay.during.overlaps(period),
    it => counted(it.stay, season.moorings, activity, period.from, period.to),
  )
}
