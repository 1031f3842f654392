// The lemmas behind the claims about a period's figures.
part of report

proof fn each_stay_is_counted(season: Season, period: Span) {
  claim every timeline in season.timelines {
    every activity: Activity {
      spent(timeline.spells, activity, period.from, period.to)
        == counted(timeline.stay, season.moorings, activity, period.from, period.to)
    }
  } by {
    counts_minute_by_minute(timeline, season.moorings, period, activity)
  }
}

proof fn spells_add_up(timelines: [Timeline], wharf: [Mooring], activity: Activity, period: Span) {
  require every timeline in timelines { divides_truly(timeline, wharf) }
  claim spent(timelines.flat_map(it => it.spells), activity, period.from, period.to)
    == timelines.sum(it => counted(it.stay, wharf, activity, period.from, period.to))

  if timelines.last() is some(last) {
    spells_add_up(timelines[..timelines.size - 1], wharf, activity, period)
    counts_minute_by_minute(last, wharf, period, activity)
  }
}

// A stay that has no share has no minute in the period, so leaving it out loses nothing.
proof fn shares_add_up(found: [Share], season: Season, activity: Activity, period: Span) {
  spec present = season.timelines.filter(it => it.stay.during.overlaps(period))

  require found.size == present.size
  require every i, timeline in present { is_share_of(found[i], timeline.stay, season, period) }

  claim found.sum(share => share.tally.minutes(activity)) == true_total(season, activity, period)

  prove found.map(share => share.tally.minutes(activity))
    == present.map(it => counted(it.stay, season.moorings, activity, period.from, period.to))
  prove every it in season.timelines {
    it.stay.during.overlaps(period)
      or counted(it.stay, season.moorings, activity, period.from, period.to) == 0
  }

  filter_sum(
    season.timelines,
    it => it.stay.during.overlaps(period),
    it => counted(it.stay, season.moorings, activity, period.from, period.to),
  )
}

// The minutes for which these blocks blame one stay.
spec fn charged(blocks: [Block], id: StayId, from: Int, to: Int) -> Int {
  blocks.sum(block => if block.outer.stay == id {
    max(0, min(to, block.during.to) - max(from, block.during.from))
  } else {
    0
  })
}

proof fn each_stay_is_charged(season: Season, period: Span) {
  claim every outer in season.timelines {
    season.timelines.sum(it => charged(it.blocks, outer.stay.id, period.from, period.to))
      == true_held(outer.stay, season, period)
  } by {
    her_id_finds_her_moorings(season.timelines, outer)
    prove every inner in season.timelines {
      charged(inner.blocks, outer.stay.id, period.from, period.to)
        == minutes_behind(outer.stay, inner.stay, period.from, period.to)
    } by {
      charged_is_counted(outer.stay, inner, season.moorings, period.from, period.to)
    }
  }
}

proof fn her_id_finds_her_moorings(timelines: [Timeline], hers: Timeline) {
  require timelines.all_distinct(it => it.stay.id) and any it in timelines { identical(it, hers) }
  claim timelines.flat_map(it => it.stay.moorings).filter(it => it.stay == hers.stay.id)
    == hers.stay.moorings

  earlier = timelines[..timelines.size - 1]
  if timelines[timelines.size - 1].stay.id == hers.stay.id {
    prove every place in earlier.flat_map(it => it.stay.moorings) { place.stay != hers.stay.id }
  } else {
    her_id_finds_her_moorings(earlier, hers)
  }
}

// The proof lengthens the period a minute at a time. She's in one place at most, so each minute
// adds one at most.
proof fn charged_is_counted(outer: Stay, inner: Timeline, wharf: [Mooring], from: Int, to: Int) {
  require Int.min_value() <= from <= to <= Int.max_value()
  require blames_truly(inner, wharf) and wharf.filter(it => it.stay == outer.id) == outer.moorings
  claim charged(inner.blocks, outer.id, from, to) == minutes_behind(outer, inner.stay, from, to)
  decreases to - from

  if from < to {
    minute = to - 1
    charged_is_counted(outer, inner, wharf, from, minute)
    one_more_charge(inner.blocks, outer.id, from, minute)
    is_in_one_place(outer, minute)
    prove blamed(inner.blocks, minute).count(it => it.stay == outer.id)
      == outer.moorings.count(it => is_in_the_way(it, inner.stay, minute))
    prove outer.moorings.count(it => is_in_the_way(it, inner.stay, minute))
      <= outer.moorings.count(own => own.during.from <= minute < own.during.to)
  }
}

proof fn one_more_charge(blocks: [Block], id: StayId, from: Int, minute: Int) {
  require from <= minute
  claim charged(blocks, id, from, minute + 1) - charged(blocks, id, from, minute)
    == blamed(blocks, minute).count(it => it.stay == id)

  if not blocks.is_empty() { one_more_charge(blocks[..blocks.size - 1], id, from, minute) }
}

// The minutes that these pieces give to an activity, in one part of the quay or in all of it.
spec fn placed(pieces: [Piece], activity: Activity, along: Span?, from: Int, to: Int) -> Int {
  pieces.sum(piece => if piece.activity == activity and has_middle_in(piece.mooring, along) {
    max(0, min(to, piece.during.to) - max(from, piece.during.from))
  } else {
    0
  })
}

proof fn pieces_are_counted(season: Season, activity: Activity, along: Span?, from: Int, to: Int) {
  require Int.min_value() <= from <= to <= Int.max_value()
  claim placed(season.pieces, activity, along, from, to)
    == minutes_along(season, activity, along, from, to)
  decreases to - from

  if from < to {
    pieces_are_counted(season, activity, along, from, to - 1)
    one_more_scene(season.pieces, activity, along, from, to - 1)
  }
}

proof fn one_more_scene(pieces: [Piece], activity: Activity, along: Span?, from: Int, minute: Int) {
  require from <= minute
  claim placed(pieces, activity, along, from, minute + 1)
      - placed(pieces, activity, along, from, minute)
    == boats_along(shown(pieces, minute), activity, along)

  if not pieces.is_empty() {
    one_more_scene(pieces[..pieces.size - 1], activity, along, from, minute)
  }
}

// Counting the boats in each minute comes to the same as counting the minutes of each boat.
proof fn scenes_add_up(season: Season, activity: Activity, from: Int, to: Int) {
  require Int.min_value() <= from <= to <= Int.max_value()
  claim minutes_along(season, activity, none, from, to)
    == season.timelines.sum(it => counted(it.stay, season.moorings, activity, from, to))
  decreases to - from

  if from < to {
    scenes_add_up(season, activity, from, to - 1)
    scene_has_each_stay_once(season.timelines, season.moorings, activity, from, to - 1)
  }
}

proof fn scene_has_each_stay_once(
  timelines: [Timeline],
  wharf: [Mooring],
  activity: Activity,
  from: Int,
  minute: Int,
) {
  require from <= minute
  claim boats_along(scene(timelines, wharf, minute), activity, none)
    == timelines.sum(it => counted(it.stay, wharf, activity, from, minute + 1))
      - timelines.sum(it => counted(it.stay, wharf, activity, from, minute))

  if timelines.last() is some(last) {
    scene_has_each_stay_once(timelines[..timelines.size - 1], wharf, activity, from, minute)
    is_in_one_place(last.stay, minute)
  }
}
