// The lemmas behind the claims on a Season.
part of season

// Each of her moorings in one minute, paired with each of her spells in it.
spec fn crossed(moorings: [Mooring], spells: [Spell], minute: Int) -> [(Mooring, Activity)] {
  moorings.flat_map(mooring => spells_at(mooring, spells, minute))
}

spec fn spells_at(mooring: Mooring, spells: [Spell], minute: Int) -> [(Mooring, Activity)] {
  if not mooring.during.from <= minute < mooring.during.to { return [] }
  spells.filter(it => it.during.from <= minute < it.during.to).map(it => (mooring, it.activity))
}

proof fn pieces_make_the_scene(timelines: [Timeline], wharf: [Mooring], minute: Int) {
  require Int.min_value() <= minute <= Int.max_value()
  require every timeline in timelines { divides_truly(timeline, wharf) }
  require every timeline in timelines { pieces_of(timeline) returns _ }
  claim shown(timelines.flat_map(pieces_of), minute) == scene(timelines, wharf, minute)

  if timelines.last() is some(last) {
    pieces_make_the_scene(timelines[..timelines.size - 1], wharf, minute)
    is_in_one_place(last.stay, minute)
    has_one_spell(last.stay.moorings, last.spells, true_activity(last.stay, wharf, minute), minute)
  }
}

// Whenever she's at a mooring she's in just one spell, so she has just one piece.
proof fn has_one_spell(moorings: [Mooring], spells: [Spell], activity: Activity, minute: Int) {
  require every own in moorings {
    if own.during.from <= minute < own.during.to { spells_over(spells, minute) == 1 }
  }

  require every spell in spells {
    if spell.during.from <= minute < spell.during.to { spell.activity == activity }
  }

  claim crossed(moorings, spells, minute) == doing(moorings, activity, minute)

  if moorings.last() is some(last) {
    has_one_spell(moorings[..moorings.size - 1], spells, activity, minute)
    prove if last.during.from <= minute < last.during.to {
      spells_at(last, spells, minute) == [(last, activity)]
    }
  }
}

proof fn are_still_told_apart(stays: [Stay], recorded: [Stay]) {
  require are_told_apart(recorded) and stays.size == recorded.size
  require every i, before in recorded { is_as_recorded(stays[i], before) }
  claim are_told_apart(stays)

  have_the_same_lines(stays, recorded)
}

proof fn have_the_same_lines(stays: [Stay], recorded: [Stay]) {
  require stays.size == recorded.size
  require every i, before in recorded { is_as_recorded(stays[i], before) }
  claim stays.flat_map(stay => stay.moorings).map(own => own.line)
    == recorded.flat_map(stay => stay.moorings).map(own => own.line)

  if not stays.is_empty() {
    last = stays.size - 1
    have_the_same_lines(stays[..last], recorded[..last])
    prove stays[last].moorings.map(own => own.line) == recorded[last].moorings.map(own => own.line)
  }
}
