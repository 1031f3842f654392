// Divides a stay into spells, so that each of its minutes falls in exactly one category.
import ./blocking { Block, blamed, find_blocks, is_boxed_in, is_in_the_way }
import ./span { Span }
import ./stay { Mooring, Stay }

pub table Activity | label: Str {
  working          | "Working"
  waiting          | "Waiting for the quay"
  boxed_in         | "Boxed in"
  idle             | "Idle"
}

pub data Spell { activity: Activity, during: Span }

// What a boat was doing in one minute of her stay. The page never asks minute by minute, but its
// answers are proved to agree with this.
pub spec fn true_activity(stay: Stay, wharf: [Mooring], minute: Int) -> Activity {
  if is_boxed_in(stay, wharf, minute) { return :boxed_in }
  if stay.loading.from <= minute < stay.loading.to { return :working }
  is_at_quay = any own in stay.moorings {
    own.row == 1 and own.during.from <= minute < own.during.to
  }

  if minute < stay.loading.from and not is_at_quay { :waiting } else { :idle }
}

pub data Timeline { stay: Stay, blocks: List<Block>, spells: List<Spell> }

pub fn Timeline.new(stay: Stay, wharf: [Mooring]) -> Timeline {
  claim result.stay == stay
  claim divides_truly(result, wharf)
  claim blames_truly(result, wharf)
  claim has_whole_spells(result, wharf)

  // A boat that's still loading, or that nobody ever lay outside, is never called boxed in.
  claim every spell in result.spells {
    if spell.activity == :boxed_in {
      spell.during.from >= stay.loading.to and any own in stay.moorings {
        any other in wharf { other.row > own.row }
      }
    }
  } by {
    prove true_activity(stay, wharf, spell.during.from) == :boxed_in
  }

  blocks = find_blocks(stay, wharf)
  Timeline { stay, spells: divide(stay, blocks), blocks }
}

// Each minute of the stay is in exactly one spell, of the right category, and no other minute is in
// any.
pub spec fn divides_truly(timeline: Timeline, wharf: [Mooring]) -> Bool {
  has_each_minute_once = every minute: Int {
    spells_over(timeline.spells, minute) == Int(timeline.stay.during.has(minute))
  }

  has_each_minute_once and every spell in timeline.spells {
    spell.during.from < spell.during.to and every minute in spell.during.from..spell.during.to {
      spell.activity == true_activity(timeline.stay, wharf, minute)
    }
  }
}

// No spell could be a minute longer at either end, so a long delay is never shown as two short
// ones.
pub spec fn has_whole_spells(timeline: Timeline, wharf: [Mooring]) -> Bool {
  every spell in timeline.spells {
    not is_doing(timeline.stay, wharf, spell.activity, spell.during.from - 1)
      and not is_doing(timeline.stay, wharf, spell.activity, spell.during.to)
  }
}

pub spec fn is_doing(stay: Stay, wharf: [Mooring], activity: Activity, minute: Int) -> Bool {
  stay.during.from <= minute < stay.during.to and true_activity(stay, wharf, minute) == activity
}

// In each minute it blames every mooring that's in her way, once, and no other.
pub spec fn blames_truly(timeline: Timeline, wharf: [Mooring]) -> Bool {
  every minute: Int {
    blamed(timeline.blocks, minute)
      == wharf.filter(outer => is_in_the_way(outer, timeline.stay, minute))
  }
}

// The boats that were in her way at any time in a period, in the order that they got there.
pub fn Timeline.blockers(self, period: Span) -> List<Text> {
  claim result.all_distinct(boat => boat)
  claim every block in @blocks {
    if block.during.overlaps(period) { result.has(block.outer.boat) }
  }

  claim every boat in result {
    any block in @blocks { block.during.overlaps(period) and block.outer.boat == boat }
  }

  var boats = List<Text>()
  for block in @blocks.sorted_by(it => it.during.from) {
    if block.during.overlaps(period) { boats.push_unique(block.outer.boat) }
  }

  boats
}

// A boat is named for a period when, and only when, she was in the way in one of its minutes.
pub proof fn names_who_was_in_the_way(timeline: Timeline, wharf: [Mooring], period: Span) {
  require blames_truly(timeline, wharf)
  claim every minute in period.from..period.to {
    every outer in wharf {
      if is_in_the_way(outer, timeline.stay, minute) { timeline.blockers(period).has(outer.boat) }
    }
  } by {
    prove blamed(timeline.blocks, minute).has(outer)
  }

  claim every boat in timeline.blockers(period) {
    any minute in period.from..period.to {
      any outer in wharf {
        outer.boat == boat and is_in_the_way(outer, timeline.stay, minute)
      }
    }
  }

  prove every block in timeline.blocks {
    if block.during.overlaps(period) {
      wharf.has(block.outer)
        and is_in_the_way(block.outer, timeline.stay, max(block.during.from, period.from))
    }
  } by {
    prove blamed(timeline.blocks, max(block.during.from, period.from)).has(block.outer)
  }
}

pub spec fn spells_over(spells: [Spell], minute: Int) -> Int {
  spells.count(spell => spell.during.from <= minute < spell.during.to)
}

fn divide(stay: Stay, blocks: [Block]) -> List<Spell> {
  claim every minute: Int { spells_over(result, minute) == Int(stay.during.has(minute)) }
  claim every spell in result {
    not spell.during.is_empty() and every minute in spell.during.from..spell.during.to {
      spell.activity == activity_at(stay, blocks, minute)
    }
  }

  claim every spell in result {
    (spell.during.from == stay.during.from
        or (spell.during.from > stay.during.from
          and activity_at(stay, blocks, spell.during.from - 1) != spell.activity))
      and (spell.during.to == stay.during.to
        or activity_at(stay, blocks, spell.during.to) != spell.activity)
  }

  var spells = List<Spell>(), from = stay.during.from
  while from < stay.during.to {
    invariant if stay.during.from < from < stay.during.to {
      activity_at(stay, blocks, from - 1) != activity_at(stay, blocks, from)
    }

    spell = spell_from(stay, blocks, from)
    spells.push(spell)
    from = spell.during.to
  }

  spells
}

// The spell runs for as long as the activity does, even if she moves or another boat takes over
// from the one in her way.
fn spell_from(stay: Stay, blocks: [Block], from: Int) -> Spell {
  require from < stay.during.to
  claim result.during.from == from < result.during.to <= stay.during.to
  claim every minute in from..result.during.to {
    activity_at(stay, blocks, minute) == result.activity
  }

  claim result.during.to == stay.during.to
    or activity_at(stay, blocks, result.during.to) != result.activity

  activity = activity_at(stay, blocks, from)
  var to = from
  while to < stay.during.to and activity_at(stay, blocks, to) == activity {
    to = next_change(stay, blocks, to)
  }

  Spell { activity, during: Span(from, to) }
}

fn activity_at(stay: Stay, blocks: [Block], minute: Int) -> Activity {
  if stay.loading.has(minute) { return :working }
  if minute >= stay.loading.to {
    return if blocks.any(block => block.during.has(minute)) { :boxed_in } else { :idle }
  }

  if stay.moorings.any(own => own.row == 1 and own.during.has(minute)) { :idle } else { :waiting }
}

// The next time that anything starts or ends which could change what she's doing.
fn next_change(stay: Stay, blocks: [Block], now: Int) -> Int {
  require now < stay.during.to
  claim now < result <= stay.during.to
  claim every minute in now..result {
    activity_at(stay, blocks, minute) == activity_at(stay, blocks, now)
  }

  var next = next_edge(stay.loading, now, stay.during.to)
  for i, own in stay.moorings {
    invariant is_steady(stay.loading, now, next)

    // None of the moorings so far starts or ends between now and `next`.
    invariant every seen in stay.moorings[..i] { is_steady(seen.during, now, next) }

    next = next_edge(own.during, now, next)
  }

  spec next_of_her_own = next
  for i, block in blocks {
    invariant next <= next_of_her_own

    // Nor does any of the blocks so far.
    invariant every seen in blocks[..i] { is_steady(seen.during, now, next) }

    next = next_edge(block.during, now, next)
  }

  next
}

spec fn is_steady(span: Span, now: Int, next: Int) -> Bool {
  not now < span.from < next and not now < span.to < next
}

fn next_edge(span: Span, now: Int, limit: Int) -> Int {
  if now < span.from { return min(span.from, limit) }
  if now < span.to { min(span.to, limit) } else { limit }
}
