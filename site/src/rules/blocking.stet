// Works out who was boxed in, when, and by whom.
import ./span { Span }
import ./stay { Mooring, Stay }

// A time for which one outer boat was in the way of a boat that was ready to leave.
pub data Block { outer: Mooring, during: Span }

// The rule as the brief gives it: she's ready to leave, and an outer boat overlaps her length.
pub spec fn is_boxed_in(stay: Stay, wharf: [Mooring], minute: Int) -> Bool {
  minute >= stay.loading.to and any own in stay.moorings {
    any outer in wharf { covers(outer, own, minute) }
  }
}

pub spec fn covers(outer: Mooring, inner: Mooring, minute: Int) -> Bool {
  inner.during.from <= minute < inner.during.to
    and outer.during.from <= minute < outer.during.to
    and outer.row > inner.row
    and max(outer.along.from, inner.along.from) < min(outer.along.to, inner.along.to)
}

pub spec fn is_in_the_way(outer: Mooring, stay: Stay, minute: Int) -> Bool {
  minute >= stay.loading.to and any own in stay.moorings { covers(outer, own, minute) }
}

// The moorings that are blamed for a minute, each as often as it's blamed.
pub spec fn blamed(blocks: [Block], minute: Int) -> [Mooring] {
  blocks.filter(block => block.during.from <= minute < block.during.to).map(block => block.outer)
}

pub fn find_blocks(stay: Stay, wharf: [Mooring]) -> List<Block> {
  // This follows from the last claim, but Timeline.new needs it in this form. Her spells go by
  // whether any block has a minute, and the prover doesn't get from the one to the other by itself.
  claim every minute: Int {
    (any block in result { block.during.has(minute) }) == is_boxed_in(stay, wharf, minute)
  }

  // No boat is blamed for a minute in which she wasn't in the way.
  claim every block in result {
    wharf.has(block.outer) and every minute in block.during.from..block.during.to {
      any own in stay.moorings { covers(block.outer, own, minute) }
    }
  }

  // Every boat that's in the way is blamed, and just once for each minute.
  claim every minute: Int {
    blamed(result, minute) == wharf.filter(outer => is_in_the_way(outer, stay, minute))
  }

  var blocks = List<Block>()
  for at, own in stay.moorings {
    invariant every minute: Int {
      blamed(blocks, minute) == wharf.filter(
        outer => minute >= stay.loading.to
          and any seen in stay.moorings[..at] { covers(outer, seen, minute) }
      )
    }

    // She has left her earlier places by now, so no minute is blamed twice.
    prove every seen in stay.moorings[..at] { seen.during.to <= own.during.from }
    blocks.append(blocks_at(own, stay.loading.to, wharf))
  }

  blocks
}

fn blocks_at(own: Mooring, ready_at: Int, wharf: [Mooring]) -> List<Block> {
  claim every block in result {
    wharf.has(block.outer)
      and every minute in block.during.from..block.during.to { covers(block.outer, own, minute) }
  }

  claim every minute: Int {
    blamed(result, minute)
      == wharf.filter(outer => minute >= ready_at and covers(outer, own, minute))
  }

  if own.during.to <= ready_at { return [] }
  ready = Span(max(own.during.from, ready_at), own.during.to)
  var blocks = List<Block>()
  for outer in wharf {
    if outer.during.overlaps(ready) and outer.is_outside(own) {
      blocks.push(Block { outer, during: outer.during.within(ready) })
    }
  }

  blocks
}
