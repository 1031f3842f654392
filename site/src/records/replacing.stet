// Finds the lines that a lower one replaces, as when one day's page is pasted under the last.
import ./entries { Entry }
import ./spelling { boat_key }

// Returns the lines to use, and the numbers of those that they replace. Both keep their order.
pub fn set_aside_replaced(lines: [Entry]) -> (List<Entry>, List<Int>) {
  proved require lines.all_distinct(entry => entry.line)
  claim result.0 == lines.filter(entry => not is_replaced(entry, lines))
  claim result.1 == lines.filter(entry => is_replaced(entry, lines)).map(entry => entry.line)
  claim result.0.all_distinct(entry => entry.line)
  claim every entry in result.0 { not result.1.has(entry.line) }

  // No boat vanishes from a place where she was written down, so two in one place both stay.
  claim every entry in lines {
    any used in result.0 { tie_up_alike(used, entry) }
  }

  // Nor is she counted there twice.
  claim every a in result.0 {
    every b in result.0 {
      if tie_up_alike(a, b) { a == b }
    }
  }

  tie_ups = lines.map(tie_up)
  var lowest = Map<TieUp, Int>()
  for i, entry in lines {
    invariant every seen in lines[..i] {
      lowest.get(tie_up(seen)) is some(line) and seen.line <= line
    }

    invariant every key, line in lowest {
      any seen in lines[..i] { tie_up(seen) == key and seen.line == line }
    }

    edit line = lowest.get_or_insert(tie_ups[i], entry.line)
    line = max(line, entry.line)
  }

  prove every entry in lines {
    (lowest.get(tie_up(entry)) == entry.line) == not is_replaced(entry, lines)
  }

  prove every entry in lines {
    any used in lines { tie_up_alike(used, entry) and not is_replaced(used, lines) }
  }

  var kept = List<Entry>(), replaced = List<Int>()
  for i, entry in lines {
    invariant kept == lines[..i].filter(it => not is_replaced(it, lines))
    invariant replaced == lines[..i].filter(it => is_replaced(it, lines)).map(it => it.line)

    if lowest.get(tie_ups[i]) == entry.line { kept.push(entry) } else { replaced.push(entry.line) }
  }

  (kept, replaced)
}

spec fn is_replaced(entry: Entry, lines: [Entry]) -> Bool {
  any lower in lines { lower.line > entry.line and tie_up_alike(lower, entry) }
}

spec fn tie_up_alike(a: Entry, b: Entry) -> Bool {
  boat_key(a.boat) == boat_key(b.boat)
    and a.at == b.at
    and a.position == b.position
    and a.row == b.row
}

// If the lines are all pasted again beneath themselves, each of the first ones is replaced, and a
// copy is replaced just if its original was before.
pub proof fn pasting_again_uses_the_same_lines(once: List<Entry>, again: List<Entry>, down: Int) {
  require again.size == once.size
  require every i, entry in once {
    again[i].line == entry.line + down and tie_up_alike(again[i], entry)
  }

  require every entry in once {
    every lower in again { entry.line < lower.line }
  }

  claim every entry in once { is_replaced(entry, once + again) }
  claim every i, entry in once {
    is_replaced(again[i], once + again) == is_replaced(entry, once)
  }
}

// The boat is part of it, since two boats in one place have to be flagged, and neither dropped.
data TieUp { boat: Text, at: Int, position: Int, row: Int }

fn tie_up(entry: Entry) -> TieUp {
  TieUp { boat: boat_key(entry.boat), at: entry.at, position: entry.position, row: entry.row }
}
