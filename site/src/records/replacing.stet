// Finds the lines that a lower one replaces, as when one day's page is pasted under the last.
import ./entries { Entry, boat_key }

// Returns the lines to use, and the numbers of those that they replace. Both keep their order.
pub fn set_aside_replaced(lines: [Entry]) -> (List<Entry>, List<Int>) {
  tie_ups = lines.map(tie_up)
  var lowest = Map<TieUp, Int>()
  for i, entry in lines {
    edit line = lowest.get_or_insert(tie_ups[i], entry.line)
    line = max(line, entry.line)
  }

  var kept = List<Entry>(), replaced = List<Int>()
  for i, entry in lines {
    if lowest.get(tie_ups[i]) == entry.line { kept.push(entry) } else { replaced.push(entry.line) }
  }

  (kept, replaced)
}

// The boat is part of it, since two boats in one place have to be flagged, and neither dropped.
data TieUp { boat: Text, at: Int, position: Int, row: Int }

fn tie_up(entry: Entry) -> TieUp {
  TieUp { boat: boat_key(entry.boat), at: entry.at, position: entry.position, row: entry.row }
}
