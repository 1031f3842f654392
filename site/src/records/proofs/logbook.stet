// The lemmas behind the claim on a Logbook.
part of logbook

// Each line is used once at most, and a stay's number is one of her own lines.
proof fn lines_tell_stays_apart(stays: [Stay], unused: [LeftOut], lines: [Entry]) {
  require lines.all_distinct(entry => entry.line)
  require every line: Int { uses(stays, unused, line) == numbered(lines, line) }
  require every stay in stays { stay.moorings.first()?.line == stay.id }
  claim are_told_apart(stays)

  wharf = stays.flat_map(stay => stay.moorings)
  prove every stay in stays { stays.count(other => other.id == stay.id) <= 1 } by {
    is_numbered_once(lines, stay.id)
    uses_are_moorings(stays, stay.id)
  }

  prove every own in wharf { wharf.count(other => other.line == own.line) <= 1 } by {
    is_numbered_once(lines, own.line)
    uses_are_moorings(stays, own.line)
  }
}

proof fn is_numbered_once(lines: [Entry], line: Int) {
  require lines.all_distinct(entry => entry.line)
  claim numbered(lines, line) == Int(any entry in lines { entry.line == line })

  if not lines.is_empty() { is_numbered_once(lines[..lines.size - 1], line) }
}

proof fn uses_are_moorings(stays: [Stay], line: Int) {
  require every stay in stays { stay.moorings.first()?.line == stay.id }
  claim stays.flat_map(stay => stay.moorings).count(own => own.line == line)
    == uses(stays, [], line)
  claim stays.count(stay => stay.id == line) <= uses(stays, [], line)

  if not stays.is_empty() { uses_are_moorings(stays[..stays.size - 1], line) }
}
