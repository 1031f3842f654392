// The lemmas behind the claims about a cut.
part of cut

proof fn keep_their_lines_apart(parts: [Stay], wholes: [Stay], cut_off: Int) {
  require are_cut_from(parts, wholes, cut_off) and are_told_apart(wholes)
  claim are_told_apart(parts)

  prove every own in wharf_of(parts) { wharf_of(parts).count(it => it.line == own.line) <= 1 } by {
    use_no_line_more(parts, wholes, cut_off, own.line)
  }
}

proof fn use_no_line_more(parts: [Stay], wholes: [Stay], cut_off: Int, line: Int) {
  require are_cut_from(parts, wholes, cut_off)
  claim wharf_of(parts).count(it => it.line == line)
    <= wharf_of(wholes).count(it => it.line == line)

  if wholes.last() is some(whole) {
    earlier = wholes[..wholes.size - 1]
    if whole.during.from < cut_off {
      part = parts[parts.size - 1]
      use_no_line_more(parts[..parts.size - 1], earlier, cut_off, line)
      has_no_line_more(part, whole, cut_off, line)
    } else {
      use_no_line_more(parts, earlier, cut_off, line)
    }
  }
}

proof fn has_no_line_more(part: Stay, whole: Stay, cut_off: Int, line: Int) {
  require is_cut_from(part, whole, cut_off)
  claim part.moorings.count(it => it.line == line) <= whole.moorings.count(it => it.line == line)

  kept = whole.moorings[..part.moorings.size]
  prove part.moorings.count(it => it.line == line) == kept.count(it => it.line == line)
}

spec fn is_there(mooring: Mooring, minute: Int) -> Bool {
  mooring.during.from <= minute < mooring.during.to
}

// Each of these that's there in this minute is one of those too.
spec fn are_among(these: [Mooring], those: [Mooring], minute: Int) -> Bool {
  every a in these {
    if is_there(a, minute) {
      any b in those { is_there(b, minute) and is_same_place(a, b) }
    }
  }
}

// In this minute, they're one boat in one place, and as far on with her loading.
spec fn are_twins(a: Stay, b: Stay, minute: Int) -> Bool {
  a.id == b.id
    and (minute < a.loading.from) == (minute < b.loading.from)
    and (minute < a.loading.to) == (minute < b.loading.to)
    and are_among(a.moorings, b.moorings, minute)
    and are_among(b.moorings, a.moorings, minute)
}

spec fn have_twins(these: [Stay], those: [Stay], minute: Int) -> Bool {
  every a in these {
    if any own in a.moorings { is_there(own, minute) } {
      any b in those { are_twins(a, b, minute) }
    }
  }
}

proof fn each_has_a_twin(parts: [Stay], wholes: [Stay], cut_off: Int, minute: Int) {
  spec begun = wholes.filter(stay => stay.during.from < cut_off)

  require are_cut_from(parts, wholes, cut_off) and minute < cut_off

  claim have_twins(parts, wholes, minute) and have_twins(wholes, parts, minute)

  prove every i, whole in begun {
    are_twins(parts[i], whole, minute) and are_twins(whole, parts[i], minute)
  } by {
    a_part_is_a_twin(parts[i], whole, cut_off, minute)
  }
}

proof fn a_part_is_a_twin(part: Stay, whole: Stay, cut_off: Int, minute: Int) {
  require is_cut_from(part, whole, cut_off) and minute < cut_off
  claim are_twins(part, whole, minute) and are_twins(whole, part, minute)
}

proof fn twins_share_a_wharf(these: [Stay], those: [Stay], minute: Int) {
  require have_twins(these, those, minute)
  claim are_among(wharf_of(these), wharf_of(those), minute)
}

proof fn twins_are_judged_alike(a: Stay, b: Stay, hers: [Mooring], other: [Mooring], minute: Int) {
  require are_twins(a, b, minute)
    and are_among(hers, other, minute)
    and are_among(other, hers, minute)
  claim true_activity(a, hers, minute) == true_activity(b, other, minute)
  claim every outer in hers {
    if is_in_the_way(outer, a, minute) {
      any twin in other { twin.stay == outer.stay and is_in_the_way(twin, b, minute) }
    }
  }
}

proof fn twins_look_alike(these: [Stay], those: [Stay], minute: Int) {
  require have_twins(these, those, minute) and have_twins(those, these, minute)
  claim every id: StayId {
    every row: Int {
      every along: Span {
        every activity: Activity {
          if is_seen(these, id, row, along, activity, minute) {
            is_seen(those, id, row, along, activity, minute)
          }
        }
      }
    }
  }

  claim every id: StayId {
    every by: StayId {
      if is_blocked(these, id, by, minute) { is_blocked(those, id, by, minute) }
    }
  }

  // The same boats are there in both, so each boat has the same ones outside her.
  twins_share_a_wharf(these, those, minute)
  twins_share_a_wharf(those, these, minute)
  prove every a in these {
    every b in those {
      if are_twins(a, b, minute) {
        true_activity(a, wharf_of(these), minute) == true_activity(b, wharf_of(those), minute)
          and every outer in wharf_of(these) {
            if is_in_the_way(outer, a, minute) {
              any twin in wharf_of(those) {
                twin.stay == outer.stay and is_in_the_way(twin, b, minute)
              }
            }
          }
      }
    }
  } by {
    twins_are_judged_alike(a, b, wharf_of(these), wharf_of(those), minute)
  }
}
