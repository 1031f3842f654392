// Keeps just the minutes before a cut-off, of stays whose ends are settled.
import ./blocking { is_boxed_in, is_in_the_way }
import ./span { Span }
import ./stay { Mooring, Stay, StayId, are_told_apart, is_cut_from, is_in_one_place, is_same_place }
import ./timeline { Activity, true_activity }

part proofs/cut

pub fn cut_stays(stays: [Stay], cut_off: Int) -> List<Stay> {
  claim are_cut_from(result, stays, cut_off)
  claim if are_told_apart(stays) { are_told_apart(result) } by {
    keep_their_lines_apart(result, stays, cut_off)
  }

  stays.filter(stay => stay.during.from < cut_off).map(stay => stay.before(cut_off))
}

// There's one for each stay that began before the cut-off.
pub spec fn are_cut_from(parts: [Stay], wholes: [Stay], cut_off: Int) -> Bool {
  begun = wholes.filter(stay => stay.during.from < cut_off)
  parts.size == begun.size and every i, whole in begun { is_cut_from(parts[i], whole, cut_off) }
}

// In this minute, both have the same boats in the same places, doing the same, behind the same
// boats.
pub spec fn look_alike(these: [Stay], those: [Stay], minute: Int) -> Bool {
  same_boats = every id: StayId {
    every row: Int {
      every along: Span {
        every activity: Activity {
          is_seen(these, id, row, along, activity, minute)
            == is_seen(those, id, row, along, activity, minute)
        }
      }
    }
  }

  same_boats and every id: StayId {
    every by: StayId {
      is_blocked(these, id, by, minute) == is_blocked(those, id, by, minute)
    }
  }
}

spec fn is_seen(
  stays: [Stay],
  id: StayId,
  row: Int,
  along: Span,
  activity: Activity,
  minute: Int,
) -> Bool {
  any stay in stays {
    stay.id == id
      and true_activity(stay, wharf_of(stays), minute) == activity
      and any own in stay.moorings {
        own.row == row and own.along == along and own.during.from <= minute < own.during.to
      }
  }
}

spec fn is_blocked(stays: [Stay], id: StayId, by: StayId, minute: Int) -> Bool {
  any stay in stays {
    stay.id == id
      and any outer in wharf_of(stays) { outer.stay == by and is_in_the_way(outer, stay, minute) }
  }
}

spec fn wharf_of(stays: [Stay]) -> [Mooring] { stays.flat_map(stay => stay.moorings) }

pub proof fn cutting_changes_nothing_earlier(
  parts: [Stay],
  wholes: [Stay],
  cut_off: Int,
  minute: Int,
) {
  require are_cut_from(parts, wholes, cut_off) and minute < cut_off
  claim look_alike(parts, wholes, minute)

  each_has_a_twin(parts, wholes, cut_off, minute)
  twins_look_alike(parts, wholes, minute)
  twins_look_alike(wholes, parts, minute)
}
