// Finds the lines that were kept on a guess. It only looks at finished stays, and changes none.
import ../rules/season { Season }
import ../rules/span { Span }
import ../rules/stay { Stay, StayId }
import ../rules/units { hour }
import ./entries { Entry }
import ./faults { UnreadArrival }
import ./spelling { as_shown }

part proofs/doubts

const longest_silence = 168 * hour
pub const longest_open_stay = 504 * hour

// `not_back_on` has the number of a nameless line, which may be her return.
pub type Guess = stayed | not_back_on(line: Int) | loaded_once | still_here

pub fn Guess.message(self) -> Text {
  match self {
    :stayed => "This move is more than {longest_silence / hour} hours after her loading and her previous arrival or move. She was taken to have stayed. A return needs a Length."
    :not_back_on(line) => "Line {line} has Boat blank, and may be her return before this move. She was taken to have stayed. Fill in the name on that line."
    :loaded_once => "An earlier line of this stay gives Loading hours too. The hours were counted once. A new visit has to start at least a minute later."
    :still_here => "She arrived more than {longest_open_stay / hour} hours before the cut-off, and has no departure. She was taken to be still here. If she has gone, fill in Left."
  }
}

// With Boat blank it could be anyone's return, but without a time it can't be put before a move.
pub fn could_be_anyones(arrival: UnreadArrival) -> Bool {
  arrival.at is not none and as_shown(arrival.boat).is_empty()
}

pub data Doubt { line: Int, stay: StayId, boat: Text, guess: Guess }

// Returns them in the sheet's order. The stays aren't cut yet, so just the open ones are still
// here. `nameless` are the unread arrivals that could be anyone's.
pub fn find_doubts(
  stays: [Stay],
  entries: [Entry],
  nameless: [UnreadArrival],
  cut_off: Int?,
) -> List<Doubt> {
  proved require stays.all_distinct(stay => stay.id) and entries.all_distinct(entry => entry.line)
  proved require every stay in stays { has_her_lines(stay, entries) }

  // Each doubt that the rules call for is listed once, and no other is.
  claim result.all_distinct(doubt => doubt)
  claim every doubt: Doubt {
    result.has(doubt)
      == any stay in stays { is_called_for(doubt, stay, entries, nameless, cut_off) }
  }

  by_line = Map.of(entries, entry => (entry.line, entry))
  var doubts = List<Doubt>()
  for at, stay in stays {
    invariant doubts.all_distinct(doubt => doubt)
    invariant every doubt: Doubt {
      doubts.has(doubt)
        == any done in stays[..at] { is_called_for(doubt, done, entries, nameless, cut_off) }
    }

    hers = stay.moorings.map(own => by_line.get(own.line) else panic("a mooring has a line"))
    proof lines_are_in_order(hers, stay)
    proof other_lines_dont_matter(hers, stay, entries, nameless, cut_off)
    doubts.append(doubts_about(stay, hers, nameless, cut_off))
  }

  doubts.sorted_by(doubt => doubt.line)
}

fn doubts_about(
  stay: Stay,
  hers: [Entry],
  nameless: [UnreadArrival],
  cut_off: Int?,
) -> List<Doubt> {
  proved require are_her_lines(hers, stay) and hers.all_distinct(entry => entry.line)
  claim result.all_distinct(doubt => doubt)
  claim every doubt: Doubt {
    result.has(doubt) == is_called_for(doubt, stay, hers, nameless, cut_off)
  }

  var doubts = List<Doubt>()
  for i, entry in hers {
    invariant doubts.all_distinct(doubt => doubt)
    invariant every doubt: Doubt {
      doubts.has(doubt)
        == any done in hers[..i] { is_about(doubt, done, stay, hers, nameless, cut_off) }
    }

    proof guesses_are_called_for(hers, stay, i, nameless, cut_off)
    guesses = guesses_about(entry, hers[..i], stay, nameless, cut_off)
    doubts.append(guesses.map(guess => Doubt {
      line: entry.line,
      stay: stay.id,
      boat: stay.boat,
      guess,
    }))
  }

  doubts
}

// `earlier` are the lines before this one in her stay, in order of time.
fn guesses_about(
  entry: Entry,
  earlier: [Entry],
  stay: Stay,
  nameless: [UnreadArrival],
  cut_off: Int?,
) -> List<Guess> {
  var guesses = List<Guess>()
  if unheard_of_since(entry, earlier, stay) is some(since) {
    if entry.at > since + longest_silence { guesses.push(:stayed) }
    returns = nameless.filter(it => it.at is some(at) and since < at <= entry.at)
    if returns.map(it => it.line).min() is some(line) { guesses.push(:not_back_on(line)) }
  }

  if entry.loading_minutes is not none
      and entry.loading_from is none
      and entry.loading_to is none
      and earlier.any(it => it.loading_minutes is not none) {
    guesses.push(:loaded_once)
  }

  if earlier.is_empty()
      and stay.departure == :still_here
      and cut_off is some(end)
      and end > entry.at + longest_open_stay {
    guesses.push(:still_here)
  }

  guesses
}

// When she could first have gone, if nothing but this line's blank Length says that she stayed.
fn unheard_of_since(entry: Entry, earlier: [Entry], stay: Stay) -> Int? {
  previous = try earlier.last()
  if entry.length is not none { return none }
  if earlier.any(it => it.left is some(left) and left >= entry.at) { return none }
  max(stay.loading.to, previous.at)
}

// How many of the doubts are on stays that have a minute in the period. It takes the season's
// stays, since those have their estimated departures.
pub fn count_doubts(doubts: [Doubt], season: Season, period: Span) -> Int {
  claim result == doubts.count(doubt => any it in season.timelines {
    it.stay.id == doubt.stay and it.stay.during.overlaps(period)
  })

  present = season.timelines.filter(it => it.stay.during.overlaps(period))
  ids = Set.of(present.map(it => it.stay.id))
  prove every doubt in doubts {
    ids.has(doubt.stay)
      == any it in season.timelines { it.stay.id == doubt.stay and it.stay.during.overlaps(period) }
  }

  doubts.count(doubt => ids.has(doubt.stay))
}

spec fn has_her_lines(stay: Stay, entries: [Entry]) -> Bool {
  every own in stay.moorings {
    any entry in entries { entry.line == own.line and entry.at == own.during.from }
  }
}

spec fn is_called_for(
  doubt: Doubt,
  stay: Stay,
  entries: [Entry],
  nameless: [UnreadArrival],
  cut_off: Int?,
) -> Bool {
  any entry in entries {
    is_part_of(entry, stay) and is_about(doubt, entry, stay, entries, nameless, cut_off)
  }
}

spec fn is_about(
  doubt: Doubt,
  entry: Entry,
  stay: Stay,
  entries: [Entry],
  nameless: [UnreadArrival],
  cut_off: Int?,
) -> Bool {
  doubt.line == entry.line
    and doubt.stay == stay.id
    and doubt.boat == stay.boat
    and match doubt.guess {
      :stayed => may_be_a_return(entry, stay, entries)
      :not_back_on(line) => is_first_possible_return(line, entry, stay, entries, nameless)
      :loaded_once => may_load_again(entry, stay, entries)
      :still_here => may_have_left(entry, stay, cut_off)
    }
}

spec fn may_be_a_return(entry: Entry, stay: Stay, entries: [Entry]) -> Bool {
  entry.length is none and entry.at - stay.loading.to > 168 * 60 and every other in entries {
    if is_part_of(other, stay) and other.at < entry.at {
      entry.at - other.at > 168 * 60 and (other.left is not some(left) or left < entry.at)
    }
  }
}

spec fn is_first_possible_return(
  line: Int,
  entry: Entry,
  stay: Stay,
  entries: [Entry],
  nameless: [UnreadArrival],
) -> Bool {
  (any it in nameless {
    it.line == line and may_be_her_return(it, entry, stay, entries)
  })
    and every it in nameless {
      it.line >= line or not may_be_her_return(it, entry, stay, entries)
    }
}

spec fn may_be_her_return(
  arrival: UnreadArrival,
  entry: Entry,
  stay: Stay,
  entries: [Entry],
) -> Bool {
  minute = arrival.at else return false
  entry.length is none and stay.loading.to < minute <= entry.at and every other in entries {
    if is_part_of(other, stay) and other.at < entry.at {
      other.at < minute and (other.left is not some(left) or left < entry.at)
    }
  }
}

spec fn may_load_again(entry: Entry, stay: Stay, entries: [Entry]) -> Bool {
  entry.loading_minutes is not none
    and entry.loading_from is none
    and entry.loading_to is none
    and any other in entries {
      is_part_of(other, stay) and other.at < entry.at and other.loading_minutes is not none
    }
}

spec fn may_have_left(entry: Entry, stay: Stay, cut_off: Int?) -> Bool {
  stay.departure == :still_here
    and entry.at == stay.during.from
    and cut_off is some(end)
    and end - stay.during.from > 504 * 60
}

spec fn is_part_of(entry: Entry, stay: Stay) -> Bool {
  any own in stay.moorings { own.line == entry.line }
}
