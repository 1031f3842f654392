// Finds the lines that were kept on a guess. It only looks at finished stays, and changes none.
import ../rules/season { Season }
import ../rules/span { Span }
import ../rules/stay { Stay, StayId }
import ../rules/units { hour }
import ./entries { Entry }

const longest_silence = 168 * hour

pub table Guess | message: Str {
  stayed        | "This move is more than {longest_silence / hour} hours after her loading and her previous arrival or move. She was taken to have stayed. A return needs a Length."
}

pub data Doubt { line: Int, stay: StayId, boat: Text, guess: Guess }

// Returns them in the sheet's order.
pub fn find_doubts(stays: [Stay], entries: [Entry]) -> List<Doubt> {
  // Each doubt that the rules call for is listed, and no other is.
  claim every doubt: Doubt {
    result.has(doubt) == any stay in stays { is_called_for(doubt, stay, entries) }
  }

  by_line = Map.of(entries, entry => (entry.line, entry))
  var doubts = List<Doubt>()
  for stay in stays {
    hers = stay.moorings.map(own => by_line.get(own.line) else panic("a mooring has a line"))
    for i, entry in hers {
      for guess in Guess.all {
        if is_guessed(guess, entry, hers[..i], stay.loading) {
          doubts.push(Doubt { line: entry.line, stay: stay.id, boat: stay.boat, guess })
        }
      }
    }
  }

  doubts.sorted_by(doubt => doubt.line)
}

// `earlier` are the lines before this one in her stay, in order of time.
fn is_guessed(guess: Guess, entry: Entry, earlier: [Entry], loading: Span) -> Bool {
  previous = earlier.last() else return false
  match guess {
    :stayed => entry.length is none
      and entry.at > max(loading.to, previous.at) + longest_silence
      and not earlier.any(it => it.left is some(left) and left >= entry.at)
  }
}

// How many of the doubts are on stays that have a minute in the period. It takes the season's
// stays, since those have their estimated departures.
pub fn count_doubts(doubts: [Doubt], season: Season, period: Span) -> Int {
  claim result == doubts.count(doubt => any it in season.timelines {
    it.stay.id == doubt.stay and it.stay.during.overlaps(period)
  })

  present = season.timelines.filter(it => it.stay.during.overlaps(period))
  ids = Set.of(present.map(it => it.stay.id))
  doubts.count(doubt => ids.has(doubt.stay))
}

spec fn is_called_for(doubt: Doubt, stay: Stay, entries: [Entry]) -> Bool {
  doubt.stay == stay.id and doubt.boat == stay.boat and any entry in entries {
    entry.line == doubt.line and is_part_of(entry, stay) and match doubt.guess {
      :stayed => may_be_a_return(entry, stay, entries)
    }
  }
}

spec fn may_be_a_return(entry: Entry, stay: Stay, entries: [Entry]) -> Bool {
  entry.length is none and entry.at - stay.loading.to > 168 * 60 and every other in entries {
    if is_part_of(other, stay) and other.at < entry.at {
      entry.at - other.at > 168 * 60 and (other.left is not some(left) or left < entry.at)
    }
  }
}

spec fn is_part_of(entry: Entry, stay: Stay) -> Bool {
  any own in stay.moorings { own.line == entry.line }
}
