// Finds the lines that were kept on a guess. It only looks at finished stays, and changes none.
import ../rules/stay { Stay, StayId }
import ./entries { Entry }

pub table Guess | message: Str {
  stayed        | "This move is more than 168 hours after her loading and her previous arrival or move. She was taken to have stayed. A return needs a Length."
}

pub data Doubt { line: Int, stay: StayId, boat: Text, guess: Guess }

pub fn find_doubts(stays: [Stay], entries: [Entry]) -> List<Doubt> {
  // Each doubt that the rules call for is listed, and no other is.
  claim every doubt: Doubt {
    result.has(doubt) == any stay in stays { is_called_for(doubt, stay, entries) }
  }

  []
}

spec fn is_called_for(doubt: Doubt, stay: Stay, entries: [Entry]) -> Bool {
  doubt.stay == stay.id and doubt.boat == stay.boat and any entry in entries {
    entry.line == doubt.line and is_part_of(entry, stay) and match doubt.guess {
      :stayed => may_be_a_return(entry, stay, entries)
    }
  }
}

spec fn may_be_a_return(entry: Entry, stay: Stay, entries: [Entry]) -> Bool {
  entry.length is none and entry.at - stay.loading.to > 168 * 60 and every other in entries {
    if is_part_of(other, stay) and other.at < entry.at {
      entry.at - other.at > 168 * 60 and (other.left is not some(left) or left < entry.at)
    }
  }
}

spec fn is_part_of(entry: Entry, stay: Stay) -> Bool {
  any own in stay.moorings { own.line == entry.line }
}
