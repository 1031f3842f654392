// Gathers the lines of the records into stays.
import unicode
import ../rules/stay { Stay }
import ./entries { Entry, Problem, read_entries }
import ./visit

// Each line after the headings is either a mooring in one of the stays, or one of the problems.
// Each column with a heading is either read, or named in `ignored_headings`.
pub data Logbook { stays: List<Stay>, problems: List<Problem>, ignored_headings: List<Text> }

pub fn Logbook.read(text: Str) -> Logbook {
  var stays = List<Stay>(), unread = List<Problem>(), unused = List<Problem>()
  ignored_headings = entries.ignored_headings(text)
  all_entries = read_entries(text, edit unread) catch problem {
    return Logbook { stays, problems: [problem], ignored_headings }
  }

  for name, hers in all_entries.group_by(entry => unicode.name_key(entry.boat)) {
    gaps = unread.filter(it => unicode.name_key(it.boat) == name).map(it => it.line)
    for lines in split_into_visits(hers, gaps) {
      stays.push(visit.to_stay(hers[0].boat, lines)) catch unusable {
        unused.append(lines.map(it => Problem {
          line: it.line,
          boat: it.boat,
          message: unusable.reason,
        }))
      }
    }
  }

  Logbook {
    stays: stays.sorted_by(it => (it.during.from, it.id)),
    problems: (unread + unused).sorted_by(it => it.line),
    ignored_headings,
  }
}

// `gaps` are the numbers of her lines that couldn't be read.
fn split_into_visits(hers: [Entry], gaps: [Int]) -> List<List<Entry>> {
  var visits = List<List<Entry>>()
  for entry in hers.sorted_by(it => (it.at, it.length is none)) {
    if edit visits.last() is some(current) and is_move(entry, current, gaps) {
      current.push(entry)
    } else {
      visits.push([entry])
    }
  }

  visits
}

fn is_move(entry: Entry, current: [Entry], gaps: [Int]) -> Bool {
  previous = current.last() else return false
  if previous.left == entry.at { return true }
  if entry.length is not none { return false }
  if visit.departures(current).max() is some(left) { return entry.at < left }

  // An unread line between the two may be a later arrival, and then this move belongs to that.
  not gaps.any(line => min(previous.line, entry.line) < line < max(previous.line, entry.line))
}
