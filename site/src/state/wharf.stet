// The records that are open, and the season that's worked out from them.
import json { Json }
import storage
import widgets/toasts
import ../records/logbook { Logbook }
import ../rules/season { Season }
import ../sample/sample

// Her records are saved just as she pasted them, and are kept while she looks at the sample.
data Saved { own_records: Text = "", shows_sample: Bool = true }
Saved is Json

// Once another tab has saved, Undo here would erase its work.
live saved = storage.slot("wharf", Saved {}, on.outside_change: replace_records.stop())

pub live own_records = @saved.value.own_records
pub live shows_sample = @saved.value.shows_sample
pub live records: Text = if @shows_sample { sample.records() } else { @own_records }

live book = Logbook.read(@records)

pub live problems = @book.problems
pub live doubts = @book.doubts
pub live ignored_headings = @book.ignored_headings
pub live metre_headings = @book.metre_headings
pub live is_refused = @book.stays.is_empty()
pub live current = Season(@book.stays)

pub fn show_sample(is_shown: Bool) { @saved.change(it => it.shows_sample = is_shown) }

// Empty text forgets her records, and goes back to the sample.
pub action replace_records(text: Text) {
  restart if running

  before = copy @saved.value
  @saved.set(Saved { own_records: text, shows_sample: text.is_empty() })
  if before.own_records.is_empty() or before.own_records == text { return }

  notice = if text.is_empty() {
    "Your records were forgotten."
  } else {
    "Your records were changed."
  }

  if await toasts.show_with_button(notice, "Undo") { @saved.set(before) }
}
