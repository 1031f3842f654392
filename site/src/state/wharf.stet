// The records that are open, and the season that's worked out from them.
import json { Json }
import storage
import ../records/logbook { Logbook }
import ../rules/season { Season }
import ../sample/sample

// Her records are saved just as she pasted them, and are kept while she looks at the sample.
data Saved { own_records: Text = "", shows_sample: Bool = true }
Saved is Json

live saved = storage.slot("wharf", Saved {})

pub live own_records = @saved.value.own_records
pub live shows_sample = @saved.value.shows_sample
pub live records: Text = if @shows_sample { sample.records() } else { @own_records }

live book = Logbook.read(@records)

pub live problems = @book.problems
pub live current = Season(@book.stays)
