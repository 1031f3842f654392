// The records that are open, and the season that's worked out from them.
import json { Json }
import storage
import widgets/toasts
import ../records/sheet { Sheet }
import ../sample/sample

// Her records are saved just as she pasted them, and are kept while she looks at the sample.
data Saved {
  own_records: Text = "",
  shows_sample: Bool = true,
  up_to: Text = "",
  is_blank_still_here: Bool = false,
}

Saved is Json

// Once another tab has saved, Undo here would erase its work.
live saved = storage.slot("wharf", Saved {}, on.outside_change: replace_records.stop())

pub live own_records = Sheet {
  text: @saved.value.own_records,
  up_to: @saved.value.up_to,
  is_blank_still_here: @saved.value.is_blank_still_here,
}

pub live shows_sample = @saved.value.shows_sample

pub live records: Sheet = if @shows_sample {
  Sheet { text: sample.records() }
} else {
  @own_records
}

pub live book = @records.read()
pub live cut_off_mistake = @records.mistake(@book)
pub live is_refused = not @records.can_be_drawn(@book)
pub live current = @book.season()

pub fn show_sample(is_shown: Bool) { @saved.change(it => it.shows_sample = is_shown) }

// Empty text forgets her records, and goes back to the sample.
pub action replace_records(records: Sheet) {
  restart if running

  (before, replaced) = (copy @saved.value, copy @own_records)
  Sheet { text, up_to, is_blank_still_here } = records
  @saved.set(Saved { own_records: text, shows_sample: text.is_empty(), up_to, is_blank_still_here })
  if replaced.text.is_empty() or replaced == records { return }

  notice = if text.is_empty() {
    "Your records were forgotten."
  } else {
    "Your records were changed."
  }

  if await toasts.show_with_button(notice, "Undo") { @saved.set(before) }
}
