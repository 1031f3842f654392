// The records and their two settings, just as they were typed. They're edited and saved together.
import ./clock
import ./logbook { Logbook }
import ./spelling { as_shown }

pub data Sheet { text: Text = "", up_to: Text = "", is_blank_still_here: Bool = false }

pub fn Sheet.read(self) -> Logbook {
  cut_off = clock.parse(as_shown(@up_to))
  Logbook.read(@text, cut_off: cut_off, is_blank_still_here: @is_blank_still_here)
}

// Why the cut-off stops her from drawing, if it does. `book` is what was read from this sheet.
pub fn Sheet.mistake(self, book: Logbook) -> Text? {
  if as_shown(@up_to).is_empty() { return none }
  cut_off = book.cut_off
    else return "“Records up to” needs a whole date and time, such as 2025-11-05 12:00, or else nothing."

  // If there are no stays at all, it's the text that's at fault.
  first = try book.stays.first()
  if book.stays_begun() > 0 { return none }
  "No stay begins before {clock.long(cut_off)}. Set “Records up to” later than {clock.long(first.during.from)}."
}

pub fn Sheet.can_be_drawn(self, book: Logbook) -> Bool {
  not book.stays.is_empty() and @mistake(book) is none
}

pub fn Sheet.has_settings_of(self, other: Sheet) -> Bool {
  @up_to == other.up_to and @is_blank_still_here == other.is_blank_still_here
}
