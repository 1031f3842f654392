// Opens the page in a test browser, works it, and reads back what it shows.
import json
import test_tabs { BrowserTab, css, open_blank_tab, open_tab }

// With no cut-off, they're stored as they were before there were settings.
pub fn open_records(text: Str, cut_off: Str? = none) -> BrowserTab {
  setting = cut_off.map(it => ",\"up_to\":\"{it}\"") else ""
  tab = open_blank_tab()
  tab.store(
    :local,
    "wharf",
    "\{\"own_records\":{json.encode(text)},\"shows_sample\":false{setting}}",
  )
  tab.visit("/")
  tab
}

// Leaves the dialog open, with nothing drawn yet.
pub fn paste_records(text: Str) -> BrowserTab {
  tab = open_tab("/")
  tab.click("Paste records")
  tab.paste("Records", text)
  tab
}

// Replaces the text of a dialog that's open.
pub fn retype_records(tab: BrowserTab, text: Str) {
  tab.type("Records", "")
  tab.paste("Records", text)
}

pub fn draw_records(tab: BrowserTab, text: Str) {
  tab.click(css(".masthead .primary"))
  retype_records(tab, text)
  tab.click("Draw the season")
}

// The line under the page's title.
pub fn summary(tab: BrowserTab) -> Text { tab.texts(css(".masthead p")).join("") }

// The time spent working, waiting, boxed in and idle, and then all boats' time.
pub fn shown_totals(tab: BrowserTab) -> List<Text> { tab.texts(css(".totals dd:not(.share)")) }

// The title of each flag.
pub fn shown_flags(tab: BrowserTab) -> List<Text> { tab.texts(css("#flags li b")) }

// Points at the chart while it shows the whole of `march_wharf`: 150 m, and 48 hours.
pub fn point_at(tab: BrowserTab, metres: F64, hours: F64) {
  box = tab.bounding_box(css("#chart"))
  tab.point_at(css("#chart"), box.width * metres / 150.0, box.height * hours / 48.0)
}

pub fn click_at(tab: BrowserTab, metres: F64, hours: F64) {
  point_at(tab, metres, hours)
  tab.pointer_down()
  tab.pointer_up()
}

// The centimetres across the chart and the minutes down it, and then its first label.
pub fn chart_view(tab: BrowserTab) -> Text {
  size = tab.attribute(css("#chart svg"), "viewBox")?.strip_prefix("0 0 ") else panic("no chart")
  "{size} from {tab.texts(css(".time-axis span"))[0]}"
}

pub fn cursor_time(tab: BrowserTab) -> Text { tab.texts(css(".moment h2")).join("") }

pub fn select_hours(tab: BrowserTab, from: F64, to: F64) {
  point_at(tab, 145.0, from)
  tab.pointer_down()
  point_at(tab, 145.0, to)
  tab.pointer_up()
}

pub fn measure(tab: BrowserTab, from: Str, to: Str) {
  tab.type("From", from)
  tab.type("To", to)
}

pub fn measured(tab: BrowserTab) -> Text { "{tab.value("From")} to {tab.value("To")}" }

// The hours at which an element starts and ends, inside a frame that's `hours` tall.
pub fn hours_down(tab: BrowserTab, frame: Str, part: Str, hours: F64) -> List<F64> {
  (outer, inner) = (tab.bounding_box(css(frame)), tab.bounding_box(css(part)))
  [inner.y, inner.y + inner.height].map(y => ((y - outer.y) / outer.height * hours).round())
}

// The hours that each part of a strip stands for, if the whole strip is `hours` long.
pub fn hours_across(tab: BrowserTab, strip: Str, hours: F64) -> List<F64> {
  whole = tab.bounding_box(css(strip)).width
  tab.bounding_boxes(css("{strip} .part")).map(part => (part.width / whole * hours).round())
}
