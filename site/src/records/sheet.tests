// The dialog's two settings, which are edits like the text.
import test_tabs { BrowserTab, css, open_tab }
import ../testing/browsing { open_records, paste_records, shown_totals, summary }
import ../testing/sheets { mid_season, noon }

with test_tabs

const cut_off_field = "Records up to"
const tick_box = "Blank Left means still here"
const summary_at_noon = "Your records: 3 stays, from 3 Nov 2025 up to Wed 5 Nov 2025, 12:00"

fn is_at_noon(tab: BrowserTab) -> Bool {
  summary(tab) == summary_at_noon and shown_totals(tab) == ["50 h", "48 h", "28 h", "6 h", "132 h"]
}

fn settings(tab: BrowserTab) -> (Text, Bool) {
  (tab.value(cut_off_field), tab.is_checked(tick_box))
}

test "the dialog previews the cut-off, and it and the totals count the later lines" {
  set_time_limit(120s)
  tab = paste_records("{mid_season}\nLulwa,2025-11-05 12:00,60,1,30,,,,")
  expect tab.texts(css(".preview .danger")).map(it => it.contains("“{cut_off_field}”"))
    == [true, true, true]
  tab.type(cut_off_field, each(noon, " 5/11/2025\u{a0}12:00 PM"))
  later = "1 later line ties up at or after the cut-off."
  expect tab.texts(css(".preview p"))
    == ["Read 3 stays, from 3 Nov 2025 up to Wed 5 Nov 2025, 12:00.", later]
  tab.click("Draw the season")
  expect is_at_noon(tab) and tab.texts(css(".period p, .flag-link")) == [later]
}

test "it can't be drawn if the cut-off is half typed, or no stay begins before it" {
  set_time_limit(120s)
  tab = paste_records(mid_season)
  for (typed, reason) in [
    ("2025-11-05", "“Records up to” needs a whole date and time"),
    ("2025-11-05 12:0", "“Records up to” needs a whole date and time"),
    ("2025-11-03 06:00", "No stay begins before Mon 3 Nov 2025, 06:00."),
  ] {
    tab.type(cut_off_field, typed)
    expect tab.is_disabled("Draw the season")
      and tab.texts(css(".preview p"))[0].starts_with(reason)
  }

  tab.type(cut_off_field, "2025-11-03 06:01")
  tab.click("Draw the season")
  expect tab.texts(css(".sum dd")) == ["1 min"]
}

test "the tick counts only with a cut-off, and is saved" {
  set_time_limit(120s)
  tab = paste_records("{mid_season}\nBahar,2025-11-05 06:00,100,1")
  tab.click(tick_box)
  expect tab.is_visible("The tick counts only with a time in “Records up to”.")
  tab.click("Draw the season")
  expect shown_totals(tab)[..4] == ["24 h", "0 h", "0 h", "2 h"]
  tab.reload()
  tab.click("Edit records")
  tab.type(cut_off_field, noon)
  tab.click("Draw the season")

  // Amal and Bahar are each idle for the last six hours.
  expect shown_totals(tab)[..4] == ["50 h", "42 h", "22 h", "18 h"]
}

test "the cut-off is kept through a reload and the sample, which has none" {
  set_time_limit(120s)
  tab = paste_records(mid_season)
  tab.type(cut_off_field, noon)
  tab.click("Draw the season")
  tab.reload()
  expect is_at_noon(tab)
  tab.click("Sample season")
  expect shown_totals(tab)[2] == "4,623 h 30 min" and not summary(tab).contains("up to")
  tab.click("My records")
  expect is_at_noon(tab)
}

test "records that were saved before there were settings have neither" {
  tab = open_records(mid_season)
  expect summary(tab) == "Your records: 1 stay, 3 Nov 2025 to 4 Nov 2025"
  tab.click("Edit records")
  expect settings(tab) == ("", false)
}

test "a change to just a setting starts a fresh view, and can be undone" {
  set_time_limit(120s)
  tab = open_records(mid_season, cut_off: noon)
  tab.type("From", "2025-11-04T00:00")
  tab.click("Edit records")
  if each(true, false) { tab.type(cut_off_field, "2025-11-06 12:00") } else { tab.click(tick_box) }
  tab.click("Draw the season")
  expect tab.is_visible("Whole season")
  tab.click("Undo")
  expect is_at_noon(tab)
  tab.click("Edit records")
  expect settings(tab) == (noon, false)
}

test "the settings are forgotten with the records, and come back with Undo" {
  tab = open_records(mid_season, cut_off: noon)
  tab.click("Edit records")
  tab.click("Forget my records")
  expect tab.stored(:local, "wharf")?.contains("2025") == false
  tab.click("Paste records")
  expect settings(tab) == ("", false)
  tab.click("Close")
  tab.click("Undo")
  expect is_at_noon(tab)
}

test "a setting that isn't drawn is kept, guarded, and not lost to another tab's change" {
  set_time_limit(120s)
  tab = open_records(mid_season, cut_off: noon)
  tab.click("Edit records")
  tab.type(cut_off_field, "2025-11-0")
  tab.click("Close")
  expect is_at_noon(tab)

  other = open_tab("/")
  other.click("Edit records")
  other.click(tick_box)
  other.click("Draw the season")
  tab.click("Edit records")
  expect settings(tab) == ("2025-11-0", false)
  tab.click("Discard my edits")
  expect settings(tab) == (noon, true)
  tab.click("Restore them")
  expect settings(tab) == ("2025-11-0", false)
  tab.reload()
  expect tab.browser_messages() == ["Leave site?"]
}

test "the sample replaces just the text, and can then be cut" {
  set_time_limit(120s)
  tab = open_tab("/")
  tab.click("Paste records")
  tab.type(cut_off_field, "2025-12-17 12:00")
  tab.click("Start from the sample")
  expect tab.count(css(".toast")) == 0
  tab.click("Draw the season")
  expect summary(tab).contains(": 121 stays,") and shown_totals(tab)[2] == "1,427 h"
  expect tab.texts(css(".flag-link, .later-lines"))
    == ["3 flags", "283 later lines tie up at or after the cut-off."]
}

test "a saved cut-off that can't be drawn says why" {
  (saved, reason) =
    each(("soon", "needs a whole date and time"), ("2025-11-01 00:00", "No stay begins"))
  tab = open_records(mid_season, cut_off: saved)
  expect tab.has_text(css(".refusal"), reason) and tab.count(css(".totals")) == 0
}
