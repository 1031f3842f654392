import test_tabs { BrowserTab, css, open_tab }
import ../testing/browsing { chart_view, measured, open_records, summary }
import ../testing/sheets { intruder, march_wharf }

with test_tabs

const three_stays = "Your records: 3 stays, 1 Mar 2026 to 2 Mar 2026"

fn enter(tab: BrowserTab, text: Str) {
  tab.type("Records", "")
  tab.paste("Records", text)
}

fn replace_with(tab: BrowserTab, text: Str) {
  tab.click(css(".masthead .primary"))
  enter(tab, text)
  tab.click("Draw the season")
}

test "pasted records start a fresh view, and are kept through the sample and a reload" {
  tab = open_tab("/")
  tab.type("From", "2026-01-01T00:00")
  tab.type("Quay from", "100")
  tab.click(css(".delays li:first-child button"))
  replace_with(tab, march_wharf.replace(",", "\t"))
  expect summary(tab) == three_stays and chart_view(tab) == "15000 2880 from 1 Mar"
  expect measured(tab) == "2026-03-01T00:00 to 2026-03-03T00:00"

  tab.click("Sample season")
  expect summary(tab).starts_with("A made-up season")
  expect tab.is_visible("Whole season") and tab.is_visible("Time runs down.")
  tab.reload()
  tab.click("My records")
  expect summary(tab) == three_stays
}

test "the dialog says what it can't read before anything is drawn" {
  tab = open_records(march_wharf)
  tab.click("Edit records")
  enter(tab, "a shopping list")
  expect tab.has_text(css(".preview"), "Line 1: The first line has to name the columns.")
  expect tab.is_disabled("Draw the season")
  enter(tab, "{march_wharf}\nFajr,2026-03-01 01:00,85,outer,20")
  expect tab.texts(css(".preview p")) == [
    "Read 3 stays, from 1 Mar 2026 to 2 Mar 2026.",
    "Line 7: Row should be a whole number from 1, against the quay, to 20, not “outer”.",
    "1 line will be left out, and listed under Flagged records.",
  ]
}

test "closing the dialog changes nothing, and keeps what was typed" {
  tab = open_records(march_wharf)
  tab.click("Edit records")
  expect tab.value("Records") == march_wharf
  enter(tab, march_wharf + intruder)
  tab.click("Close")
  expect summary(tab) == three_stays
  tab.click("Edit records")
  expect tab.value("Records") == march_wharf + intruder
}

test "replacing or forgetting the records can be undone" {
  tab = open_records(march_wharf)
  replace_with(tab, march_wharf + intruder)
  expect summary(tab).contains("4 stays")
  tab.click("Undo")
  tab.click("Edit records")
  expect tab.value("Records") == march_wharf
  tab.click("Forget my records")
  expect tab.stored(:local, "wharf")?.contains("Amal") == false and tab.is_visible("Paste records")
  tab.click("Undo")
  expect summary(tab) == three_stays
}

test "two tabs show the same records, and one can't undo the other's change" {
  first = open_records(march_wharf)
  second = open_tab("/")
  replace_with(first, march_wharf + intruder)
  expect summary(second).contains("4 stays") and first.is_visible("Undo")
  replace_with(second, march_wharf.replace("Amal", "Zafar"))
  expect summary(first) == three_stays and not first.is_visible("Undo")
}

test "a dropped file is read, unless it isn't text" {
  tab = open_tab("/")
  tab.click("Paste records")
  tab.add_file("log.csv", "text/csv", "\u{feff}{march_wharf.replace("\n", "\r\n")}".bytes)
  tab.add_file("log.xlsx", "application/zip", [0x50, 0x4b, 0xff, 0xfe])
  tab.drop_files("Records", ["log.csv"])
  tab.drop_files("Records", ["log.xlsx"])
  expect tab.has_text(css(".toast"), "That file isn't text.")
  tab.click("Draw the season")
  expect summary(tab) == three_stays
}

test "the season is drawn even if the browser has no room to save it" {
  tab = open_tab("/")
  tab.set_storage_full(true)
  replace_with(tab, march_wharf)
  expect summary(tab) == three_stays
}

test "the note on Left gives each way that an estimated stay ends" {
  tab = open_records(march_wharf)
  tab.click("Edit records")
  for way in [
    "nothing lies outside her",
    "another boat ties up in her row and overlaps her",
    "she ties up on another stay",
  ] {
    expect tab.has_text(css(".column-guide"), way)
  }
}

test "a dialog that was left open doesn't erase a boat that another tab has added" {
  first = open_records(march_wharf)
  first.click("Edit records")
  replace_with(open_tab("/"), march_wharf + intruder)
  first.click("Draw the season")
  expect summary(first).contains("4 stays")
}

test "when the saved records change, the dialog follows them, or else keeps her edits and warns" {
  set_time_limit(120s)
  (has_edits, is_left_open, is_undo) = (each(false, true), each(false, true), each(false, true))
  tab = open_records(march_wharf)
  replace_with(tab, march_wharf + intruder)
  tab.click("Edit records")
  edited = march_wharf + intruder.replace("Fajr", "Moti")
  if has_edits { enter(tab, edited) }
  expect tab.count(css(".outdated")) == 0

  if not is_left_open { tab.click("Close") }
  if is_undo { tab.click("Undo") } else { replace_with(open_tab("/"), march_wharf) }
  if not is_left_open { tab.click("Edit records") }
  expect tab.value("Records") == if has_edits { edited } else { march_wharf }
  expect tab.count(css(".outdated")) == Int(has_edits)

  if has_edits { tab.click("Discard my edits") }
  expect tab.value("Records") == march_wharf and tab.count(css(".outdated")) == 0
}

test "the browser asks before a reload loses edits, and only then" {
  (button, messages) = each(("Close", 1), ("Draw the season", 0))
  tab = open_records(march_wharf)
  tab.click("Edit records")
  enter(tab, march_wharf + intruder)
  tab.click(button)
  tab.reload()
  expect tab.browser_messages() == List.filled(messages, "Leave site?")
}

test "edits that a file has replaced can be brought back" {
  tab = open_records(march_wharf)
  tab.click("Edit records")
  enter(tab, march_wharf + intruder)
  tab.add_file("list.txt", "text/plain", "a shopping list".bytes)
  tab.drop_files("Records", ["list.txt"])
  expect tab.value("Records") == "a shopping list"
  tab.click("Restore them")
  expect tab.value("Records") == march_wharf + intruder
}

test "whichever button takes her edits away, she can have them back" {
  set_time_limit(120s)
  tab = open_records(march_wharf)
  tab.click("Edit records")
  enter(tab, march_wharf + intruder)
  replace_with(open_tab("/"), march_wharf.replace("Amal", "Zafar"))

  tab.add_file("log.csv", "text/csv", march_wharf.bytes)
  button = each("Choose a file", "Discard my edits", "Forget my records")
  if button == "Choose a file" {
    tab.type(css("input[type=file]"), "log.csv")
  } else {
    tab.click(button)
  }

  tab.click("Restore them")
  expect tab.value("Records") == march_wharf + intruder and tab.count(css(".outdated")) == 1
}
