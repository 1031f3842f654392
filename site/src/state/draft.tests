// Edits that haven't been drawn yet.
import test_tabs { css, open_tab }
import ../testing/browsing { draw_records, open_records, retype_records, summary }
import ../testing/sheets { intruder, march_summary, march_wharf }

with test_tabs

test "closing the dialog changes nothing, and keeps what was typed" {
  tab = open_records(march_wharf)
  tab.click("Edit records")
  expect tab.value("Records") == march_wharf
  retype_records(tab, march_wharf + intruder)
  tab.click("Close")
  expect summary(tab) == march_summary
  tab.click("Edit records")
  expect tab.value("Records") == march_wharf + intruder
}

test "a dialog that was left open doesn't erase a boat that another tab has added" {
  first = open_records(march_wharf)
  first.click("Edit records")
  draw_records(open_tab("/"), march_wharf + intruder)
  first.click("Draw the season")
  expect summary(first).contains("4 stays")
}

test "when the saved records change, the dialog follows them, or else keeps her edits and warns" {
  set_time_limit(120s)
  (is_edited, is_left_open, is_undo) = (each(false, true), each(false, true), each(false, true))
  tab = open_records(march_wharf)
  draw_records(tab, march_wharf + intruder)
  tab.click("Edit records")
  hers = march_wharf + intruder.replace("Fajr", "Moti")
  if is_edited { retype_records(tab, hers) }
  expect tab.count(css(".outdated")) == 0

  if not is_left_open { tab.click("Close") }
  if is_undo { tab.click("Undo") } else { draw_records(open_tab("/"), march_wharf) }
  if not is_left_open { tab.click("Edit records") }
  expect tab.value("Records") == if is_edited { hers } else { march_wharf }
  expect tab.count(css(".outdated")) == Int(is_edited)

  if is_edited { tab.click("Discard my edits") }
  expect tab.value("Records") == march_wharf and tab.count(css(".outdated")) == 0
}

test "the browser asks before a reload loses edits, and only then" {
  (button, messages) = each(("Close", 1), ("Draw the season", 0))
  tab = open_records(march_wharf)
  tab.click("Edit records")
  retype_records(tab, march_wharf + intruder)
  tab.click(button)
  tab.reload()
  expect tab.browser_messages() == List.filled(messages, "Leave site?")
}

test "edits that a file has replaced can be brought back" {
  tab = open_records(march_wharf)
  tab.click("Edit records")
  retype_records(tab, march_wharf + intruder)
  tab.add_file("list.txt", "text/plain", "a shopping list".bytes)
  tab.drop_files("Records", ["list.txt"])
  expect tab.value("Records") == "a shopping list"
  tab.click("Restore them")
  expect tab.value("Records") == march_wharf + intruder
}

test "whichever button takes her edits away, she can have them back" {
  set_time_limit(120s)
  tab = open_records(march_wharf)
  tab.click("Edit records")
  retype_records(tab, march_wharf + intruder)
  draw_records(open_tab("/"), march_wharf.replace("Amal", "Zafar"))

  tab.add_file("log.csv", "text/csv", march_wharf.bytes)
  button = each("Choose a file", "Discard my edits", "Forget my records")
  if button == "Choose a file" {
    tab.type(css("input[type=file]"), "log.csv")
  } else {
    tab.click(button)
  }

  tab.click("Restore them")
  expect tab.value("Records") == march_wharf + intruder and tab.count(css(".outdated")) == 1
}
