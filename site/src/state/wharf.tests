// Saving the records, and undoing a change to them.
import test_tabs { css, open_tab }
import ../testing/browsing { chart_view, draw_records, measured, open_records, summary }
import ../testing/sheets { intruder, march_summary, march_wharf }

with test_tabs

test "pasted records start a fresh view, and are kept through the sample and a reload" {
  tab = open_tab("/")
  tab.type("From", "2026-01-01T00:00")
  tab.type("Quay from", "100")
  tab.click(css(".delays li:first-child button"))
  draw_records(tab, march_wharf.replace(",", "\t"))
  expect summary(tab) == march_summary and chart_view(tab) == "15000 2880 from 1 Mar"
  expect measured(tab) == "2026-03-01T00:00 to 2026-03-03T00:00"

  tab.click("Sample season")
  expect summary(tab).starts_with("A made-up season")
  expect tab.is_visible("Whole season") and tab.is_visible("Time runs down.")
  tab.reload()
  tab.click("My records")
  expect summary(tab) == march_summary
}

test "replacing or forgetting the records can be undone" {
  tab = open_records(march_wharf)
  draw_records(tab, march_wharf + intruder)
  expect summary(tab).contains("4 stays")
  tab.click("Undo")
  tab.click("Edit records")
  expect tab.value("Records") == march_wharf
  tab.click("Forget my records")
  expect tab.stored(:local, "wharf")?.contains("Amal") == false and tab.is_visible("Paste records")
  tab.click("Undo")
  expect summary(tab) == march_summary
}

test "two tabs show the same records, and one can't undo the other's change" {
  first = open_records(march_wharf)
  second = open_tab("/")
  draw_records(first, march_wharf + intruder)
  expect summary(second).contains("4 stays") and first.is_visible("Undo")
  draw_records(second, march_wharf.replace("Amal", "Zafar"))
  expect summary(first) == march_summary and not first.is_visible("Undo")
}

test "the season is drawn even if the browser has no room to save it" {
  tab = open_tab("/")
  tab.set_storage_full(true)
  draw_records(tab, march_wharf)
  expect summary(tab) == march_summary
}
