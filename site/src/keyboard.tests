// Using the dialog with no pointer.
import json
import test_tabs { BrowserTab, css, open_tab }
import ./small_wharf { one_page }

with test_tabs

fn tab_to(tab: BrowserTab, target: Str) {
  for _ in 0..20 {
    if not tab.is_focused(target) { tab.press("tab") }
  }

  expect tab.is_focused(target)
}

test "records can be pasted, given a cut-off and drawn by keyboard alone" {
  set_time_limit(120s)
  tab = open_tab("/")
  tab_to(tab, "Paste records")
  tab.press("enter")
  expect tab.is_focused("Records")
  tab.paste("Records", one_page)

  tab.press("tab")
  expect tab.is_focused("Records up to")
  tab.type("Records up to", "2025-11-05 12:00")
  tab.press("tab")
  tab.press("space")
  expect tab.is_checked("Blank Left means still here")

  tab.press("shift+tab")
  tab.press("shift+tab")
  expect tab.is_focused("Records")
  tab_to(tab, "Draw the season")
  tab.press("enter")

  expect tab.texts(css(".totals dd:not(.share)"))[..4] == ["42 h", "24 h", "23 h", "5 h"]
  expect tab.stored(:local, "wharf")
    == "\{\"own_records\":{json.encode(one_page)},\"shows_sample\":false,\"up_to\":\"2025-11-05 12:00\",\"is_blank_still_here\":true}"
}
