// The dialog's text box: its marks, and getting past it with no pointer.
import json
import test_tabs { BrowserTab, css, open_tab }
import ../testing/browsing { open_records, shown_totals }
import ../testing/sheets { nameless_return, noon, small_sheet }

with test_tabs

fn tab_to(tab: BrowserTab, target: Str) {
  for _ in 0..20 {
    if not tab.is_focused(target) { tab.press("tab") }
  }

  expect tab.is_focused(target)
}

test "records can be pasted, given a cut-off and drawn by keyboard alone" {
  set_time_limit(120s)
  tab = open_tab("/")
  tab_to(tab, "Paste records")
  tab.press("enter")
  expect tab.is_focused("Records")
  tab.paste("Records", small_sheet)

  tab.press("tab")
  expect tab.is_focused("Records up to")
  tab.type("Records up to", noon)
  tab.press("tab")
  tab.press("space")
  expect tab.is_checked("Blank Left means still here")

  tab.press("shift+tab")
  tab.press("shift+tab")
  expect tab.is_focused("Records")
  tab_to(tab, "Draw the season")
  tab.press("enter")

  expect shown_totals(tab)[..4] == ["42 h", "24 h", "23 h", "5 h"]
  expect tab.stored(:local, "wharf")
    == "\{\"own_records\":{json.encode(small_sheet)},\"shows_sample\":false,\"up_to\":\"2025-11-05 12:00\",\"is_blank_still_here\":true}"
}

test "Tab goes through all of the dialog's controls, Shift+Tab comes back, and neither edits" {
  set_time_limit(120s)

  // A code field would indent a selection, or take the spaces off the start of the last line.
  (text, first_key) =
    each(("{nameless_return}\n  Dana", "end"), (small_sheet.replace(",", "\t"), "ctrl+a"))

  tab = open_records(text)
  tab.click("Edit records")
  tab.press(first_key)
  controls =
    tab.count(css("dialog :is(textarea, input:not([type=file]), button:enabled, [tabindex='0'])"))

  var visited = [tab.name_of(css(":focus"))].list()
  for _ in 1..controls {
    tab.press("tab")
    visited.push(tab.name_of(css("dialog :focus")))
  }

  expect Set.of(visited).size == controls
  for name in reverse visited {
    expect tab.name_of(css("dialog :focus")) == name
    tab.press("shift+tab")
  }

  expect not tab.is_focused("Records") and tab.value("Records") == text
}

test "the text has its line numbers, and a mark on a line that's left out" {
  tab = open_records(nameless_return)
  tab.click("Edit records")
  expect tab.count(css("dialog .has-numbers [data-line]")) == 6
  expect tab.count(css("dialog .is-marked")) == 1
    and tab.count(css("[data-line='4'] .is-marked")) == 1
}
