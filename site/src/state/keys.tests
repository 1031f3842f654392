// The keys that work while the chart has the focus.
import test_tabs { css }
import ../testing/browsing {
  chart_view, cursor_time, measured, open_records, point_at, select_hours,
}
import ../testing/sheets { march_wharf, small_sheet }

with test_tabs

test "the keys move the cursor, mark a period and zoom" {
  tab = open_records(march_wharf)
  tab.focus(css("#chart"))
  for key in ["up", "]", "down", "[", "pagedown", "]"] { tab.press(key) }
  expect measured(tab) == "2026-03-01T18:00 to 2026-03-02T18:00"
  for key in ["pageup", "pageup", "+", "escape"] { tab.press(key) }
  expect cursor_time(tab) == "Sun 1 Mar 2026, 00:00" and tab.is_visible("Whole season")
  expect chart_view(tab) == "15000 1440 from 1 Mar"
}

test "the keys reach the minutes between the hours" {
  tab = open_records(march_wharf)
  tab.focus(css("#chart"))
  for key in ["shift+down", "shift+down", "shift+down", "shift+up"] { tab.press(key) }
  expect cursor_time(tab) == "Sun 1 Mar 2026, 18:02"
}

test "Escape during a drag brings back the old period" {
  tab = open_records(march_wharf)
  select_hours(tab, 9.0, 20.0)
  tab.pointer_down()
  point_at(tab, 145.0, 30.0)
  tab.press("escape")
  point_at(tab, 145.0, 40.0)
  tab.pointer_up()
  expect measured(tab) == "2026-03-01T09:00 to 2026-03-01T20:00"
}

test "=, - and 0 zoom, and Space plays and pauses" {
  tab = open_records(small_sheet)
  tab.focus(css("#chart"))
  expect chart_view(tab).starts_with("15000 {72 * 60} ")
  for (key, hours) in [("=", 36), ("=", 18), ("-", 36), ("0", 72)] {
    tab.press(key)
    expect chart_view(tab).starts_with("15000 {hours * 60} ")
  }

  tab.press("space")
  expect tab.texts(css(".play")) == ["Pause"]
  tab.press("space")
  expect tab.texts(css(".play")) == ["Play"]
}
