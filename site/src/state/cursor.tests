import test_tabs { css, wait }
import ../testing/browsing {
  chart_view, cursor_time, measured, open_records, point_at, select_hours,
}
import ../testing/sheets { march_wharf }

with test_tabs

test "playback crosses the chart in twenty seconds, stops at the end, and can start over" {
  tab = open_records(march_wharf)
  tab.set_frame_rate(10)
  tab.click("Play")
  wait(5s)
  expect cursor_time(tab).starts_with("Mon 2 Mar 2026, 05:") and tab.count(css(".boat")) == 1
  wait(10s)
  expect cursor_time(tab) == "Mon 2 Mar 2026, 23:59"
  tab.click("Play")
  wait(1s)
  tab.click("Pause")
  paused_at = cursor_time(tab)
  wait(1s)
  expect cursor_time(tab) == paused_at and paused_at.starts_with("Sun 1 Mar 2026, 0")
}

test "going to a delay stops playback there" {
  tab = open_records(march_wharf)
  tab.click("Play")
  tab.click(css(".delays li:first-child button"))
  wait(1s)
  expect cursor_time(tab) == "Sun 1 Mar 2026, 10:00" and tab.is_visible("Play")
}

test "the keys move the cursor, mark a period and zoom" {
  tab = open_records(march_wharf)
  tab.focus(css("#chart"))
  for key in ["up", "]", "down", "[", "pagedown", "]"] { tab.press(key) }
  expect measured(tab) == "2026-03-01T18:00 to 2026-03-02T18:00"
  for key in ["pageup", "pageup", "+", "escape"] { tab.press(key) }
  expect cursor_time(tab) == "Sun 1 Mar 2026, 00:00" and tab.is_visible("Whole season")
  expect chart_view(tab) == "15000 1440 from 1 Mar"
}

test "the keys reach the minutes between the hours" {
  tab = open_records(march_wharf)
  tab.focus(css("#chart"))
  for key in ["shift+down", "shift+down", "shift+down", "shift+up"] { tab.press(key) }
  expect cursor_time(tab) == "Sun 1 Mar 2026, 18:02"
}

test "Escape during a drag brings back the old period" {
  tab = open_records(march_wharf)
  select_hours(tab, 9.0, 20.0)
  tab.pointer_down()
  point_at(tab, 145.0, 30.0)
  tab.press("escape")
  point_at(tab, 145.0, 40.0)
  tab.pointer_up()
  expect measured(tab) == "2026-03-01T09:00 to 2026-03-01T20:00"
}
