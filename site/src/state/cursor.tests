import test_tabs { css, wait }
import ../testing/browsing { cursor_time, open_records }
import ../testing/sheets { march_wharf }

with test_tabs

test "playback crosses the chart in twenty seconds, stops at the end, and can start over" {
  tab = open_records(march_wharf)
  tab.set_frame_rate(10)
  tab.click("Play")
  wait(5s)
  expect cursor_time(tab).starts_with("Mon 2 Mar 2026, 05:") and tab.count(css(".boat")) == 1
  wait(10s)
  expect cursor_time(tab) == "Mon 2 Mar 2026, 23:59"
  tab.click("Play")
  wait(1s)
  tab.click("Pause")
  paused_at = cursor_time(tab)
  wait(1s)
  expect cursor_time(tab) == paused_at and paused_at.starts_with("Sun 1 Mar 2026, 0")
}

test "going to a delay stops playback there" {
  tab = open_records(march_wharf)
  tab.click("Play")
  tab.click(css(".delays li:first-child button"))
  wait(1s)
  expect cursor_time(tab) == "Sun 1 Mar 2026, 10:00" and tab.is_visible("Play")
}
