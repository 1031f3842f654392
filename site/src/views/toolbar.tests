import test_tabs { css }
import ../testing/browsing { chart_view, cursor_time, open_records }
import ../testing/sheets { march_wharf }

with test_tabs

test "the buttons zoom about the cursor, and stop at their limits" {
  tab = open_records(march_wharf)
  expect tab.is_disabled("Zoom out")
  tab.click("Zoom in")
  expect chart_view(tab) == "15000 1440 from 09:00"
  tab.click("Zoom in")
  tab.click("Zoom in")
  expect chart_view(tab) == "15000 360 from 16:00" and tab.is_disabled("Zoom in")
  tab.click("Fit season")
  expect chart_view(tab) == "15000 2880 from 1 Mar"
}

test "a pinch zooms, and keeps what's under the fingers there" {
  tab = open_records(march_wharf)
  quarter = tab.bounding_box(css("#chart")).height / 4.0
  tab.finger_down(css("#chart"), 300.0, quarter)
  tab.finger_down(css("#chart"), 300.0, 2.0 * quarter, finger: 2)
  tab.finger_move(css("#chart"), 300.0, 3.0 * quarter, finger: 2)
  tab.finger_up(finger: 2)
  tab.finger_up()
  tab.point_at(css("#chart"), 300.0, quarter)
  expect cursor_time(tab) == "Sun 1 Mar 2026, 12:00"
  tab.point_at(css("#chart"), 300.0, 3.0 * quarter)
  expect cursor_time(tab) == "Mon 2 Mar 2026, 00:00"
}

test "the wheel moves through time" {
  tab = open_records(march_wharf)
  tab.click("Zoom in")
  tab.scroll_by(css("#chart"), 0.0, 2000.0)
  expect chart_view(tab) == "15000 1440 from 2 Mar"
}

test "dragging in the overview moves the chart and the cursor, until it's let go" {
  tab = open_records(march_wharf)
  tab.click("Zoom in")
  strip = tab.bounding_box(css(".overview"))
  tab.point_at(css(".overview"), 10.0, 5.0)
  tab.pointer_down()
  expect chart_view(tab) == "15000 1440 from 1 Mar"
  tab.point_at(css(".overview"), 10.0, strip.height + 30.0)
  tab.pointer_up()
  tab.point_at(css(".overview"), 10.0, 5.0)
  expect chart_view(tab) == "15000 1440 from 2 Mar" and cursor_time(tab) == "Mon 2 Mar 2026, 23:59"
}

test "the overview has a bar for each half hour in which a boat was boxed in" {
  bars = open_records(march_wharf).attribute(css(".bars.boxed_in"), "d") else ""
  expect bars.starts_with("M0 20h30v1") and bars.ends_with("M0 47h60v1h-60z")
}

test "the chart can be narrowed to part of the quay, or to one row" {
  tab = open_records(march_wharf)
  tab.type("Quay from", "50")
  expect chart_view(tab) == "10000 2880 from 1 Mar" and tab.texts(css(".boat")) == ["Dana", "Bahar"]
  tab.type("Rows on the chart", "Row 2 only")
  expect tab.attribute(css(".band"), "d") == "M-2000 360h4000v1080h-4000z"
  tab.type("Rows on the chart", "All rows")
  expect tab.count(css(".band")) == 4
}
