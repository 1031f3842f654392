import test_tabs { css }
import ../testing/browsing { click_at, cursor_time, open_records, point_at }
import ../testing/sheets { intruder, march_wharf }

with test_tabs

test "the page opens at the worst moment, and says who's in whose way" {
  tab = open_records(march_wharf)
  expect cursor_time(tab) == "Sun 1 Mar 2026, 18:00"
  expect tab.texts(css(".key li"))
    == ["Working 0", "Waiting for the quay 1", "Boxed in 2", "Idle 0"]
  expect tab.is_visible("Amal, row 1, 10–40 m. Boxed in by Bahar.")
  expect tab.is_visible("Bahar, row 2, 30–70 m. Waiting for the quay.")
}

test "a boat is drawn to scale, over her place on the chart, and outside the inner row" {
  tab = open_records(march_wharf)
  chart = tab.bounding_box(css("#chart"))
  inner = tab.bounding_box(css(".boat", text: "Amal"))
  outer = tab.bounding_box(css(".boat", text: "Bahar"))
  expect ((outer.x - chart.x) / chart.width * 150.0).round() == 30.0
  expect (outer.width / chart.width * 150.0).round() == 40.0
  expect (outer.y + outer.height - inner.y).abs() < 1.0
}

test "the cursor follows the pointer, and goes back to where it was last pinned" {
  tab = open_records(march_wharf)
  click_at(tab, 145.0, 5.0)
  expect tab.texts(css(".boat")) == ["Amal", "Dana"]
  point_at(tab, 145.0, 47.0)
  expect cursor_time(tab) == "Mon 2 Mar 2026, 23:00"
  expect tab.is_visible("No boat is moored here at this moment.")
  tab.hover(css("h1"))
  expect cursor_time(tab) == "Sun 1 Mar 2026, 05:00"
}

test "two boats in one place are both drawn, and marked while they clash" {
  tab = open_records(march_wharf + intruder)
  point_at(tab, 145.0, 5.0)
  expect tab.texts(css(".boat.flagged")) == ["Fajr", "Dana"]
  point_at(tab, 145.0, 3.0)
  expect tab.count(css(".boat.flagged")) == 0
}
