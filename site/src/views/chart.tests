import test_tabs { css }
import ../small_wharf { hours_down, intruder, open_records, records, select_hours }

with test_tabs

test "the chart draws each spell at its place and time" {
  tab = open_records(records)
  expect tab.attribute(css("#chart svg"), "viewBox") == "0 0 15000 2880"
  expect tab.attribute(css(".band.boxed_in"), "d")
    == "M1000 600h3000v840h-3000zM6000 1080h3000v360h-3000z"
  expect tab.attribute(css(".band.waiting"), "d") == "M4350 360h1300v1080h-1300z"

  // Bahar's two-hour stop is too short to hold her name.
  expect tab.texts(css("#chart .name")) == ["Amal", "Dana", "Bahar"]
  expect tab.texts(css(".time-axis span"))[..5] == ["1 Mar", "06:00", "12:00", "18:00", "2 Mar"]
  expect tab.count(css(".clash-mark")) == 0
}

test "a clash is hatched, and both boats are drawn where the records put them" {
  tab = open_records(records + intruder)
  (chart, mark) = (tab.bounding_box(css("#chart")), tab.bounding_box(css(".clash-mark")))
  expect [mark.x - chart.x, mark.width].map(it => (it / chart.width * 150.0).round()) == [85.0, 5.0]
  expect [mark.y - chart.y, mark.height].map(it => (it / chart.height * 48.0).round()) == [4.0, 2.0]
  working = tab.attribute(css(".band.working"), "d") else ""
  expect working.contains("M8500 60h2000v300") and working.contains("M6000 240h3000v840")
}

test "one boat in two places is hatched in both" {
  tab = open_records("{records}\nAmal,2026-03-01 01:00,110,1,30,,,2026-03-01 03:00")
  chart = tab.bounding_box(css("#chart"))
  marks = tab.bounding_boxes(css(".clash-mark"))
  expect marks.map(mark => ((mark.x - chart.x) / chart.width * 150.0).round()) == [10.0, 110.0]
}

test "an outer boat's whole length is outlined" {
  expect open_records(records).attribute(css(".outline"), "d") == "M3000 360h4000v1080h-4000z"
}

test "the cursor and the period are marked at their times, on the chart and in the overview" {
  tab = open_records(records)
  select_hours(tab, 12.0, 20.0)
  tab.click("Zoom in")  // The chart now shows 24 hours from 09:00.
  expect hours_down(tab, "#chart", ".cursor", 24.0) == [9.0, 9.0]
  expect hours_down(tab, "#chart", ".selection", 24.0) == [3.0, 11.0]
  expect hours_down(tab, ".overview", ".window", 48.0) == [9.0, 33.0]
  expect hours_down(tab, ".overview", ".measured", 48.0) == [12.0, 20.0]
}
