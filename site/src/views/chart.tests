import test_tabs { css }
import ../testing/browsing { hours_down, open_records, select_hours }
import ../testing/sheets { intruder, march_wharf }

with test_tabs

test "the chart draws each spell at its place and time" {
  tab = open_records(march_wharf)
  expect tab.attribute(css("#chart svg"), "viewBox") == "0 0 15000 2880"
  expect tab.attribute(css(".band.boxed_in"), "d")
    == "M1000 600h3000v840h-3000zM6000 1080h3000v360h-3000z"
  expect tab.attribute(css(".band.waiting"), "d") == "M4350 360h1300v1080h-1300z"

  // Bahar's two-hour stop is too short to hold her name.
  expect tab.texts(css("#chart .name")) == ["Amal", "Dana", "Bahar"]
  expect tab.texts(css(".time-axis span"))[..5] == ["1 Mar", "06:00", "12:00", "18:00", "2 Mar"]
  expect tab.attribute(css(".clash-mark"), "d") == ""
}

test "a clash is hatched, and both boats are drawn where the records put them" {
  tab = open_records(march_wharf + intruder)
  expect tab.attribute(css(".clash-mark"), "d") == "M8500 240h500v120h-500z"
  working = tab.attribute(css(".band.working"), "d") else ""
  expect working.contains("M8500 60h2000v300") and working.contains("M6000 240h3000v840")
}

test "one boat in two places is hatched in both" {
  tab = open_records("{march_wharf}\nAmal,2026-03-01 01:00,110,1,30,,,2026-03-01 03:00")
  expect tab.attribute(css(".clash-mark"), "d")
    == "M1000 60h3000v120h-3000zM11000 60h3000v120h-3000z"
}

test "the overview marks each time that has a clash, and joins those that overlap" {
  // Each of these lies on Amal, and on nobody else.
  tab = open_records(
    march_wharf
      + "\nFajr,2026-03-01 02:00,10,1,10,,,2026-03-01 08:00"
      + "\nMoti,2026-03-01 04:00,20,1,10,,,2026-03-01 06:00"
      + "\nNajm,2026-03-01 12:00,10,1,10,,,2026-03-01 15:00"
  )

  whole = tab.bounding_box(css(".overview"))
  edges = tab.bounding_boxes(css(".overview .flag")).flat_map(it => [it.y, it.y + it.height])
  expect edges.map(y => ((y - whole.y) / whole.height * 48.0).round()) == [2.0, 8.0, 12.0, 15.0]
}

test "an outer boat's whole length is outlined" {
  expect open_records(march_wharf).attribute(css(".outline"), "d") == "M3000 360h4000v1080h-4000z"
}

test "the cursor and the period are marked at their times, on the chart and in the overview" {
  tab = open_records(march_wharf)
  select_hours(tab, 12.0, 20.0)
  tab.click("Zoom in")  // The chart now shows 24 hours from 09:00.
  expect hours_down(tab, "#chart", ".cursor", 24.0) == [9.0, 9.0]
  expect hours_down(tab, "#chart", ".selection", 24.0) == [3.0, 11.0]
  expect hours_down(tab, ".overview", ".window", 48.0) == [9.0, 33.0]
  expect hours_down(tab, ".overview", ".measured", 48.0) == [12.0, 20.0]
}
