// What the page shows of a season that's cut, and of the boats that are still here.
import test_tabs { css, role }
import ./testing/browsing { cursor_time, hours_down, measured, open_records, shown_flags }
import ./testing/sheets { mid_season, noon }

with test_tabs

const last_minute = "Wed 5 Nov 2025, 11:59"

test "the chart ends at the cut-off and marks it, and the cursor opens just before it" {
  tab = open_records("{mid_season}\nLulwa,2025-11-05 12:00,300,4,30,,,,", cut_off: noon)
  expect cursor_time(tab) == last_minute and tab.texts(css(".boat")) == ["Amal", "Bahar", "Dana"]
  expect measured(tab) == "2025-11-03T00:00 to 2025-11-05T12:00"
  expect tab.attribute(css("#chart svg"), "viewBox") == "0 0 15000 3600"
  expect tab.attribute(css(".band.boxed_in"), "d") == "M1000 1920h3000v1680h-3000z"
  expect tab.texts(css(".cut-off")) == ["Records up to 5 Nov 12:00"]
  expect hours_down(tab, "#chart", ".cut-off", 60.0)[1] == 60.0

  tab.focus(css("#chart"))
  tab.press("pagedown")
  expect cursor_time(tab) == last_minute
  for key in ["+", "pageup", "pageup"] { tab.press(key) }
  expect tab.count(css(".cut-off")) == 0
}

test "her card, her row and the download say that she's still here, and give no departure" {
  tab = open_records(mid_season, cut_off: noon)
  expect tab.texts(css(".stays tbody tr:has(button)"))[0]
    == "Amal 3 Nov 06:00 still here 24 h 0 h 28 h 2 h 54 h 0 h"
  tab.click(css(".stays button", text: "Amal"))
  expect tab.texts(css(".stay-card header")) == ["Amal Arrived 3 Nov 06:00, still here after 54 h"]
  expect tab.texts(css(".spells li")) == ["Idle 2 h", "Working 24 h", "Boxed in 28 h by Bahar"]
  tab.click("Download")
  expect tab.downloads()[0].text().lines()[1..] == [
    "Amal,2025-11-03 06:00,,still here,24.00,0.00,28.00,2.00,54.00,0.00",
    "Bahar,2025-11-03 12:00,,still here,0.00,48.00,0.00,0.00,48.00,28.00",
    "Dana,2025-11-04 06:00,,still here,26.00,0.00,0.00,4.00,30.00,0.00",
  ]
}

test "a recorded departure is given if it's at the cut-off, and not if it's later" {
  (left, line, delay) =
    each(("12:00", "2025-11-05 12:00,recorded", "28 h"), ("12:01", ",still here", "28 h so far"))

  tab = open_records(mid_season.replace("04 08:00,,", "04 08:00,,2025-11-05 {left}"), cut_off: noon)
  tab.click("Download")
  expect tab.downloads()[0].text().lines()[1].starts_with("Amal,2025-11-03 06:00,{line},24.00")
  expect tab.texts(css(".delays button > b")) == [delay]
}

test "a delay says so far only if it's shown running to the cut-off" {
  tab = open_records(mid_season, cut_off: noon)
  expect tab.texts(css(".delays li")) == ["Amal by Bahar 28 h so far 4 Nov 08:00 to 5 Nov 12:00"]
  tab.click(role(:tab, "Waiting"))
  expect tab.texts(css(".delays button > b")) == ["48 h so far"]
  tab.click(role(:tab, "Boxed in"))
  tab.type("To", "2025-11-05T00:00")
  expect tab.texts(css(".delays li")) == ["Amal by Bahar 16 h 4 Nov 08:00 to 5 Nov 00:00"]
}

test "her flags say that she's still here" {
  tab = open_records(
    "{mid_season}\nLulwa,2025-11-05 00:00,60,1,30,,,1,\nAmal,2025-11-20 00:00,10,1",
    cut_off: "2025-11-24 12:01",
  )
  expect shown_flags(tab)[..2]
    == ["Line 3 is kept, but in doubt (Bahar)", "Line 6 is kept, but in doubt (Amal)"]
  notes = tab.texts(css("#flags li span"))
  expect notes[0].contains("more than 504 hours") and notes[0].contains("taken to be still here")
  expect notes[2..] == [
    "She's still here.",
    "5 Nov 00:00 to 5 Nov 01:00",
    "Line 4: Dana, row 1, 60–90 m (still here)",
    "Line 5: Lulwa, row 1, 60–90 m (departure estimated)",
  ]
}

test "a clash after the cut-off isn't listed, and the page doesn't say that there's none" {
  tab = open_records("{mid_season}\nLulwa,2025-11-05 12:00,60,1,30,,,,", cut_off: noon)
  expect tab.texts(css(".flag-link, #flags :is(p, li)"))
    == ["Every line was read, and no two boats are in one place before the cut-off."]
}
