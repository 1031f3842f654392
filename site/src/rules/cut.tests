// A season that's cut: its figures, and what the page shows of the boats that are still here.
import test_tabs { css, role }
import ../records/clock
import ../sample/sample
import ../testing/browsing { cursor_time, hours_down, measured, open_records, shown_flags }
import ../testing/reading { flags, listed, read_records, totals }
import ../testing/sheets { bahar_moving_in, mid_season, noon }
import ./roll_call { roll_call }

test "a boat that leaves at the cut-off has left, and a move then is a later line" {
  book = read_records(bahar_moving_in, cut_off: "2025-11-05 06:00")
  expect book.later_lines() == 1 and listed(book) == ["Bahar waiting 42 h", "Dana working 20 h"]
  expect roll_call(book.season())[0].mooring.row == 2

  sooner = read_records(bahar_moving_in, cut_off: "2025-11-05 05:59")
  expect listed(sooner)[0] == "Amal boxed_in 21 h 59 min by Bahar"
}

const in_the_jam = "2025-12-17 12:00"

test "the sample can be cut in its jam" {
  book = read_records(sample.records(), cut_off: in_the_jam)
  expect book.stays_begun() == 121 and book.later_lines() == 283
  expect flags(book).map(it => it.starts_with("clash")) == [true, true, true]
  expect totals(book) == ["6,420 h 45 min", "2,413 h 15 min", "1,427 h", "431 h 30 min"]
  expect roll_call(book.season()).map(it => it.spell.activity)
    == List.filled(8, Activity.boxed_in)
      + List.filled(8, Activity.waiting)
      + [:working, :working, :idle]
  expect listed(book)[0] == "Kismet boxed_in 80 h 15 min by Dana, Al Fajr, Mansour"
}

test "the book as it stood that day has the same figures, if the box is ticked" {
  var lines: List<Text> = [sample.headings]
  for line in sample.records().lines()[1..] {
    cells = line.split(',').list()
    if cells[1] >= in_the_jam { continue }
    lines.push(
      cells
        .map(it => if clock.parse(it) is not none and it > in_the_jam { "" } else { it })
        .join(",")
    )
  }

  whole = read_records(sample.records(), cut_off: in_the_jam)
  ticked = read_records(lines.join("\n"), cut_off: in_the_jam, is_ticked: true)
  expect totals(ticked) == totals(whole) and listed(ticked) == listed(whole)
  expect ticked.later_lines() == 0

  unticked = read_records(lines.join("\n"), cut_off: in_the_jam)
  expect totals(unticked)[2] == "1,289 h 45 min" and listed(unticked).size == 15
}

const just_before_noon = "Wed 5 Nov 2025, 11:59"

test "the chart ends at the cut-off and marks it, and the cursor opens just before it"
    with test_tabs {
  tab = open_records("{mid_season}\nLulwa,2025-11-05 12:00,300,4,30,,,,", cut_off: noon)
  expect cursor_time(tab) == just_before_noon
    and tab.texts(css(".boat")) == ["Amal", "Bahar", "Dana"]
  expect measured(tab) == "2025-11-03T00:00 to 2025-11-05T12:00"
  expect tab.attribute(css("#chart svg"), "viewBox") == "0 0 15000 3600"
  expect tab.attribute(css(".band.boxed_in"), "d") == "M1000 1920h3000v1680h-3000z"
  expect tab.texts(css(".cut-off")) == ["Records up to 5 Nov 12:00"]
  expect hours_down(tab, "#chart", ".cut-off", 60.0)[1] == 60.0

  tab.focus(css("#chart"))
  tab.press("pagedown")
  expect cursor_time(tab) == just_before_noon
  for key in ["+", "pageup", "pageup"] { tab.press(key) }
  expect tab.count(css(".cut-off")) == 0
}

test "her card, her row and the download say that she's still here, and give no departure"
    with test_tabs {
  tab = open_records(mid_season, cut_off: noon)
  expect tab.texts(css(".stays tbody tr:has(button)"))[0]
    == "Amal 3 Nov 06:00 still here 24 h 0 h 28 h 2 h 54 h 0 h"
  tab.click(css(".stays button", text: "Amal"))
  expect tab.texts(css(".stay-card header")) == ["Amal Arrived 3 Nov 06:00, still here after 54 h"]
  expect tab.texts(css(".spells li")) == ["Idle 2 h", "Working 24 h", "Boxed in 28 h by Bahar"]
  tab.click("Download")
  expect tab.downloads()[0].text().lines()[1..] == [
    "Amal,2025-11-03 06:00,,still here,24.00,0.00,28.00,2.00,54.00,0.00",
    "Bahar,2025-11-03 12:00,,still here,0.00,48.00,0.00,0.00,48.00,28.00",
    "Dana,2025-11-04 06:00,,still here,26.00,0.00,0.00,4.00,30.00,0.00",
  ]
}

test "a recorded departure is given if it's at the cut-off, and not if it's later" with test_tabs {
  (left, line, delay) =
    each(("12:00", "2025-11-05 12:00,recorded", "28 h"), ("12:01", ",still here", "28 h so far"))

  tab = open_records(mid_season.replace("04 08:00,,", "04 08:00,,2025-11-05 {left}"), cut_off: noon)
  tab.click("Download")
  expect tab.downloads()[0].text().lines()[1].starts_with("Amal,2025-11-03 06:00,{line},24.00")
  expect tab.texts(css(".delays button > b")) == [delay]
}

test "a delay says so far only if it's shown running to the cut-off" with test_tabs {
  tab = open_records(mid_season, cut_off: noon)
  expect tab.texts(css(".delays li")) == ["Amal by Bahar 28 h so far 4 Nov 08:00 to 5 Nov 12:00"]
  tab.click(role(:tab, "Waiting"))
  expect tab.texts(css(".delays button > b")) == ["48 h so far"]
  tab.click(role(:tab, "Boxed in"))
  tab.type("To", "2025-11-05T00:00")
  expect tab.texts(css(".delays li")) == ["Amal by Bahar 16 h 4 Nov 08:00 to 5 Nov 00:00"]
}

test "her flags say that she's still here" with test_tabs {
  tab = open_records(
    "{mid_season}\nLulwa,2025-11-05 00:00,60,1,30,,,1,\nAmal,2025-11-20 00:00,10,1",
    cut_off: "2025-11-24 12:01",
  )
  expect shown_flags(tab)[..2]
    == ["Line 3 is kept, but in doubt (Bahar)", "Line 6 is kept, but in doubt (Amal)"]
  notes = tab.texts(css("#flags li span"))
  expect notes[0].contains("more than 504 hours") and notes[0].contains("taken to be still here")
  expect notes[2..] == [
    "She's still here.",
    "5 Nov 00:00 to 5 Nov 01:00",
    "Line 4: Dana, row 1, 60–90 m (still here)",
    "Line 5: Lulwa, row 1, 60–90 m (departure estimated)",
  ]
}

test "a clash after the cut-off isn't listed, and the page doesn't say that there's none"
    with test_tabs {
  tab = open_records("{mid_season}\nLulwa,2025-11-05 12:00,60,1,30,,,,", cut_off: noon)
  expect tab.texts(css(".flag-link, #flags :is(p, li)"))
    == ["Every line was read, and no two boats are in one place before the cut-off."]
}
