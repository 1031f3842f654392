import test_tabs { becomes_true, css }
import ../testing/browsing { cursor_time, open_records }
import ../testing/sheets { march_wharf, small_sheet }

with test_tabs

test "each stay's hours are listed, with the most boxed in first" {
  tab = open_records(march_wharf)
  expect tab.texts(css(".stays tbody tr:has(button)")) == [
    "Amal 1 Mar 00:00 8 h 0 h 14 h 3 h 25 h 0 h",
    "Dana 1 Mar 04:00 14 h 0 h 6 h 0 h 20 h 0 h",
    "Bahar 1 Mar 06:00 20 h 18 h 0 h 2 h 40 h 20 h",
  ]
  tab.click(css(".stays button", text: "Dana"))
  expect tab.texts(css(".stay-card h3")) == ["Dana"] and cursor_time(tab) == "Sun 1 Mar 2026, 04:00"
}

test "the table and its download follow the period and the search" {
  tab = open_records(march_wharf)
  tab.type("From", "2026-03-02T00:00")
  expect tab.is_visible("2 stays in this period")
  tab.type("From", "2026-03-01T16:30")
  tab.type("Find a boat", "dana")
  expect becomes_true(2s, () => tab.count(css(".stays tbody button")) == 1)
  tab.click("Download")
  expect tab.downloads()[0].body.starts_with("\u{feff}")
  expect tab.downloads()[0].text().lines() == [
    "Boat,Arrived,Left,Departure,Working (h),Waiting (h),Boxed in (h),Idle (h),Total (h),Held others (h)",
    "Dana,2026-03-01 04:00,2026-03-02 00:00,estimated,1.50,0.00,6.00,0.00,7.50,0.00",
  ]
}

test "two boats in her way are each charged in full, and recorded departures say so" {
  // Moti lies outside Amal from 12:00 to 15:00, while Bahar does too.
  tab = open_records("{march_wharf}\nMoti,2026-03-01 12:00,0,3,20,,,2026-03-01 15:00")
  tab.click("Download")
  expect tab.downloads()[0].text().lines()[1..].sorted() == [
    "Amal,2026-03-01 00:00,2026-03-02 01:00,recorded,8.00,0.00,14.00,3.00,25.00,0.00",
    "Bahar,2026-03-01 06:00,2026-03-02 22:00,recorded,20.00,18.00,0.00,2.00,40.00,20.00",
    "Dana,2026-03-01 04:00,2026-03-02 00:00,estimated,14.00,0.00,6.00,0.00,20.00,0.00",
    "Moti,2026-03-01 12:00,2026-03-01 15:00,recorded,0.00,3.00,0.00,0.00,3.00,3.00",
  ]
}

test "a heading sorts the table, and its download too" {
  tab = open_records(small_sheet)
  expect tab.texts(css(".stays tbody button")) == ["Amal", "Bahar"]
  for _ in 0..2 { tab.click(css(".stays th button", showing: "Held others")) }
  expect tab.texts(css(".stays tbody tr:has(button)"))[0]
    == "Bahar 3 Nov 12:00 18 h 24 h 0 h 1 h 43 h 23 h"
  tab.click("Download")
  expect tab.downloads()[0].text().lines()[1]
    == "Bahar,2025-11-03 12:00,2025-11-05 07:00,recorded,18.00,24.00,0.00,1.00,43.00,23.00"
}
