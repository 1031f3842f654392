import test_tabs { BrowserTab, css }
import ../sample/sample
import ../testing/browsing { cursor_time, open_records }
import ../testing/sheets { march_wharf, mid_season, noon }

with test_tabs

fn shown_rows(tab: BrowserTab) -> List<Text> { tab.texts(css(".roll-call tbody tr:has(button)")) }

test "each boat that's still here is listed, whatever the period, but not for the sample" {
  set_time_limit(120s)
  tab = open_records(mid_season, cut_off: noon)
  expected: List<Text> = [
    "Amal 1 10–40 m Boxed in 28 h Bahar",
    "Bahar 2 15–45 m Waiting for the quay 48 h",
    "Dana 1 60–90 m Working 26 h",
  ]
  expect shown_rows(tab) == expected
  tab.type("To", "2025-11-03T07:00")
  expect tab.is_visible("1 stay in this period") and shown_rows(tab) == expected
  tab.click("Sample season")
  expect tab.count(css(".roll-call, .cut-off")) == 0
}

test "choosing a boat follows her stay" {
  tab = open_records(mid_season, cut_off: noon)
  tab.click(css(".roll-call button", text: "Dana"))
  expect tab.texts(css(".stay-card h3, .boat[aria-pressed=true]")) == ["Dana", "Dana"]
  expect cursor_time(tab) == "Tue 4 Nov 2025, 10:00"
}

test "it says so if nobody is here" {
  tab = open_records(march_wharf, cut_off: "2026-03-02 22:00")
  expect tab.texts(css(".roll-call p")) == ["No boat is still here at 2 Mar 22:00."]
  expect shown_rows(tab) == [] and cursor_time(tab) == "Mon 2 Mar 2026, 21:59"
}

test "the sample's jam is listed, and fits a laptop and a phone" {
  tab = open_records(sample.records(), cut_off: "2025-12-17 12:00")
  expect tab.has_text(css(".roll-call p"), "19 boats in the last minute before 17 Dec 12:00")
  expect shown_rows(tab)[0].starts_with("Kismet ")
    and shown_rows(tab)[0].ends_with("Boxed in 80 h 15 min Dana, Al Fajr, Mansour")
  expect not tab.overflows_horizontally(
    css(".roll-table, .roll-table td, .stay-table, .stay-table td")
  )
  tab.resize(360, 740)
  expect not tab.overflows_horizontally(css("html"))
}
