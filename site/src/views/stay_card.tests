import test_tabs { css }
import ../testing/browsing { click_at, cursor_time, hours_across, open_records }
import ../testing/sheets { march_wharf }

with test_tabs

test "a click on the chart tells the story of the boat that's drawn there" {
  tab = open_records(march_wharf)
  click_at(tab, 20.0, 12.0)
  expect tab.texts(css(".stay-card header")) == ["Amal 1 Mar 00:00 to 2 Mar 01:00, 25 h in all"]
  expect tab.texts(css(".spells li"))
    == ["Idle 2 h", "Working 8 h", "Boxed in 14 h by Bahar", "Idle 1 h"]
  expect hours_across(tab, ".stay-card .strip", 25.0) == [2.0, 8.0, 14.0, 1.0]
  tab.click("Boxed in 14 h by Bahar")
  expect cursor_time(tab) == "Sun 1 Mar 2026, 10:00"

  click_at(tab, 50.0, 12.0)
  expect tab.texts(css(".spells li")) == ["Waiting for the quay 18 h", "Idle 2 h", "Working 20 h"]
  expect tab.count(css("#chart .chosen")) == 3

  click_at(tab, 145.0, 12.0)
  expect tab.count(css("#chart .chosen")) == 0 and tab.is_visible("Time runs down.")
}

test "a boat can be chosen from above, and an estimated departure says so" {
  tab = open_records(march_wharf)
  tab.click(css(".boat", text: "Dana"))
  expect tab.texts(css(".stay-card header"))
    == ["Dana 1 Mar 04:00 to 2 Mar 00:00, 20 h in all Departure estimated"]
  tab.click(css(".boat", text: "Dana"))
  expect tab.is_visible("Time runs down.")
}
