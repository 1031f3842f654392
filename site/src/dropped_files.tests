// Files that are dropped on the page.
import test_tabs { BrowserTab, css }
import ./small_wharf { amal, bahar, headings, open_records, tbc_move }

with test_tabs

const amals_file = "{headings}\n{amal}"
const one_at_a_time = "None of those 2 files was read. Open one file at a time."

fn open_dialog() -> BrowserTab {
  tab = open_records(tbc_move)
  tab.add_file("amal.csv", "text/csv", amals_file.bytes)
  tab.add_file("bahar.csv", "text/csv", "{headings}\n{bahar}".bytes)
  tab.click("Edit records")
  tab
}

fn errors(tab: BrowserTab) -> List<Text> { tab.texts(css(".toast[data-kind=error]")) }

test "of two files that are dropped together, neither is read, and her text and settings stay" {
  tab = open_dialog()
  tab.type("Records up to", "2025-11-05 12:00")
  tab.click("Blank Left means still here")
  tab.drop_files("Records", ["amal.csv", "bahar.csv"])
  expect tab.value("Records") == tbc_move and errors(tab) == [one_at_a_time]
  expect tab.value("Records up to") == "2025-11-05 12:00"
  expect tab.is_checked("Blank Left means still here")

  tab.drop_files("Records", ["amal.csv"])
  expect tab.value("Records") == amals_file
}
