// Files that are dropped on the page.
import test_tabs { BrowserTab, css, open_tab }
import ../testing/browsing { open_records, summary }
import ../testing/sheets { amal, bahar, headings, march_summary, march_wharf, noon, tbc_move }

with test_tabs

const amals_file = "{headings}\n{amal}"
const one_at_a_time = "None of those 2 files was read. Open one file at a time."

fn open_dialog() -> BrowserTab {
  tab = open_records(tbc_move)
  tab.add_file("amal.csv", "text/csv", amals_file.bytes)
  tab.add_file("bahar.csv", "text/csv", "{headings}\n{bahar}".bytes)
  tab.click("Edit records")
  tab
}

fn errors(tab: BrowserTab) -> List<Text> {
  tab.texts(css(".toast[data-kind=error]")).map(it => it.replace(" ×", ""))
}

test "a dropped file is read, unless it isn't text" {
  tab = open_tab("/")
  tab.click("Paste records")
  tab.add_file("log.csv", "text/csv", "\u{feff}{march_wharf.replace("\n", "\r\n")}".bytes)
  tab.add_file("log.xlsx", "application/zip", [0x50, 0x4b, 0xff, 0xfe])
  tab.drop_files("Records", ["log.csv"])
  tab.drop_files("Records", ["log.xlsx"])
  expect tab.has_text(css(".toast"), "That file isn't text.")
  tab.click("Draw the season")
  expect summary(tab) == march_summary
}

test "of two files that are dropped together, neither is read, and her text and settings stay" {
  tab = open_dialog()
  tab.type("Records up to", noon)
  tab.click("Blank Left means still here")
  tab.drop_files("Records", ["amal.csv", "bahar.csv"])
  expect tab.value("Records") == tbc_move and errors(tab) == [one_at_a_time]
  expect tab.value("Records up to") == noon
  expect tab.is_checked("Blank Left means still here")

  tab.drop_files("Records", ["amal.csv"])
  expect tab.value("Records") == amals_file
}

test "whatever is dropped, and wherever, either it becomes her text or she's told" {
  set_time_limit(120s)
  (target, is_dialog_open) =
    each((css("textarea"), true), (css("dialog h2"), true), (css("h1"), false))
  tab = open_dialog()
  tab.add_file("book.xlsx", "application/zip", [0x50, 0x4b, 0xff, 0xfe])
  tab.set_frame_rate(4)

  drops: List<List<Str>> = [
    ["bahar.csv", "amal.csv"],
    ["amal.csv", "amal.csv"],
    ["book.xlsx", "amal.csv"],
    ["amal.csv", "book.xlsx", "bahar.csv"],
    ["book.xlsx"],
    ["amal.csv"],
  ]
  for names in drops {
    if not is_dialog_open { tab.click("Close") }
    tab.drop_files(target, names)
    if not is_dialog_open { tab.click("Edit records") }

    is_read = names == ["amal.csv"] and target == css("textarea")
    expect tab.value("Records") == if is_read { amals_file } else { tbc_move }
    expect errors(tab).size == Int(not is_read)
    if not is_read { tab.click("Dismiss") }
  }
}
