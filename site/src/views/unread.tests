import test_tabs { css, open_tab }
import ../sample/sample
import ../testing/browsing { open_records, paste_records, shown_totals }
import ../testing/sheets { two_pages }

with test_tabs

const two_replaced = "2 lines were replaced by lower ones."

test "the dialog and the totals count the replaced lines, and her text is kept as she pasted it" {
  set_time_limit(120s)
  tab = paste_records(two_pages)
  expect tab.texts(css(".preview p"))
    == ["Read 2 stays, from 3 Nov 2025 to 5 Nov 2025.", two_replaced]
  tab.click("Draw the season")
  tab.click("Download")
  expect tab.downloads()[0].text().lines()[1]
    == "Amal,2025-11-03 06:00,2025-11-05 09:00,recorded,24.00,0.00,23.00,4.00,51.00,0.00"
  tab.reload()
  expect shown_totals(tab) == ["42 h", "24 h", "23 h", "5 h", "94 h"]
  expect tab.texts(css(".sum dd, .period p, .flag-link")) == ["94 h", two_replaced]
  tab.click("Edit records")
  expect tab.value("Records") == two_pages
}

test "one replaced line is counted too, and a flag keeps its lines' numbers" {
  tab = open_records(two_pages.replace(",,,\nAmal,2025-11-03 06:00", ",,,\nAmal,2025-11-03 06:01"))
  expect tab.texts(css(".flag-link, .replaced-lines"))
    == ["1 flag", "1 line was replaced by a lower one."]
  expect tab.is_visible("Show lines 2 and 4")
}

test "they're counted whatever the cut-off or the period" {
  set_time_limit(120s)
  tab = open_records(
    two_pages + "\nBahar,2025-11-04 11:00,100,1".repeat(2),
    cut_off: "2025-11-04 11:00",
  )
  notes: List<Text> = [
    "1 later line ties up at or after the cut-off.",
    "3 lines were replaced by lower ones.",
  ]
  expect tab.texts(css(".period p")) == notes
  tab.type("To", "2025-11-03T01:00")
  expect tab.texts(css(".period p")) == ["No boat was at the wharf in this period."] + notes
  tab.click("Edit records")
  expect tab.texts(css(".preview p"))[1..] == notes
  tab.type("Records up to", "2025-11-0")
  expect tab.texts(css(".preview .replaced-lines")) == notes[1..]
}

test "a sheet that's left with no stay says that lines were replaced" {
  tab = open_records(two_pages.lines()[..2].join("\n") + "\nAmal,2025-11-03 06:00,10,1".repeat(2))
  expect tab.has_text(css(".refusal"), "Line 4: Length is blank")
  tab.click("Edit records")
  expect tab.texts(css(".refusal .replaced-lines, .preview .replaced-lines"))
    == [two_replaced, two_replaced]
}

test "the sample says nothing of replaced lines, until it's pasted beneath itself" {
  set_time_limit(120s)
  tab = open_tab("/")
  tab.click("Paste records")
  tab.click("Start from the sample")
  expect tab.count(css(".replaced-lines")) == 0
  tab.type("Records", "")
  tab.paste("Records", "{sample.records()}\n{sample.records().lines()[1..].join("\n")}")
  tab.click("Draw the season")
  expect tab.texts(css(".flag-link, .replaced-lines"))
    == ["5 flags", "478 lines were replaced by lower ones."]
  tab.click("Sample season")
  expect tab.count(css(".replaced-lines")) == 0
}

test "the guide says that the lowest line is used" {
  expect paste_records("")
    .has_text(css(".column-guide"), "same Arrived, Position and Row, only the lowest is used")
}
