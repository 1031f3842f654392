import test_tabs { becomes_true, css, role }
import ../testing/browsing { cursor_time, open_records }
import ../testing/sheets { march_wharf }

with test_tabs

test "the longest delays come first, with the worst stretch of quay below them" {
  tab = open_records(march_wharf)
  expect tab.texts(css(".delays li")) == [
    "Amal by Bahar 14 h 1 Mar 10:00 to 2 Mar 00:00",
    "Dana by Bahar 6 h 1 Mar 18:00 to 2 Mar 00:00",
  ]
  expect tab.texts(css(".worst-place b")) == ["25–50 m, 14 h"]
    and tab.is_visible(role(:img, "75–100 m, 6 h"))
  tab.click(role(:tab, "Waiting"))
  expect tab.texts(css(".delays li")) == ["Bahar 18 h 1 Mar 06:00 to 2 Mar 00:00"]
  expect tab.texts(css(".worst-place b")) == ["50–75 m, 18 h"]
}

test "they're cut to the selected period" {
  tab = open_records(march_wharf)
  tab.type("To", "2026-03-01T13:00")
  expect tab.texts(css(".delays li")) == ["Amal by Bahar 3 h 1 Mar 10:00 to 1 Mar 13:00"]
  expect tab.texts(css(".worst-place b")) == ["25–50 m, 3 h"]
  tab.type("To", "2026-03-01T10:00")
  expect tab.is_visible("No boat was boxed in during this period.")
}

test "choosing a delay shows it, even if that part of the quay was hidden" {
  tab = open_records(march_wharf)
  tab.type("Quay from", "70")
  tab.type("Rows on the chart", "Row 2 only")
  tab.click(css(".delays button", showing: "Amal"))
  expect cursor_time(tab) == "Sun 1 Mar 2026, 10:00"
  expect tab.texts(css(".boat[aria-pressed=true]")) == ["Amal"]
  expect tab.is_visible("Quay 0–80 m") and tab.count(css(".band.boxed_in")) == 1
}

test "each stretch of quay has a column as tall as its hours" {
  tab = open_records(march_wharf)
  worst = tab.bounding_box(css(".columns-of-quay div:nth-child(2) span"))
  other = tab.bounding_box(css(".columns-of-quay div:nth-child(4) span"))
  expect (other.height / worst.height * 14.0).round() == 6.0
}

test "the keyboard can read the hours of a stretch that isn't the worst" {
  tab = open_records(march_wharf)
  tab.focus(css(".delays li:last-child button"))
  tab.press("tab")
  tab.press("tab")
  expect tab.is_focused(role(:img, "75–100 m, 6 h"))
  expect becomes_true(1s, () => tab.texts(css("[role=tooltip]")) == ["75–100 m, 6 h"])
}

test "the five longest delays are listed, each with just the boat that caused it" {
  // Amal is ready all week. On day n, one boat lies outside her for n hours.
  var sheet =
    "{march_wharf.lines()[0]}\nAmal,2026-03-01 00:00,10,1,30,,2026-03-01 00:00,2026-03-08 00:00"
  for n in 1..=6 {
    sheet.add("\nDhow {n},2026-03-0{n} 00:00,10,2,30,,,2026-03-0{n} 0{n}:00")
  }

  expect open_records(sheet).texts(css(".delays li"))
    == [6, 5, 4, 3, 2].map(n => "Amal by Dhow {n} {n} h {n} Mar 00:00 to {n} Mar 0{n}:00")
}
