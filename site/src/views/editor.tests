// The dialog's preview and its guide.
import test_tabs { css }
import ../testing/browsing { open_records, paste_records, retype_records }
import ../testing/sheets { headings, march_wharf }

with test_tabs

test "the dialog says what it can't read before anything is drawn" {
  tab = open_records(march_wharf)
  tab.click("Edit records")
  retype_records(tab, "a shopping list")
  expect tab.has_text(css(".preview"), "Line 1: The first line has to name the columns.")
  expect tab.is_disabled("Draw the season")
  retype_records(tab, "{march_wharf}\nFajr,2026-03-01 01:00,85,outer,20")
  expect tab.texts(css(".preview p")) == [
    "Read 3 stays, from 1 Mar 2026 to 2 Mar 2026.",
    "Line 7: Row should be a whole number from 1, against the quay, to 20, not “outer”.",
    "1 line will be left out, and listed under Flagged records.",
  ]
}

test "headings alone are no fault, but can't be drawn" {
  tab = paste_records(headings)
  expect tab.texts(css(".preview p")) == ["There are no boats here yet."]
  expect tab.is_disabled("Draw the season")
}

test "the note on Left gives each way that an estimated stay ends" {
  tab = open_records(march_wharf)
  tab.click("Edit records")
  for way in [
    "nothing lies outside her",
    "another boat ties up in her row and overlaps her",
    "she ties up on another stay",
  ] {
    expect tab.has_text(css(".column-guide"), way)
  }
}

test "the guide warns that an estimate may send off a boat" {
  expect paste_records("").has_text(
    css(".column-guide"),
    "Without the tick, an estimate may send off a boat that's really still here.",
  )
}

test "the guide says that the lowest line is used" {
  expect paste_records("")
    .has_text(css(".column-guide"), "same Arrived, Position and Row, only the lowest is used")
}

test "the guide says when an open stay is in doubt" {
  expect paste_records("")
    .has_text(css(".column-guide"), "After 504 hours, that's flagged as a doubt.")
}
