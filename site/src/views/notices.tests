// The order of what's said about a sheet, in each place that says it.
import test_tabs { css }
import ../testing/browsing { open_records, paste_records, shown_flags, shown_totals, summary }
import ../testing/sheets { noon }

with test_tabs

const with_everything = """
  Boat,Arrived,Position,Row,Length (قدم),Loading from,Loading to,Left,Cargo
  Amal,2025-11-03 06:00,10,1,30,2025-11-03 08:00,2025-11-04 08:00,,rice
  Bahar,2025-11-03 12:00,15,2,30,2025-11-04 12:00,2025-11-05 06:00,2025-11-05 07:00
  Amal,2025-11-03 06:00,10,1,30,2025-11-03 08:00,2025-11-04 08:00,2025-11-05 09:00
  Dana,2025-11-04 06:00,20,1,30,,,2025-11-04 09:00
  ,2025-11-04 12:00,100,2,30
  Moti,2025-11-03 06:00,200,1,30,2025-11-03 06:00,2025-11-04 06:00
  Moti,2025-11-05 06:00,250,1
  Lulwa,2025-11-06 06:00,60,1,30
  """

const later = "1 later line ties up at or after the cut-off."
const replaced = "1 line was replaced by a lower one."
const ignored = "Ignored column: “Cargo”."
const in_metres = "“Length (قدم)” is read as metres."
const doubt = "Line 6 has Boat blank, and may be her return before this move. She was taken to have stayed. Fill in the name on that line."

test "the dialog, the totals and the flags each say it all, in their own order" {
  set_time_limit(120s)
  tab = paste_records(with_everything)
  tab.type("Records up to", noon)
  expect tab.texts(css(".preview p")) == [
    "Read 4 stays, from 3 Nov 2025 up to Wed 5 Nov 2025, 12:00.",
    later,
    replaced,
    "Line 6: Boat is blank.",
    "1 line will be left out, and listed under Flagged records.",
    "1 doubt will be listed under Flagged records. A line in doubt is kept and drawn.",
    "Line 8 (Moti): {doubt}",
    ignored,
    in_metres,
  ]

  tab.click("Draw the season")
  expect summary(tab).contains(": 4 stays,") and tab.is_visible("3 flags")
  expect shown_totals(tab)[..4] == ["66 h", "24 h", "23 h", "32 h 1 min"]
  expect tab.texts(css(".sum dt, .period p")) == [
    "All boats' time",
    "This includes 1 clash, counted as recorded.",
    "This includes 1 doubt, counted as recorded.",
    "This leaves out 1 line that couldn't be used.",
    later,
    replaced,
    ignored,
    in_metres,
  ]

  expect shown_flags(tab)
    == ["Line 6 was left out", "Line 8 is kept, but in doubt (Moti)", "Two boats in one place"]
  expect tab.is_visible(doubt) and tab.is_visible("Show lines 4 and 5")
}

test "a saved sheet that can't be drawn gives its faults first" {
  expect open_records(with_everything, cut_off: "2025-11-01 00:00").texts(css(".refusal p")) == [
    "No stay begins before Sat 1 Nov 2025, 00:00. Set “Records up to” later than Mon 3 Nov 2025, 06:00.",
    "Line 6: Boat is blank.",
    replaced,
    ignored,
    in_metres,
    "Your records are still saved. Choose Edit records to correct them.",
  ]
}

test "a sheet that's refused has its line marked, and no line is said to be left out" {
  tab = paste_records("{with_everything}\nCarim,\"")
  tab.click("Blank Left means still here")
  expect tab.texts(css(".preview p")) == [
    "The tick counts only with a time in “Records up to”.",
    "Line 10: A quote mark here runs on into the next record. Remove it, or if it's a ditto mark, write the cell out.",
    ignored,
    in_metres,
  ]
  expect tab.count(css("dialog .is-marked")) == 1
    and tab.count(css("[data-line='10'] .is-marked")) == 1
}
