// Lines that are kept, though the records can't settle what they mean.
import test_tabs { BrowserTab, css }
import ./testing/browsing { open_records, paste_records, shown_flags, shown_totals }
import ./testing/sheets { nameless_return }

with test_tabs

fn measure(tab: BrowserTab, from: Str, to: Str) {
  tab.type("From", from)
  tab.type("To", to)
}

// Amal comes back in January, with Length blank.
const returning = """
  Boat,Arrived,Position,Row,Length,Loading from,Loading to,Left
  Amal,2025-11-03 06:00,10,1,30,2025-11-03 08:00,2025-11-04 08:00,
  Bahar,2025-12-01 06:00,15,2,30,2025-12-01 08:00,2025-12-06 08:00,
  Amal,2026-01-05 06:00,100,1,,,,
  """

const stayed = "This move is more than 168 hours after her loading and her previous arrival or move. She was taken to have stayed. A return needs a Length."

test "a move that may be a return is counted as a move, and flagged as a doubt" {
  set_time_limit(120s)
  tab = paste_records(returning + each("", "\nAmal,2026-01-06 06:00,150,1"))
  expect tab.texts(css(".preview p"))[1..] == [
    "1 doubt will be listed under Flagged records. A line in doubt is kept and drawn.",
    "Line 4 (Amal): {stayed}",
  ]

  tab.click("Draw the season")
  expect tab.has_text(css(".masthead p"), "2 stays")
  expect shown_totals(tab)[0] == "144 h" and shown_totals(tab)[2] == "122 h"
  expect tab.texts(css(".flag-link, #flags li :is(b, span)"))
    == ["1 flag", "Line 4 is kept, but in doubt (Amal)", stayed]

  measure(tab, "2025-12-01T00:00", "2025-12-02T00:00")
  expect tab.texts(css(".caveat")) == ["This includes 1 doubt, counted as recorded."]
}

test "a doubt opens the records at its line" {
  tab = open_records(returning)
  tab.click("Line 4")
  tab.press("Z")
  expect tab.value("Records") == returning.replace("\nAmal,2026", "\nZAmal,2026")
}

test "a move is in doubt from a minute past 168 hours, but not in a period after she has gone" {
  (time, expected) = each(("08:00", 0), ("08:01", 1))
  tab = open_records(returning.replace("2026-01-05 06:00", "2025-11-11 {time}"))
  expect shown_flags(tab) == List.filled(expected, "Line 4 is kept, but in doubt (Amal)")
  expect shown_totals(tab)[2] == "0 h" and tab.count(css(".caveat")) == expected
  measure(tab, "2025-12-01T00:00", "2025-12-02T00:00")
  expect tab.count(css(".caveat")) == 0
}

test "a Left settles the doubt only if it's on an earlier line" {
  set_time_limit(120s)
  (line, left, boxed_in, expected) = each(
    (2, "2026-01-06 06:00", "122 h", ""),
    (4, "2026-01-06 06:00", "122 h", "Line 4 is kept, but in doubt (Amal)"),
    (2, "2025-11-04 09:00", "0 h", "Line 4 was left out (Amal)"),
  )

  var lines = returning.lines().map(it => "{it}")
  lines[line - 1].add(left)
  tab = open_records(lines.join("\n"))
  expect shown_totals(tab)[2] == boxed_in and shown_flags(tab).join("\n") == expected
}

test "a period counts each doubt for as long as her stay lasts, even by estimate" {
  // Dana keeps Amal in until 10 February, some three weeks after her last move.
  tab = open_records("""
    {returning}
    Amal,2026-01-20 06:00,150,1
    Dana,2026-01-19 06:00,150,2,30,2026-01-19 08:00,2026-02-10 08:00,
    """)
  (from, caveats) = each(("07:59", 1), ("08:00", 0))
  measure(tab, "2026-02-10T{from}", "2026-02-11T00:00")
  expect tab.texts(css(".caveat"))
    == List.filled(caveats, "This includes 2 doubts, counted as recorded.")
}

test "doubts add to the other flags, and lines that are left out don't hide them" {
  tab = paste_records("""
    {returning}
    Fajr,2025-11-03 06:00,20,1,30,,,2025-11-03 07:00
    A
    B
    C
    D
    """)
  expect tab.texts(css(".doubts p")) == ["Line 4 (Amal): {stayed}"]
  expect tab.has_text(css(".preview"), "4 lines will be left out")
  tab.click("Draw the season")
  expect tab.is_visible("6 flags")
    and tab.texts(css(".caveat")) == [
      "This includes 1 clash, counted as recorded.",
      "This includes 1 doubt, counted as recorded.",
      "This leaves out 4 lines that couldn't be used.",
    ]
}

const headings = "Boat,Arrived,Position,Row,Length,Loading hours,Left"
const first_visit = "Amal,2025-11-03 06:00,10,1,30,24,2025-11-05 06:00"
const second_visit = "Amal,2025-11-05 06:00,60,1,30,24,2025-11-07 06:00"

const counted_once = "An earlier line of this stay gives Loading hours too. The hours were counted once. A new visit has to start at least a minute later."

test "two visits that meet in one minute are one stay, with a doubt on the later line" {
  set_time_limit(120s)
  (lines, line) = each(([first_visit, second_visit], 3), ([second_visit, first_visit], 2))
  tab = paste_records("{headings}\n{lines.join("\n")}")
  expect tab.texts(css(".doubts p")) == ["Line {line} (Amal): {counted_once}"]
  tab.click("Draw the season")
  expect tab.has_text(css(".masthead p"), "1 stay,")
  expect shown_totals(tab) == ["24 h", "0 h", "0 h", "72 h", "96 h"]
  expect tab.texts(css(".flag-link, #flags li :is(b, span)"))
    == ["1 flag", "Line {line} is kept, but in doubt (Amal)", counted_once]
}

test "there's no doubt if the second visit starts a minute later, or gives no hours" {
  (second, stays, working) = each(
    (second_visit.replace("05 06:00", "05 06:01"), "2 stays,", "48 h"),
    (second_visit.replace(",24,", ",,"), "1 stay,", "24 h"),
  )

  tab = open_records("{headings}\n{first_visit}\n{second}")
  expect tab.has_text(css(".masthead p"), stays) and shown_totals(tab)[0] == working
  expect tab.count(css(".flag-link, .caveat")) == 0
}

test "one line can have both doubts" {
  tab = open_records("{headings}\nAmal,2025-11-03 06:00,10,1,30,24\nAmal,2026-01-05 06:00,60,1,,24")
  expect shown_flags(tab) == List.filled(2, "Line 3 is kept, but in doubt (Amal)")
  expect tab.texts(css(".flag-link, .caveat, #flags li span"))
    == ["2 flags", "This includes 2 doubts, counted as recorded.", stayed, counted_once]
}

test "there's no flag on hours that disagree with both ends, or on leaving while boxed in" {
  tab = open_records("""
    Boat,Arrived,Position,Row,Length,Loading from,Loading to,Loading hours,Left
    Amal,2025-11-03 06:00,10,1,30,2025-11-03 08:00,2025-11-04 08:00,10,2025-11-05 06:00
    Bahar,2025-11-03 12:00,15,2,30,2025-11-03 14:00,2025-11-05 14:00,,
    """)
  expect shown_totals(tab)[0] == "72 h" and shown_totals(tab)[2] == "22 h"
  expect tab.count(css(".flag-link, .caveat")) == 0
}

const may_have_returned = "Line 4 has Boat blank, and may be her return before this move. She was taken to have stayed. Fill in the name on that line."

test "a move after a nameless arrival is counted as a move, with a doubt that names that line" {
  set_time_limit(120s)
  tab = paste_records(nameless_return)
  expect tab.texts(css(".doubts p")) == ["Line 5 (Amal): {may_have_returned}"]

  tab.click("Draw the season")
  expect shown_totals(tab)[..4] == ["42 h", "96 h", "95 h", "50 h 1 min"]
  expect tab.texts(css(".flag-link, .caveat, #flags li :is(b, span)")) == [
    "2 flags",
    "This includes 1 doubt, counted as recorded.",
    "This leaves out 1 line that couldn't be used.",
    "Line 4 was left out",
    "Boat is blank.",
    "Line 5 is kept, but in doubt (Amal)",
    may_have_returned,
  ]
}
