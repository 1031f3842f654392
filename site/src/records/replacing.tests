// Sheets with one day's page under another's: their figures, and what the page says of them.
import test_tabs { css, open_tab }
import ../rules/report
import ../sample/sample
import ../testing/browsing { open_records, paste_records, retype_records, shown_totals }
import ../testing/reading { flags, listed, read_lines, read_records, totals }
import ../testing/sheets { amal_without_left, small_sheet, two_pages }
import ./clock

test "a boat that's on both pages is counted once, from her lower line" {
  book = read_records(two_pages)
  expect book.stays.map(it => it.id) == [4, 5] and book.replaced_lines == [2, 3]
  expect flags(book) == [] and totals(book) == ["42 h", "24 h", "23 h", "5 h"]
}

test "values count as they're read, and the lowest line's blanks aren't filled in" {
  start = each("Amal,3/11/2025 06:00,10.0,1", " AMAL\u{200f} ,2025-11-03T06:00:59,10 m,01")

  book = read_records("{two_pages}\n{start},30,2025-11-03 08:00,2025-11-04 08:00,")
  expect book.replaced_lines == [2, 3, 4] and flags(book) == []
  stay = book.season().timelines[0].stay
  expect stay.id == 6 and stay.departure == :estimated
  expect clock.short(stay.during.to) == "5 Nov 07:00"
  expect totals(book) == ["42 h", "24 h", "23 h", "3 h"]
}

test "a line that can't be read neither replaces nor is replaced" {
  book = read_records("{two_pages}\n{amal_without_left}soon")
  expect flags(book) == ["left out 6"] and book.replaced_lines == [2, 3]
  expect book.stays == read_records(two_pages).stays

  above = read_records(
    "{two_pages}\n{amal_without_left}soon\n{amal_without_left}soon\n{amal_without_left}"
  )
  expect flags(above) == ["left out 6", "left out 7"] and above.replaced_lines == [2, 3, 4]
}

test "replaced lines don't come back if the lowest one's stay is left out" {
  book = read_records("{two_pages}\n{amal_without_left}2025-11-03 07:00")
  expect flags(book) == ["left out 6"]
  expect book.left_out[0].message == "She leaves before her loading ends."
  expect book.replaced_lines == [2, 3, 4] and book.stays.size == 1
  expect totals(book) == ["18 h", "24 h", "0 h", "1 h"]
}

test "a line that's a minute later replaces nothing" {
  var lines = two_pages.lines().map(it => "{it}")
  lines[3] = lines[3].replace("06:00", "06:01")
  book = read_records(lines.join("\n"))
  expect book.replaced_lines == [3] and book.stays.size == 3 and flags(book) == ["clash 2 4"]
  expect totals(book) == ["66 h", "24 h", "46 h", "6 h 59 min"]
}

test "a move with a corrected time or row replaces nothing" {
  moved = "{small_sheet}\nBahar,2025-11-04 09:00,100,1"
  later = read_records("{moved}\nBahar,2025-11-04 11:00,100,1")
  expect later.replaced_lines == [] and flags(later) == []
  expect totals(later) == ["42 h", "21 h", "1 h", "30 h"]

  further_out = read_records("{moved}\nBahar,2025-11-04 09:00,100,2")
  expect flags(further_out) == ["left out 3", "left out 4", "left out 5"]
  expect further_out.left_out.all(it => it.message == "She ties up twice in the same minute.")
  expect totals(further_out) == ["24 h", "0 h", "0 h", "27 h"]
}

test "a move is replaced too, whatever its time, and isn't then a later line" {
  text = two_pages + "\nBahar,2025-11-04 11:00,100,1".repeat(2)
  book = read_records(text)
  expect book.replaced_lines == [2, 3, 6] and flags(book) == []
  expect totals(book) == ["42 h", "23 h", "3 h", "26 h"]

  cut = read_records(text, cut_off: "2025-11-04 11:00")
  expect cut.replaced_lines == [2, 3, 6] and cut.later_lines() == 1
  expect listed(cut) == ["Amal boxed_in 3 h by Bahar", "Bahar waiting 23 h"]
}

test "a replaced line has no doubt" {
  text = "{two_pages}\n{amal_without_left}" + "\nAmal,2025-12-01 00:00,100,1".repeat(2)
  expect flags(read_records(text)) == ["stayed 8"]
}

test "two boats that tie up in one place in one minute are flagged, and neither is replaced" {
  book = read_records("{two_pages}\n{amal_without_left.replace("Amal", "Dana")}")
  expect book.replaced_lines == [2, 3] and flags(book) == ["clash 4 6"]
  expect book.stays.map(it => it.boat) == ["Amal", "Dana", "Bahar"]
}

test "the sample, pasted again beneath itself, has its own figures and flags" {
  once = read_records(sample.records())
  twice = read_records("{sample.records()}\n{sample.records().lines()[1..].join("\n")}")
  expect once.replaced_lines == [] and twice.replaced_lines == List.filled_by(478, i => i + 2)
  expect twice.stays.size == 263 and flags(twice).size == 5
  expect twice.season().clashes.map(it => (it.first.line, it.second.line))
    == once.season().clashes.map(it => (it.first.line + 478, it.second.line + 478))
  expect totals(twice) == ["15,006 h", "10,912 h 15 min", "4,623 h 30 min", "998 h 15 min"]
  expect once.stays.size == 263 and flags(once).size == 5 and totals(once) == totals(twice)
}

type Few = Int where 0 <= it <= 2
type Hours = Int where 0 <= it <= 6
type Typo = in_arrived | in_left

// A line of a generated sheet. There are few times and places, so that many lines share them.
type Written {
  is_noor: Bool,
  at: Few,
  is_further_along: Bool,
  is_outer: Bool,
  is_move: Bool,
  loading_hours: Hours?,
  stays_for: Hours?,
  is_respelled: Bool,
}

fn Written.text(self, typo: Typo? = none) -> Text {
  (name, position) =
    (if @is_noor { "Noor" } else { "Dana" }, if @is_further_along { 20 } else { 10 })
  arrived: Text = if typo == :in_arrived {
    "soon"
  } else if @is_respelled {
    "1/1/1970 {@at}:00"
  } else {
    clock.iso(@at * 60)
  }

  left: Text = if typo == :in_left {
    "soon"
  } else {
    @stays_for.map(it => clock.iso((@at + it) * 60)) else ""
  }

  start: Text = if @is_respelled {
    "{name.upper_ascii()},{arrived},{position}.0"
  } else {
    "{name},{arrived},{position}"
  }

  rest: Text = if @is_move { "," } else { "30,{@loading_hours.map(it => "{it}") else ""}" }
  "{start},{1 + Int(@is_outer)},{rest},{left}"
}

fn Written.ties_up_as(self, other: Written) -> Bool {
  @is_noor == other.is_noor
    and @at == other.at
    and @is_further_along == other.is_further_along
    and @is_outer == other.is_outer
}

const written_headings = "Boat,Arrived,Position,Row,Length,Loading hours,Left"

test "a sheet reads as it would if she had blanked each old line by hand" (
  drawn: List<(Written, Typo?)>,
  cut_off: Hours?,
  is_ticked: Bool,
) {
  var by_hand = List<Text>(), blanked = List<Int>()
  for i, (line, typo) in drawn {
    is_old = typo is none
      and drawn[i + 1..].any(((lower, its_typo)) => its_typo is none and lower.ties_up_as(line))
    by_hand.push(if is_old { "" } else { line.text(typo: typo) })
    if is_old { blanked.push(i + 2) }
  }

  as_typed = drawn.map(((line, typo)) => line.text(typo: typo))
  end = cut_off.map(it => it * 60)
  book = read_lines(as_typed, under: written_headings, cut_off: end, is_ticked: is_ticked)
  expected = read_lines(by_hand, under: written_headings, cut_off: end, is_ticked: is_ticked)
  expect book.replaced_lines == blanked and expected.replaced_lines == []
  expect book.stays == expected.stays and book.later_lines() == expected.later_lines()
  expect book.left_out == expected.left_out and book.doubts == expected.doubts
}

test "pasting a sheet's lines again beneath it changes no boat's hours" (
  drawn: List<Written>,
  cut_off: Hours?,
  is_ticked: Bool,
) {
  (lines, end) = (drawn.map(it => it.text()), cut_off.map(it => it * 60))
  once = read_lines(lines, under: written_headings, cut_off: end, is_ticked: is_ticked)
  twice = read_lines(lines + lines, under: written_headings, cut_off: end, is_ticked: is_ticked)
  expect twice.replaced_lines.size == once.replaced_lines.size + lines.size
  expect flags(twice).size == flags(once).size

  (before, after) = (once.season(), twice.season())
  expect report.shares(after, after.dates)
    == report.shares(before, before.dates)
      .map(it => report.Share { ..it, stay: it.stay + lines.size })
}

const two_replaced = "2 lines were replaced by lower ones."

test "the dialog and the totals count the replaced lines, and her text is kept as she pasted it"
    with test_tabs {
  set_time_limit(120s)
  tab = paste_records(two_pages)
  expect tab.texts(css(".preview p"))
    == ["Read 2 stays, from 3 Nov 2025 to 5 Nov 2025.", two_replaced]
  tab.click("Draw the season")
  tab.click("Download")
  expect tab.downloads()[0].text().lines()[1]
    == "Amal,2025-11-03 06:00,2025-11-05 09:00,recorded,24.00,0.00,23.00,4.00,51.00,0.00"
  tab.reload()
  expect shown_totals(tab) == ["42 h", "24 h", "23 h", "5 h", "94 h"]
  expect tab.texts(css(".sum dd, .period p, .flag-link")) == ["94 h", two_replaced]
  tab.click("Edit records")
  expect tab.value("Records") == two_pages
}

test "one replaced line is counted too, and a flag keeps its lines' numbers" with test_tabs {
  tab = open_records(two_pages.replace(",,,\nAmal,2025-11-03 06:00", ",,,\nAmal,2025-11-03 06:01"))
  expect tab.texts(css(".flag-link, .replaced-lines"))
    == ["1 flag", "1 line was replaced by a lower one."]
  expect tab.is_visible("Show lines 2 and 4")
}

test "they're counted whatever the cut-off or the period" with test_tabs {
  set_time_limit(120s)
  tab = open_records(
    two_pages + "\nBahar,2025-11-04 11:00,100,1".repeat(2),
    cut_off: "2025-11-04 11:00",
  )
  notes: List<Text> = [
    "1 later line ties up at or after the cut-off.",
    "3 lines were replaced by lower ones.",
  ]
  expect tab.texts(css(".period p")) == notes
  tab.type("To", "2025-11-03T01:00")
  expect tab.texts(css(".period p")) == ["No boat was at the wharf in this period."] + notes
  tab.click("Edit records")
  expect tab.texts(css(".preview p"))[1..] == notes
  tab.type("Records up to", "2025-11-0")
  expect tab.texts(css(".preview .replaced-lines")) == notes[1..]
}

test "a sheet that's left with no stay says that lines were replaced" with test_tabs {
  tab = open_records(two_pages.lines()[..2].join("\n") + "\nAmal,2025-11-03 06:00,10,1".repeat(2))
  expect tab.has_text(css(".refusal"), "Line 4: Length is blank")
  tab.click("Edit records")
  expect tab.texts(css(".refusal .replaced-lines, .preview .replaced-lines"))
    == [two_replaced, two_replaced]
}

test "the sample says nothing of replaced lines, until it's pasted beneath itself" with test_tabs {
  set_time_limit(120s)
  tab = open_tab("/")
  tab.click("Paste records")
  tab.click("Start from the sample")
  expect tab.count(css(".replaced-lines")) == 0
  retype_records(tab, "{sample.records()}\n{sample.records().lines()[1..].join("\n")}")
  tab.click("Draw the season")
  expect tab.texts(css(".flag-link, .replaced-lines"))
    == ["5 flags", "478 lines were replaced by lower ones."]
  tab.click("Sample season")
  expect tab.count(css(".replaced-lines")) == 0
}
