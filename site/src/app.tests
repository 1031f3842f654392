import test_tabs { becomes_true, css, open_tab }
import ./records/clock
import ./rules/units { day, hour }
import ./sample/sample
import ./testing/browsing {
  measure, open_records, paste_records, shown_flags, shown_totals, summary,
}
import ./testing/sheets { intruder, march_wharf, mid_season, noon }

with test_tabs

test "the first visit opens the sample season" {
  tab = open_tab("/")
  expect tab.has_text(css(".masthead"), "A made-up season on Dubai Creek: 263 stays, 1 Nov 2025")
  expect tab.count(css(".band.boxed_in")) > 0
}

test "the example in README.md has the figures that it gives" {
  set_time_limit(120s)
  tab = paste_records("""
    Boat,Arrived,Position,Row,Length,Loading from,Loading to,Left
    Al Noor,2025-11-03 06:00,10,1,32,2025-11-03 08:00,2025-11-05 14:00,2025-11-06 09:00
    Bahar,2025-11-04 11:30,18,2,28,2025-11-06 10:00,2025-11-08 17:00,
    Bahar,2025-11-06 09:00,12,1
    """)
  tab.click("Draw the season")
  expect summary(tab).contains(": 2 stays,") and shown_flags(tab) == []
  expect shown_totals(tab) == ["109 h", "45 h 30 min", "19 h", "3 h", "176 h 30 min"]
  measure(tab, "2025-11-05T00:00", "2025-11-06T00:00")
  expect shown_totals(tab) == ["14 h", "24 h", "10 h", "0 h", "48 h"]
}

test "nothing spills off a phone, and a laptop shows every column of the table" {
  tab = open_tab("/")
  expect not tab.overflows_horizontally(css(".stay-table, .stay-table td"))
  tab.resize(360, 740)
  expect not tab.overflows_horizontally(css("html"))
  tab.click("Paste records")
  expect not tab.overflows_horizontally(css("dialog"))
}

test "the keyboard can reach everything that has a tip" {
  tab = open_records(march_wharf + intruder)
  tab.click(css(".boat", text: "Dana"))

  // The overview's tip is only about dragging, and an empty stretch can be seen to have no hours.
  tips = "[data-tip]:not(.overview, [data-tip$=', 0 h'])"
  expect tab.count(css(tips)) > 0 and tab.count(css("{tips}:not(button, [tabindex='0'])")) == 0
}

// On each of 50 days, 30 pairs of boats tie up. The inner one loads for 10 hours, and is then boxed
// in for the other 10 that the outer one takes.
fn long_wharf(metres_apart: Int = 40) -> Text {
  var lines: List<Text> = [sample.headings]
  for days in 0..50 {
    for berth in 0..30 {
      for row in 1..=2 {
        (from, to) = (clock.iso(days * day), clock.iso(days * day + row * 10 * hour))
        lines.push("Dhow {berth}-{row},{from},{berth * metres_apart},{row},35,{from},{to}")
      }
    }
  }

  lines.join("\n")
}

test "three thousand stays on a long quay add up" {
  set_time_limit(120s)
  tab = open_records(long_wharf())
  expect shown_totals(tab) == ["45,000 h", "0 h", "15,000 h", "0 h", "60,000 h"]
}

test "three thousand stays that are each on ten days' pages add up to the same" {
  set_time_limit(120s)
  page = long_wharf().lines()[1..].join("\n")
  tab = open_records(sample.headings + "\n{page}".repeat(10))
  expect shown_totals(tab) == ["45,000 h", "0 h", "15,000 h", "0 h", "60,000 h"]
  expect tab.texts(css(".period p, .flag-link")) == ["27,000 lines were replaced by lower ones."]
}

test "berth numbers given as positions make a flood of flags, and the page still opens" {
  set_time_limit(120s)
  tab = open_records(long_wharf(metres_apart: 1))
  expect tab.texts(css(".flag-link")) == ["43,500 flags"]

  // The time goes on elements, and a count of those is the same on every machine.
  tab.click("Fit season")
  expect tab.count(css("main *")) < 5_000
}

test "a flood of doubts is counted in full, and the dialog can be scrolled to its last" {
  set_time_limit(120s)
  var lines: List<Text> = ["Boat,Arrived,Position,Row,Length,Loading hours,Cargo"]
  for boat in 0..3_000 {
    (arrives, position) = (boat / 300 * 20 * day, boat % 300 * 40)
    lines.push("Dhow {boat},{clock.iso(arrives)},{position},1,35,5,\"Rice, tea\"")
    lines.push("Dhow {boat},{clock.iso(arrives + 10 * day)},{position},2,,5")
  }

  tab = open_records(lines.join("\n"))
  expect tab.texts(css(".flag-link, .caveat"))
    == ["6,000 flags", "This includes 6,000 doubts, counted as recorded."]
  tab.click("Edit records")
  expect tab.count(css("#flags li, .doubts p")) < 200
  expect becomes_true(2s, () => {
    tab.scroll_by(css(".doubts"), 0.0, 1_000_000.0)
    tab.count(css(".doubts p", showing: "Line 6001 (Dhow 2999)")) == 2
  })
}

test "three thousand boats that are all still here are counted and listed" {
  set_time_limit(120s)

  // Each inner boat loads for 10 hours, and is boxed in for the rest of the 24 by one that waits.
  var lines: List<Text> = ["Boat,Arrived,Position,Row,Length,Loading hours"]
  for berth in 0..1_500 {
    lines.push("Inner {berth},{clock.iso(0)},{berth * 13},1,12,10")
    lines.push("Outer {berth},{clock.iso(0)},{berth * 13},2,12,10")
  }

  tab = open_records(lines.join("\n"), cut_off: clock.iso(day))
  expect shown_totals(tab) == ["15,000 h", "36,000 h", "21,000 h", "0 h", "72,000 h"]
  expect tab.has_text(css(".roll-call p"), "3,000 boats") and tab.count(css(".roll-call tr")) < 200
}

test "a cut-off with a mistyped year stretches the season, and the page still works" {
  tab = open_records(mid_season, cut_off: "9999-12-31 23:59")
  tab.click("Fit season")
  expect tab.texts(css(".flag-link, .cut-off")) == ["2 flags", "Records up to 31 Dec 23:59"]
  tab.click(css(".roll-call button", text: "Amal"))
  expect tab.texts(css(".stay-card h3")) == ["Amal"]
}

test "a mistyped year stretches the season, and the page still works" {
  year = each("0026", "2062", "9999")
  tab = open_records(march_wharf + intruder.replace("2026", year))
  tab.click("Fit season")
  expect tab.texts(css(".sum dd")) == ["90 h"]
  tab.click(css(".stays button", text: "Fajr"))
  expect tab.texts(css(".boat")) == ["Fajr"]
}

test "clicking and typing at random doesn't break the page" {
  set_time_limit(120s)
  tab = open_records(march_wharf + intruder)
  tab.set_frame_rate(4)
  tab.run_random_steps(80)
}

test "nor does it with boats that are still here" {
  set_time_limit(120s)
  tab = open_records(
    "{mid_season}\nLulwa,2025-11-05 00:00,60,1,30,,,1,\nBahar,2025-11-06 00:00,90,1",
    cut_off: noon,
  )
  tab.set_frame_rate(4)
  tab.run_random_steps(80)
}
