// What the lines of one visit come to: her loading, whether they agree, and whether her stay is
// open.
import ../testing/reading { flags, listed, only_stay, read_lines, read_records, totals }
import ../testing/sheets { bahar_moving_in, bahar_with_hours, mid_season, noon }
import ./clock

const cut_off_hint = "If she's still here, fill in “Records up to”."

test "loading hours count from when she reaches the quay, unless a start or an end is given" {
  expect only_stay(["Noor,@0,10,2,30,,,,1.5", "Noor,@20,50,1"]).loading == Span(20, 110)
  expect only_stay(["Noor,@0,10,2,30,@5,,,1.5"]).loading == Span(5, 95)
  expect only_stay(["Noor,@0,10,1,30,,@100,,1.5"]).loading == Span(10, 100)
}

test "a boat that leaves without loading is never ready while she's there" {
  expect only_stay(["Noor,@0,10,2,30,,,@40"]).loading == Span(40, 40)
}

test "times that are out of order are reported, and not adjusted" {
  (line, reason) = each(
    ("Noor,@10,0,1,30,@5,@50", "Her loading starts before she arrives."),
    ("Noor,@10,0,1,30,@50,@20", "Her loading ends before it starts."),
    ("Noor,@10,0,1,30,@10,@50,@40", "She leaves before her loading ends."),
    ("Noor,@10,0,1,30,,,@10", "Left has to be later than Arrived."),
    (
      "Noor,@10,0,2,30,,,,5",
      "Loading from is blank, and she never reaches the quay. {cut_off_hint}",
    ),
  )

  logbook = read_lines([line])
  expect logbook.stays.is_empty() and logbook.left_out.map(it => it.message) == [reason]
}

test "lines of one stay that disagree are all reported, and neither is preferred" {
  (second, reason) = each(
    ("Noor,@0,50,1", "She ties up twice in the same minute."),
    ("Noor,@20,50,1,31", "The lines of this stay give different lengths."),
    ("Noor,@20,50,1,,@6", "The lines of this stay give different starts for her loading."),
    ("Noor,@20,50,1,,,@16", "The lines of this stay give different ends for her loading."),
    ("Noor,@10,50,1,,,,@30", "The lines of this stay give different times for leaving."),
  )

  logbook = read_lines(["Noor,@0,10,2,30,@5,@15,@20", second])
  expect logbook.stays.is_empty()
  expect logbook.left_out.map(it => (it.line, it.message)) == [(2, reason), (3, reason)]
}

test "a stay whose loading is in dispute or has no end is left out, and has no doubts" {
  (first, second, reason) = each(
    (",,,1", ",,,2", "The lines of this stay give different loading hours."),
    ("@5,,,", ",,,", "Her loading has no end. Fill in Loading to or Loading hours. {cut_off_hint}"),
  )

  logbook = read_lines(["Noor,@0,10,1,30,{first}", "Noor,@90000,50,1,,{second}"])
  expect logbook.stays.is_empty() and logbook.doubts == []
  expect logbook.left_out.map(it => (it.line, it.message)) == [(2, reason), (3, reason)]
}

test "only the three kinds of unfinished loading are open, unless the box is ticked" {
  // Each has her row, length and loading cells, and her loading if those make her stay open.
  (cells, endless) = each(
    ("1,30,,,,", some(Span(forever, forever))),
    ("2,30,,,,", Span(forever, forever)),
    ("2,30,,,,1", Span(forever, forever)),
    ("2,30,@20,,,", Span(20, forever)),
    ("1,30,@20,,,", Span(20, forever)),
    ("1,30,,,,1", none),
    ("2,30,@20,,,1", none),
    ("2,30,@20,@50,,", none),
    ("2,30,,@90,,1", none),
    ("1,30,,@50,,", none),
  )

  lines: List<Text> = ["Noor,@10,0,{cells}"]
  (uncut, unticked) = (read_lines(lines), read_lines(lines, cut_off: 500))
  ticked = read_lines(lines, cut_off: 500, is_ticked: true)
  expect read_lines(lines, is_ticked: true) == uncut
  expect ticked.stays.map(it => (it.during, it.departure)) == [(Span(10, forever), :still_here)]
  if endless is some(loading) {
    expect unticked == ticked and ticked.stays[0].loading == loading
    expect uncut.left_out.map(it => it.message.contains("“Records up to”")) == [true]
  } else {
    expect unticked.stays == uncut.stays and uncut.stays[0].departure == :estimated
    expect ticked.stays[0].loading == uncut.stays[0].loading
  }
}

test "a stay that no cut-off would open is left out, and its flag doesn't suggest one" {
  lines: List<Text> = each(
    ["Noor,@10,0,2,30,,@50"].list(),
    ["Noor,@10,0,1,30,@20,,@90"].list(),
    ["Noor,@10,0,2,30,,,@90,1"].list(),
    ["Noor,@10,0,1,30,@5"].list(),
    ["Noor,@10,0,1,30,@5,@50"].list(),
    ["Noor,@10,0,1"].list(),
    ["Noor,@10,0,2,30", "Noor,@10,50,2"].list(),
    ["Noor,@10,0,2,30,,,,1", "Noor,@20,50,2,,,,,2"].list(),
    ["Noor,@10,0,2,30,@20", "Noor,@20,50,2,,@30"].list(),
  ).map(it => "{it}")

  logbook = read_lines(lines, cut_off: each(none, some(500)), is_ticked: each(false, true))
  expect logbook.stays.is_empty() and logbook.left_out.size == lines.size
  expect not logbook.left_out.any(it => it.message.contains("Records up to"))
}

test "only her last stay is open, even if that's after the cut-off or is left out" {
  (later, open) = each(("NOOR,@900,0,2,30", [2].list()), ("Noor,@900,0,1,30,@5,@950", []))
  (earlier, kept) =
    each(("Noor,@0,0,1,30,@0,@50", [Departure.estimated].list()), ("Noor,@0,0,2,30", []))
  logbook = read_lines([later, earlier], cut_off: 500, is_ticked: true)
  expect logbook.stays.filter(it => it.departure == :still_here).map(it => it.id) == open
  expect logbook.stays.filter(it => it.id == 3).map(it => it.departure) == kept
  expect not read_lines([later, earlier]).left_out
    .any(it => it.line == 3 and it.message.contains("Records up to"))
}

test "a later line that can't be read doesn't stop her stay from being open" {
  logbook = read_lines(["Noor,@0,0,2,30", "Noor,@900,0,outer,30"], cut_off: 500)
  expect logbook.stays.map(it => it.departure) == [:still_here]
  expect logbook.left_out.map(it => it.line) == [3]
}

test "boats that are waiting or loading are kept, and so is the one that they box in" {
  (text, later_lines) = each(
    (mid_season, 0),
    (bahar_with_hours, 0),
    ("{mid_season}\nLulwa,2025-11-05 12:00,60,1,30,,,,", 1),
  )

  book = read_records(text, cut_off: noon)
  expect book.stays_begun() == 3 and book.later_lines() == later_lines and flags(book) == []
  expect totals(book) == ["50 h", "48 h", "28 h", "6 h"]
  expect listed(book) == ["Amal boxed_in 28 h by Bahar", "Bahar waiting 48 h", "Dana working 26 h"]
}

test "with no cut-off they're left out, ticked or not" {
  book = read_records(mid_season, is_ticked: each(false, true))
  expect book.stays_begun() == 1 and flags(book) == ["left out 3", "left out 4"]
  expect totals(book) == ["24 h", "0 h", "0 h", "2 h"] and listed(book) == []
}

test "once her way is clear she's taken to have left, unless the box is ticked" {
  book = read_records(bahar_moving_in, cut_off: noon)
  expect totals(book) == ["56 h", "42 h", "22 h", "6 h"]
  expect listed(book) == ["Dana working 26 h", "Bahar working 6 h"]
  her_stay = book.season().timelines[0].stay
  expect her_stay.departure == :estimated and clock.short(her_stay.during.to) == "5 Nov 06:00"

  ticked = read_records(bahar_moving_in, cut_off: noon, is_ticked: true)
  expect totals(ticked) == ["56 h", "42 h", "22 h", "12 h"]
  expect listed(ticked) == ["Dana working 26 h", "Bahar working 6 h", "Amal idle 6 h"]
}

test "a boat that takes her place ends an estimated stay, and clashes with an open one" {
  text = "{mid_season}\nLulwa,2025-11-05 00:00,10,1,30,,,,"
  book = read_records(text, cut_off: noon)
  expect flags(book) == [] and totals(book) == ["50 h", "48 h", "16 h", "18 h"]
  expect listed(book) == ["Bahar waiting 48 h", "Dana working 26 h", "Lulwa idle 12 h"]

  ticked = read_records(text, cut_off: noon, is_ticked: true)
  expect totals(ticked)[2] == "28 h" and flags(ticked) == ["clash 2 5"]
  expect clock.range(ticked.season().clashes[0].during()) == "5 Nov 00:00 to 5 Nov 12:00"
}

test "a stay isn't open if she has a later one, or a recorded departure" {
  back = read_records("{mid_season}\nBahar,2025-11-08 06:00,100,1,30,,,24,", cut_off: noon)
  expect flags(back) == ["left out 3"] and back.later_lines() == 1
  expect totals(back)[2] == "0 h" and listed(back) == ["Dana working 26 h"]

  gone = read_records("{mid_season}2025-11-05 06:00", cut_off: noon)
  expect flags(gone) == ["left out 4"] and totals(gone) == ["24 h", "48 h", "28 h", "2 h"]
}
