// Lines that are kept, though the records can't settle what they mean.
import test_tabs { css }
import ../testing/browsing {
  measure, open_records, paste_records, shown_flags, shown_totals, summary,
}
import ../testing/reading { flags, read_records, totals }
import ../testing/sheets { headings, mid_season, nameless_return, noon }
import ./clock
import ./logbook { Logbook }

// Amal comes back in January, with Length blank.
const returning = """
  Boat,Arrived,Position,Row,Length,Loading from,Loading to,Left
  Amal,2025-11-03 06:00,10,1,30,2025-11-03 08:00,2025-11-04 08:00,
  Bahar,2025-12-01 06:00,15,2,30,2025-12-01 08:00,2025-12-06 08:00,
  Amal,2026-01-05 06:00,100,1,,,,
  """

const stayed = "This move is more than 168 hours after her loading and her previous arrival or move. She was taken to have stayed. A return needs a Length."

test "a move that may be a return is counted as a move, and flagged as a doubt" with test_tabs {
  set_time_limit(120s)
  tab = paste_records(returning + each("", "\nAmal,2026-01-06 06:00,150,1"))
  expect tab.texts(css(".preview p"))[1..] == [
    "1 doubt will be listed under Flagged records. A line in doubt is kept and drawn.",
    "Line 4 (Amal): {stayed}",
  ]

  tab.click("Draw the season")
  expect summary(tab).contains("2 stays")
  expect shown_totals(tab)[0] == "144 h" and shown_totals(tab)[2] == "122 h"
  expect tab.texts(css(".flag-link, #flags li :is(b, span)"))
    == ["1 flag", "Line 4 is kept, but in doubt (Amal)", stayed]

  measure(tab, "2025-12-01T00:00", "2025-12-02T00:00")
  expect tab.texts(css(".caveat")) == ["This includes 1 doubt, counted as recorded."]
}

test "a doubt opens the records at its line" with test_tabs {
  tab = open_records(returning)
  tab.click("Line 4")
  tab.press("Z")
  expect tab.value("Records") == returning.replace("\nAmal,2026", "\nZAmal,2026")
}

test "a move is in doubt from a minute past 168 hours, but not in a period after she has gone"
    with test_tabs {
  (time, expected) = each(("08:00", 0), ("08:01", 1))
  tab = open_records(returning.replace("2026-01-05 06:00", "2025-11-11 {time}"))
  expect shown_flags(tab) == List.filled(expected, "Line 4 is kept, but in doubt (Amal)")
  expect shown_totals(tab)[2] == "0 h" and tab.count(css(".caveat")) == expected
  measure(tab, "2025-12-01T00:00", "2025-12-02T00:00")
  expect tab.count(css(".caveat")) == 0
}

test "a Left settles the doubt only if it's on an earlier line" with test_tabs {
  set_time_limit(120s)
  (line, left, boxed_in, expected) = each(
    (2, "2026-01-06 06:00", "122 h", ""),
    (4, "2026-01-06 06:00", "122 h", "Line 4 is kept, but in doubt (Amal)"),
    (2, "2025-11-04 09:00", "0 h", "Line 4 was left out (Amal)"),
  )

  var lines = returning.lines().map(it => "{it}")
  lines[line - 1].add(left)
  tab = open_records(lines.join("\n"))
  expect shown_totals(tab)[2] == boxed_in and shown_flags(tab).join("\n") == expected
}

test "a period counts each doubt for as long as her stay lasts, even by estimate" with test_tabs {
  // Dana keeps Amal in until 10 February, some three weeks after her last move.
  tab = open_records("""
    {returning}
    Amal,2026-01-20 06:00,150,1
    Dana,2026-01-19 06:00,150,2,30,2026-01-19 08:00,2026-02-10 08:00,
    """)
  (from, caveats) = each(("07:59", 1), ("08:00", 0))
  measure(tab, "2026-02-10T{from}", "2026-02-11T00:00")
  expect tab.texts(css(".caveat"))
    == List.filled(caveats, "This includes 2 doubts, counted as recorded.")
}

test "doubts add to the other flags, and lines that are left out don't hide them" with test_tabs {
  tab = paste_records("""
    {returning}
    Fajr,2025-11-03 06:00,20,1,30,,,2025-11-03 07:00
    A
    B
    C
    D
    """)
  expect tab.texts(css(".doubts p")) == ["Line 4 (Amal): {stayed}"]
  expect tab.has_text(css(".preview"), "4 lines will be left out")
  tab.click("Draw the season")
  expect tab.is_visible("6 flags")
    and tab.texts(css(".caveat")) == [
      "This includes 1 clash, counted as recorded.",
      "This includes 1 doubt, counted as recorded.",
      "This leaves out 4 lines that couldn't be used.",
    ]
}

const visit_headings = "Boat,Arrived,Position,Row,Length,Loading hours,Left"
const first_visit = "Amal,2025-11-03 06:00,10,1,30,24,2025-11-05 06:00"
const second_visit = "Amal,2025-11-05 06:00,60,1,30,24,2025-11-07 06:00"

const counted_once = "An earlier line of this stay gives Loading hours too. The hours were counted once. A new visit has to start at least a minute later."

test "two visits that meet in one minute are one stay, with a doubt on the later line"
    with test_tabs {
  set_time_limit(120s)
  (lines, line) = each(([first_visit, second_visit], 3), ([second_visit, first_visit], 2))
  tab = paste_records("{visit_headings}\n{lines.join("\n")}")
  expect tab.texts(css(".doubts p")) == ["Line {line} (Amal): {counted_once}"]
  tab.click("Draw the season")
  expect summary(tab).contains("1 stay,")
  expect shown_totals(tab) == ["24 h", "0 h", "0 h", "72 h", "96 h"]
  expect tab.texts(css(".flag-link, #flags li :is(b, span)"))
    == ["1 flag", "Line {line} is kept, but in doubt (Amal)", counted_once]
}

test "there's no doubt if the second visit starts a minute later, or gives no hours"
    with test_tabs {
  (second, stays, working) = each(
    (second_visit.replace("05 06:00", "05 06:01"), "2 stays,", "48 h"),
    (second_visit.replace(",24,", ",,"), "1 stay,", "24 h"),
  )

  tab = open_records("{visit_headings}\n{first_visit}\n{second}")
  expect summary(tab).contains(stays) and shown_totals(tab)[0] == working
  expect tab.count(css(".flag-link, .caveat")) == 0
}

test "one line can have both doubts" with test_tabs {
  tab = open_records(
    "{visit_headings}\nAmal,2025-11-03 06:00,10,1,30,24\nAmal,2026-01-05 06:00,60,1,,24"
  )
  expect shown_flags(tab) == List.filled(2, "Line 3 is kept, but in doubt (Amal)")
  expect tab.texts(css(".flag-link, .caveat, #flags li span"))
    == ["2 flags", "This includes 2 doubts, counted as recorded.", stayed, counted_once]
}

test "there's no flag on hours that disagree with both ends, or on leaving while boxed in"
    with test_tabs {
  tab = open_records("""
    Boat,Arrived,Position,Row,Length,Loading from,Loading to,Loading hours,Left
    Amal,2025-11-03 06:00,10,1,30,2025-11-03 08:00,2025-11-04 08:00,10,2025-11-05 06:00
    Bahar,2025-11-03 12:00,15,2,30,2025-11-03 14:00,2025-11-05 14:00,,
    """)
  expect shown_totals(tab)[0] == "72 h" and shown_totals(tab)[2] == "22 h"
  expect tab.count(css(".flag-link, .caveat")) == 0
}

const may_have_returned = "Line 4 has Boat blank, and may be her return before this move. She was taken to have stayed. Fill in the name on that line."

test "a move after a nameless arrival is counted as a move, with a doubt that names that line"
    with test_tabs {
  set_time_limit(120s)
  tab = paste_records(nameless_return)
  expect tab.texts(css(".doubts p")) == ["Line 5 (Amal): {may_have_returned}"]

  tab.click("Draw the season")
  expect shown_totals(tab)[..4] == ["42 h", "96 h", "95 h", "50 h 1 min"]
  expect tab.texts(css(".flag-link, .caveat, #flags li :is(b, span)")) == [
    "2 flags",
    "This includes 1 doubt, counted as recorded.",
    "This leaves out 1 line that couldn't be used.",
    "Line 4 was left out",
    "Boat is blank.",
    "Line 5 is kept, but in doubt (Amal)",
    may_have_returned,
  ]
}

const nameless = ",2025-11-09 06:00,100,2,30"
const as_if_she_stayed: List<Text> = ["42 h", "96 h", "95 h", "50 h 1 min"]
const doubted: List<Text> = ["left out 4", "nameless 4 before 5"]

fn with_line_4(start: Str) -> Logbook { read_records(nameless_return.replace(nameless, start)) }

test "the move is in doubt if the nameless line is after her loading, and no later than the move" {
  (arrived, is_in_doubt) = each(
    ("2025-11-09 06:00", true),
    ("2025-11-04 08:01", true),
    ("2025-11-10 06:00", true),
    ("2025-11-04 08:00", false),
    ("2025-11-10 06:01", false),
    ("soon", false),
  )

  book = with_line_4(",{arrived},100,2,30")
  expect flags(book) == if is_in_doubt { doubted } else { ["left out 4"] }
  expect totals(book) == as_if_she_stayed
}

test "a nameless line counts if it has anything in Length, whatever else is wrong with it" {
  (start, is_in_doubt) = each(
    (",2025-11-09 06:00,far,two,tbc", true),
    (",2025-11-09 06:00,100,2,30,,,,,", true),
    (" \u{200f},2025-11-09 06:00,100,2,30", true),
    (",2025-11-09 06:00,100,2,", false),
    (",2025-11-09 06:00,100,2,\u{200f}", false),
    ("Dana,2025-11-09 06:00,100,two,30", false),
  )

  book = with_line_4(start)
  expect flags(book) == if is_in_doubt { doubted } else { ["left out 4"] }
  expect totals(book) == as_if_she_stayed
}

test "there's no doubt if an earlier line has her leaving after the move" {
  book = read_records(nameless_return.replace("04 08:00,", "04 08:00,2025-11-12 06:00"))
  expect flags(book) == ["left out 4"] and totals(book) == ["42 h", "96 h", "95 h", "98 h"]
}

test "nor if she has no loading times" {
  left = each("", "2025-11-04 12:00")
  book = read_records(
    """
      {headings}
      Amal,2025-11-03 06:00,10,2,30
      ,2025-11-03 12:00,100,2,30
      Amal,2025-11-04 06:00,100,1,,,,{left}
      """,
    cut_off: noon,
  )
  expect flags(book) == ["left out 3"]
}

test "with her name on it, it's her return, or takes her move with it if it can't be read" {
  named = with_line_4("Amal{nameless}")
  expect named.stays.size == 4 and flags(named) == []
  expect totals(named) == ["42 h", "120 h", "23 h", "27 h"]

  unread = with_line_4("Amal,2025-11-09 06:00,100,two,30")
  expect flags(unread) == ["left out 4", "left out 5"]
  expect totals(unread) == ["42 h", "96 h", "23 h", "3 h"]
}

test "a move has one such doubt, which names the first line in the sheet, and her next has none" {
  book = read_records("""
    {nameless_return}
    ,2025-11-08 06:00,200,1,30
    ,2025-11-10 06:00,200,1,30
    Amal,2025-11-10 07:00,150,1
    """)
  expect flags(book) == ["left out 4", "left out 7", "left out 8", "nameless 4 before 5"]
}

test "a move can have that doubt and the one for 168 hours" {
  book = read_records(nameless_return.replace("Amal,2025-11-10", "Amal,2025-11-20"))
  expect flags(book) == ["left out 4", "stayed 5", "nameless 4 before 5"]
}

test "an open stay is in doubt from a minute past 504 hours" {
  book = read_records(mid_season, cut_off: "2025-11-24 12:00")
  expect flags(book) == [] and totals(book)[2] == "484 h"
  expect flags(read_records(mid_season, cut_off: "2025-11-24 12:01")) == ["still_here 3"]
  expect flags(read_records(mid_season, cut_off: "2025-11-24 12:00", is_ticked: true))
    == ["still_here 2"]
}

test "that doubt is on her arrival's line alone, and other doubts are listed whatever their time" {
  text = "{mid_season}\nBahar,2025-11-04 00:00,15,3\nAmal,2026-01-05 06:00,200,1\nMoti,2026-02-01 00:00,0,1"
  expect flags(read_records(text, cut_off: "2025-11-25 01:00"))
    == ["left out 7", "still_here 3", "stayed 6"]
}

// Her loading always takes her first hour, so these lie on either side of both limits.
table Gap               | minutes: Int {
  minute                | 1
  week                  | 168 * hour
  over_a_week           | 168 * hour + 1
  week_from_loading     | 169 * hour
  over_one_from_loading | 169 * hour + 1
}

type Small = Int where 0 <= it <= 5

// One line of a visit. Lines are put in the sheet in order of `rank`.
type Stop {
  gap: Gap,
  gives_from: Bool,
  gives_to: Bool,
  gives_hours: Bool,
  // Her Left is the time of her next move, which may then repeat her length.
  leaves_to_move: Bool,
  repeats_length: Bool,
  rank: Small,
}

type Moves = List<Stop> where it.size <= 4
type Visit { is_noor: Bool, arrival: Stop, moves: Moves, departure_line: Small }
type Visits = List<Visit> where it.size <= 3

fn cell(minute: Int?) -> Text { clock.iso(minute else return "") }

test "a sheet has just the doubts that the rules call for, in any order of lines" (visits: Visits) {
  var lines = List<(Small, Text, List<Guess>)>(), clocks = [0, 0]
  for made in visits {
    stops = [made.arrival].list() + made.moves
    var times = List<Int>()
    for stop in stops {
      times.push((times.last() else clocks[Int(made.is_noor)]) + stop.gap.minutes)
    }

    (ready, gone) = (times[0] + hour, times[times.size - 1] + hour)
    clocks[Int(made.is_noor)] = gone

    // Otherwise her lines are left out, or she left without loading.
    loads = stops.any(it => it.gives_to or it.gives_hours)

    var lefts = List<Int?>()
    for i, stop in stops {
      at = times[i]
      has_length = i == 0 or (stop.repeats_length and lefts[i - 1] == at)
      var guesses = List<Guess>()
      if loads and not has_length and at - ready > 168 * hour and at - times[i - 1] > 168 * hour {
        if not lefts.any(it => it == at or it == gone) { guesses.push(:stayed) }
      }

      gives_just_hours = stop.gives_hours and not stop.gives_from and not stop.gives_to
      if gives_just_hours and stops[..i].any(it => it.gives_hours) { guesses.push(:loaded_once) }

      left: Int? = if i == made.departure_line {
        gone
      } else if stop.leaves_to_move {
        times.get(i + 1)
      } else {
        none
      }

      from = cell(if stop.gives_from { times[0] } else { none })
      to = cell(if stop.gives_to { ready } else { none })
      (length, hours) =
        (if has_length { "30" } else { "" }, if stop.gives_hours { "1" } else { "" })
      boat = if made.is_noor { "Noor" } else { "Dana" }
      lefts.push(left)
      lines.push(
        (stop.rank, "{boat},{cell(at)},0,1,{length},{from},{to},{hours},{cell(left)}", guesses)
      )
    }
  }

  var sheet: Text = "Boat,Arrived,Position,Row,Length,Loading from,Loading to,Loading hours,Left"
  var expected = List<(Int, Text, Guess)>()
  for i, (_, text, guesses) in lines.sorted_by(it => it.0) {
    sheet.add("\n{text}")
    for guess in guesses { expected.push((i + 2, text.cut(',').0, guess)) }
  }

  expect read_records(sheet).doubts.map(it => (it.line, it.boat, it.guess)) == expected
}

// One line of a visit, which comes `wait` minutes after her last one, or after her loading. Lines
// are put in the sheet in order of `rank`.
type PlainStop { wait: Small, rank: Small }
type PlainMoves = List<PlainStop> where it.size <= 3
type Slip = no_name | no_row | neither

type SlippedVisit {
  is_noor: Bool,
  arrival: PlainStop,
  loading_minutes: Small,
  moves: PlainMoves,
  is_recorded: Bool,
  slip: Slip?,
}

test "whatever arrivals are lost, no stay runs on into another visit without a doubt on that move" (
  visits: List<SlippedVisit>,
) {
  // Each line has its rank, its text and the number of its visit.
  var lines = List<(Small, Text, Int)>(), clocks = [0, 0]
  for number, made in visits {
    boat = if made.is_noor { "Noor" } else { "Dana" }
    arrives = clocks[Int(made.is_noor)] + made.arrival.wait + 1
    ready = arrives + made.loading_minutes
    var now = arrives
    for stop in made.moves {
      now += stop.wait + 1
      lines.push((stop.rank, "{boat},{clock.iso(now)},10,1", number))
    }

    gone = max(ready, now + 1)
    clocks[Int(made.is_noor)] = if made.is_recorded { gone } else { max(ready, now) }

    name = if made.slip is some(:no_name | :neither) { "" } else { boat }
    row = if made.slip is some(:no_row | :neither) { "" } else { "1" }
    left: Text = if made.is_recorded { clock.iso(gone) } else { "" }
    loading = "{clock.iso(arrives)},{clock.iso(ready)}"
    lines.push(
      (made.arrival.rank, "{name},{clock.iso(arrives)},10,{row},30,{loading},{left}", number)
    )
  }

  lines.sort_by(it => it.0)
  book = read_records("{headings}\n{lines.map(it => it.1).join("\n")}")
  for stay in book.stays {
    for i in 1..stay.moorings.size {
      (previous, move) = (stay.moorings[i - 1].line, stay.moorings[i].line)
      if lines[previous - 2].2 != lines[move - 2].2 {
        expect book.doubts.any(it => it.line == move)
      }
    }
  }

  // The doubts that nameless lines cause change no stay.
  named = lines.map(it => if it.1.starts_with(",") { "" } else { it.1 })
  expect book.stays == read_records("{headings}\n{named.join("\n")}").stays
}
