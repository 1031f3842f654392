// When a boat is taken to have left, if her Left is blank.
import test_tabs { css }
import ../records/clock
import ../sample/sample
import ../testing/browsing { open_records }
import ../testing/reading { flags, read_lines, read_records, totals }
import ../testing/sheets { amal_without_left, bahar, headings }
import ./fixtures { moored }
import ./span { Span }
import ./report
import ./season { Season }
import ../views/blame { by_whom }

fn unrecorded(id: Int, row: Int, along: Span, loading: Span) -> Stay {
  Stay(moored(id, row, along, loading, loading).moorings, loading, departure: :estimated)
}

fn departures(take stays: List<Stay>) -> List<Int> {
  estimate_departures(edit stays)
  stays.map(stay => stay.during.to)
}

test "a delay passes inward, even from a boat that doesn't overlap the innermost" {
  inner = unrecorded(1, 1, Span(0, 30), Span(0, 10))
  middle = unrecorded(2, 2, Span(20, 50), Span(0, 20))
  outer = unrecorded(3, 3, Span(40, 70), Span(0, 90))
  expect departures([inner, middle, outer]) == [90, 90, 90]
  expect departures([inner, outer]) == [10, 90]
}

test "she slips out through the first gap" {
  inner = unrecorded(1, 1, Span(0, 30), Span(0, 10))
  outside =
    [Span(41, 60), Span(30, 40), Span(5, 30)].map(it => moored(it.from, 2, Span(0, 30), it, it))
  expect departures(outside + [inner]) == [60, 40, 30, 40]
}

test "a recorded departure stands, even if she had to be warped out past another boat" {
  inner = moored(1, 1, Span(0, 30), Span(0, 20), Span(0, 10))
  expect departures([inner, unrecorded(2, 2, Span(0, 30), Span(0, 90))]) == [20, 90]
}

// The rest of this file goes from a sheet's text to its figures.
//
// Amal is ready on 4 Nov at 08:00, and Bahar lies outside her until 8 Nov at 14:00.
const amal_and_bahar = """
  Boat,Arrived,Position,Row,Length,Loading from,Loading to,Left
  Amal,2025-11-03 06:00,10,1,30,2025-11-03 08:00,2025-11-04 08:00,
  Bahar,2025-11-03 12:00,35,2,30,2025-11-03 14:00,2025-11-08 14:00,
  """

const dana_in_her_place = "Dana,2025-11-05 06:00,4,1,30,2025-11-05 08:00,2025-11-06 08:00,"

// Their stays, which are known by their lines.
const amals_stay = 2
const bahars_stay = 3

fn season_of(text: Str) -> Season {
  book = read_records(text)
  expect book.left_out == []
  Season(book.stays)
}

fn adding(lines: Str) -> Season { season_of("{amal_and_bahar}\n{lines}") }

fn outcome(season: Season, id: Int) -> Text {
  history = season.timeline(id) else panic("there's no such stay")
  stay = history.stay
  minutes = history.spells.filter(it => it.activity == :boxed_in).sum(it => it.during.length())
  "{clock.short(stay.during.to)} {stay.departure.label}, boxed in {clock.duration(minutes)}{by_whom(history, stay.during)}"
}

fn clash_times(season: Season) -> List<Text> { season.clashes.map(it => clock.range(it.during())) }

test "she has gone once another boat arrives in her place" {
  season = adding(dana_in_her_place)
  expect outcome(season, amals_stay) == "5 Nov 06:00 estimated, boxed in 22 h by Bahar"
  expect report.shares(season, season.dates).map(it => clock.duration(it.held_others))
    == ["0 h", "22 h", "0 h"]
  expect season.clashes == []
}

test "a recorded departure stands, whatever it clashes with" {
  season = season_of(
    "{amal_and_bahar.replace("04 08:00,", "04 08:00,2025-11-05 12:00")}\n{dana_in_her_place}"
  )
  expect outcome(season, amals_stay) == "5 Nov 12:00 recorded, boxed in 28 h by Bahar"
  expect clash_times(season) == ["5 Nov 06:00 to 5 Nov 12:00"]
}

test "a recorded departure is believed, even if it's a month late" {
  late = bahar.replace("2025-11-05 07:00", "2025-12-05 07:00")
  book = read_lines([amal_without_left, late], under: headings)
  expect flags(book) == [] and totals(book) == ["42 h", "24 h", "743 h", "723 h"]
}

test "a centimetre takes her place, but touching end to end doesn't" {
  (length, expected) = each(
    ("10", "8 Nov 14:00 estimated, boxed in 102 h by Bahar"),
    ("10.01", "5 Nov 06:00 estimated, boxed in 22 h by Bahar"),
  )

  season = adding("Dana,2025-11-05 06:00,0,1,{length},2025-11-05 08:00,2025-11-06 08:00,")
  expect outcome(season, amals_stay) == expected and season.clashes == []
}

fn dana_moving_in_at(time: Str) -> Season {
  adding(
    "Dana,2025-11-04 06:00,100,1,30,2025-11-05 08:00,2025-11-06 08:00,\nDana,2025-11-04 {time},4,1"
  )
}

test "a move into her place at her earliest minute ends her stay" {
  season = dana_moving_in_at("08:00")
  expect outcome(season, amals_stay) == "4 Nov 08:00 estimated, boxed in 0 h"
    and season.clashes == []
}

test "a move into her place a minute before that is a clash" {
  season = dana_moving_in_at("07:59")
  expect outcome(season, amals_stay) == "8 Nov 14:00 estimated, boxed in 102 h by Bahar"
  expect clash_times(season) == ["4 Nov 07:59 to 6 Nov 08:00"]
}

test "if she moves once she's loaded, her earliest minute is the one after the move" {
  (time, expected, clashes) = each(
    ("06:00", "8 Nov 14:00 estimated, boxed in 102 h by Bahar", 1),
    ("06:01", "5 Nov 06:01 estimated, boxed in 22 h 1 min by Bahar", 0),
  )

  season = adding(
    "Amal,2025-11-05 06:00,50,1\nDana,2025-11-05 {time},60,1,30,2025-11-05 08:00,2025-11-06 08:00,"
  )
  expect outcome(season, amals_stay) == expected and season.clashes.size == clashes
}

test "she has gone once she ties up on another stay" {
  name = each("Amal", "AMAL")
  season = adding("{name},2025-11-06 06:00,10,3,30,2025-11-06 08:00,2025-11-09 08:00,")
  expect outcome(season, amals_stay) == "6 Nov 06:00 estimated, boxed in 46 h by Bahar"
  expect outcome(season, bahars_stay) == "9 Nov 08:00 estimated, boxed in 18 h by Amal"
  expect season.clashes == []
}

test "a boat whose place is taken blocks nobody after that" {
  season = adding("""
    Fajr,2025-11-03 13:00,50,3,30,2025-11-03 14:00,2025-11-09 20:00,
    Dana,2025-11-09 02:00,45,2,30,2025-11-09 02:00,2025-11-09 22:00,
    """)
  expect outcome(season, bahars_stay) == "9 Nov 02:00 estimated, boxed in 12 h by Fajr"
  expect outcome(season, amals_stay) == "9 Nov 02:00 estimated, boxed in 114 h by Bahar"
  expect season.clashes == []
}

test "a line that was left out ends nobody's stay" {
  line = each(
    "Dana,2025-11-05 06:00,4,1,30,soon,2025-11-06 08:00,",
    "Dana,2025-11-05 06:00,4,1,30,2025-11-05 05:00,2025-11-06 08:00,",
    "Amal,2025-11-05 06:00,90,1,30,2025-11-05 05:00,2025-11-06 08:00,",
  )

  book = read_records("{amal_and_bahar}\n{line}")
  expect book.left_out.map(it => it.line) == [4]
  expect outcome(Season(book.stays), amals_stay) == "8 Nov 14:00 estimated, boxed in 102 h by Bahar"
}

test "the sample has much the same figures without its departures" {
  recorded = read_records(sample.records())
  expect totals(recorded)[2] == "4,623 h 30 min" and recorded.season().clashes.size == 5

  lines = sample.records().lines()[1..].map(it => it.split(',').list().first_items(7).join(","))
  blanked = read_lines(lines, under: sample.headings)
  expect totals(blanked) == ["15,006 h", "10,912 h 15 min", "4,382 h 30 min", "580 h 15 min"]
  expect blanked.season().clashes.size == 5

  for book in [recorded, blanked] { expect book.left_out == [] and book.doubts == [] }
}

test "the page shows that she left as her place was taken, and flags nothing" with test_tabs {
  tab = open_records("{amal_and_bahar}\n{dana_in_her_place}")
  tab.click(css(".stays button", text: "Amal"))
  expect tab.texts(css(".stay-card header"))
    == ["Amal 3 Nov 06:00 to 5 Nov 06:00, 48 h in all Departure estimated"]
  expect tab.texts(css(".spells li")) == ["Idle 2 h", "Working 24 h", "Boxed in 22 h by Bahar"]
  expect tab.count(css(".flag-link, .caveat")) == 0
}
