// Which headings are understood, and what's said of the others.
import test_tabs { css }
import ../rules/span { Span }
import ../rules/stay { all_moorings }
import ../testing/browsing { open_records, paste_records, retype_records, shown_totals }
import ../testing/reading { entries_in, flags, read_records, totals }
import ../testing/sheets { headings, hours_headings, small_sheet }
import ./clock
import ./logbook { Logbook }

test "the columns are known by their other names, and bars can separate them" {
  others = each(
    "Vessel|Tied up|Quay position|Abreast|LOA|Loading started|Loading finished|Departed",
    "Boat name|Time|Position (m)|Tier|Length (m)|Loading start|Loading end|Departure",
  )

  book = read_records(small_sheet.replace(headings, others).replace(",", "|"))
  expect totals(book) == ["42 h", "24 h", "23 h", "5 h"] and flags(book) == []
  expect book.ignored_headings == [] and book.metre_headings == []
}

const misnamed = """
  Boat,Arrived,Position,Row,Length,Start loading,Finish loading,Left
  Amal,2025-11-03 06:00,10,1,30,2025-11-03 08:00,2025-11-04 08:00,2025-11-06 06:00
  Bahar,2025-11-03 12:00,15,2,30,2025-11-03 14:00,2025-11-05 14:00,2025-11-05 15:00
  """

const with_cargo = """
  Boat,Arrived,Position,Row,Length,Loading from,Loading to,Left,Cargo
  Amal,2025-11-03 06:00,10,1,30,2025-11-03 08:00,2025-11-04 08:00,2025-11-06 06:00,Rice
  Bahar,2025-11-03 12:00,15,2,30,2025-11-03 14:00,2025-11-05 14:00,2025-11-05 15:00,Tea
  """

const no_loading_column = "The first line has to name the columns. It's missing one of Loading from, Loading to or Loading hours."

test "text with missing or doubled headings is refused whole" {
  expect entries_in("Boat,Arrived,Length,Loading to") fails Refusal {
    message: "The first line has to name the columns. It's missing Position, Row.",
    ..,
  }

  expect entries_in("Boat,Arrived,Length") fails Refusal {
    message: "The first line has to name the columns. It's missing Position, Row, one of Loading from, Loading to or Loading hours.",
    ..,
  }

  expect entries_in("Name,{hours_headings}\n") fails Refusal {
    message: "Two columns both mean Boat. Rename one of them.",
    ..,
  }
}

test "a sheet with no known heading for loading is refused" with test_tabs {
  (text, ignored) = each(
    (misnamed, "Ignored columns: “Start loading”, “Finish loading”."),
    (
      "Boat,Arrived,Position,Row,Length,Loading time,Left\nAmal,2025-11-03 06:00,10,1,30,24,2025-11-06 06:00",
      "Ignored column: “Loading time”.",
    ),
  )

  tab = paste_records(text)
  expect tab.texts(css(".preview p")) == ["Line 1: {no_loading_column}", ignored]
  expect tab.is_disabled("Draw the season")
}

test "an ignored column is named, but it's no flag, and the season is drawn" with test_tabs {
  tab = paste_records(with_cargo)
  expect tab.texts(css(".preview p"))
    == ["Read 2 stays, from 3 Nov 2025 to 6 Nov 2025.", "Ignored column: “Cargo”."]
  tab.click("Draw the season")
  expect shown_totals(tab) == ["72 h", "2 h", "31 h", "18 h", "123 h"]
  expect tab.count(css(".flag-link, .caveat, #flags li")) == 0
}

test "ignored headings are drawn in the sheet's order, whatever their script" with test_tabs {
  tab = paste_records(with_cargo.replace("Cargo", "الحمولة,الوكيل,2025,, Notes, Notes"))
  expect tab.texts(css(".preview .ignored"))
    == ["Ignored columns: “الحمولة”, “الوكيل”, “2025”, “Notes”, “Notes”."]
  starts = tab.bounding_boxes(css(".preview bdi")).map(it => it.x)
  expect starts.size == 5 and starts == starts.sorted()
}

test "a saved sheet that's refused says why, shows no figures, and can be corrected"
    with test_tabs {
  tab = open_records(misnamed)
  expect tab.texts(css("main :is(h2, p)")) == [
    "Your records can't be drawn",
    "Line 1: {no_loading_column}",
    "Ignored columns: “Start loading”, “Finish loading”.",
    "Your records are still saved. Choose Edit records to correct them.",
  ]
  expect tab.texts(css(".masthead p, .flag-link")) == ["Your records"]

  tab.click("Edit records")
  expect tab.value("Records") == misnamed
  retype_records(tab, misnamed.replace("Start loading,Finish loading", "Loading from,Loading to"))
  tab.click("Draw the season")
  expect tab.texts(css(".sum dd")) == ["123 h"] and tab.count(css(".ignored")) == 0
}

test "a saved sheet's ignored columns are named without opening the dialog" with test_tabs {
  tab = open_records(with_cargo.replace("Left", "Gone"))
  expect tab.texts(css(".period .ignored")) == ["Ignored columns: “Gone”, “Cargo”."]
  tab.click("Sample season")
  expect tab.count(css(".ignored")) == 0
}

const in_feet = """
  Boat,Arrived,Position,Row,Length (قدم),Loading hours
  Amal,2025-11-03 06:00,10,1,100,24
  Bahar,2025-11-03 06:00,60,2,100,24
  Bahar,2025-11-05 06:00,200,1
  """

const said_of_feet = "“Length (قدم)” is read as metres."

test "a length in feet is said to be read as metres, and is no flag" with test_tabs {
  set_time_limit(120s)
  tab = paste_records(in_feet)
  expect tab.texts(css(".preview p"))
    == ["Read 2 stays, from 3 Nov 2025 to 6 Nov 2025.", said_of_feet]
  tab.click("Draw the season")
  expect tab.texts(css(".period p")) == [said_of_feet]
  tab.reload()
  expect tab.texts(css(".period p")) == [said_of_feet]
  expect shown_totals(tab)[2] == "24 h"
  expect tab.count(css(".flag-link, #flags li")) == 0
}

test "nothing is said of another bilingual heading, or of a length in metres" with test_tabs {
  tab = paste_records(in_feet.replace("Boat", "Boat القارب").replace("قدم", "m"))
  expect tab.texts(css(".preview p")) == ["Read 2 stays, from 3 Nov 2025 to 6 Nov 2025."]
  tab.click("Draw the season")
  expect shown_totals(tab)[2] == "24 h"
  expect tab.count(css(".period p, .flag-link")) == 0
}

test "a saved sheet that's refused still says which headings are read as metres" with test_tabs {
  tab = open_records(in_feet.replace("Position,Row", "الموقع Position,Line"))
  expect tab.texts(css(".refusal p"))[1..4]
    == ["Ignored column: “Line”.", "“الموقع Position” is read as metres.", said_of_feet]
}

type Small = Int where 0 <= it <= 6
type Meaning = loading | other | unknown | blank

table Heading | typed: Str       | meaning: Meaning {
  row         | "Row"            | :other
  left        | "Sailed"         | :other
  from        | "loading FROM"   | :loading
  to          | "Ready"          | :loading
  hours       | "Loading hours"  | :loading
  start       | "Start loading"  | :unknown
  time        | "Loading  TIME"  | :unknown
  cargo       | "Cargo, in tons" | :unknown
  arabic      | "الحمولة"        | :unknown
  number      | "#"              | :unknown
  empty       | ""               | :blank
  space       | " "              | :blank
}

type Headings = List<(Heading, Small)> where it.size <= 6

test "every ignored column is named, and a sheet is only read if a loading column is known" (
  drawn: Headings,
  has_row: Bool,
  has_open_quote: Bool,
) {
  added = drawn + if has_row { [(Heading.row, 3)] } else { [] }
  var columns: List<(Text, Text, Meaning)> = [
    ("Boat", "Noor", :other),
    ("Arrived", clock.iso(0), :other),
    ("Position", "0", :other),
    ("Length", "30", :other),
  ]
  for (heading, place) in added {
    cell: Text = match heading {
      :row => "1"
      :left => clock.iso(60)
      else => ""
    }

    columns.insert(min(place, columns.size), (heading.typed, cell, heading.meaning))
  }

  lines = [columns.map(it => "\"{it.0}\"").join(","), columns.map(it => it.1).join(",")]
  logbook = Logbook.read(lines.join("\n") + if has_open_quote { "\n\"Dana" } else { "" })
  expect logbook.ignored_headings == columns.filter(it => it.2 == :unknown).map(it => it.0)

  known = added.map(it => it.0).filter(it => it.meaning is :loading | :other)
  is_readable = known.has(:row)
    and known.any(it => it.meaning == :loading)
    and Set.of(known).size == known.size
    and not has_open_quote
  expect (logbook.refusal is none) == is_readable and logbook.left_out.all(it => it.line == 2)
  expect logbook.refusal?.line != 2
  expect logbook.stays.size == Int(is_readable and known.has(:left))
}

// What may be typed beside a heading without changing which column it is.
table Beside | typed: Str | has_letter: Bool {
  nothing    | ""         | false
  arabic     | " (قدم) "  | true
  persian    | "فوت"      | true
  hindi      | " फ़ुट"      | true
  russian    | " футы"    | true
  accented   | " É"       | true
  numbers    | " 2 ٣"     | false
  symbols    | " (#) – ′" | false
  invisible  | "\u{200f}" | false
}

type Retitled { before: Beside, after: Beside, has_other_name: Bool, rank: Small }

test "a distance whose heading has letters that weren't matched is said to be in metres" (
  retitled: [Retitled; 7],
) {
  // Each has two names, a cell, and whether it's a distance.
  columns = [
    ("Boat", "Dhow", "Noor", false),
    ("Arrived", "Time", "1970-01-01 00:00", false),
    ("Position", "Quay position", "10", true),
    ("Row", "Tier", "1", false),
    ("Length (M)", "LOA", "30", true),
    ("Loading hours", "Load hours", "1", false),
    ("Width", "", "8", false),
  ]

  var made = List<(Small, Text, Text, Bool)>()
  for i, (name, other_name, cell, is_distance) in columns {
    Retitled { before, after, has_other_name, rank } = retitled[i]
    heading = "{before.typed}{if has_other_name { other_name } else { name }}{after.typed}"
    made.push((rank, heading, cell, is_distance and (before.has_letter or after.has_letter)))
  }

  made.sort_by(it => it.0)
  logbook = read_records("{made.map(it => it.1).join("\t")}\n{made.map(it => it.2).join("\t")}")
  expect logbook.metre_headings == made.filter(it => it.3).map(it => it.1)
  expect logbook.left_out == [] and all_moorings(logbook.stays)[0].along == Span(1000, 4000)
}
