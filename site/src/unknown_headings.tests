// Sheets with headings that the page doesn't understand.
import test_tabs { css }
import ./testing/browsing { open_records, paste_records, shown_totals }

const misnamed = """
  Boat,Arrived,Position,Row,Length,Start loading,Finish loading,Left
  Amal,2025-11-03 06:00,10,1,30,2025-11-03 08:00,2025-11-04 08:00,2025-11-06 06:00
  Bahar,2025-11-03 12:00,15,2,30,2025-11-03 14:00,2025-11-05 14:00,2025-11-05 15:00
  """

const with_cargo = """
  Boat,Arrived,Position,Row,Length,Loading from,Loading to,Left,Cargo
  Amal,2025-11-03 06:00,10,1,30,2025-11-03 08:00,2025-11-04 08:00,2025-11-06 06:00,Rice
  Bahar,2025-11-03 12:00,15,2,30,2025-11-03 14:00,2025-11-05 14:00,2025-11-05 15:00,Tea
  """

const refusal = "The first line has to name the columns. It's missing one of Loading from, Loading to or Loading hours."

test "a sheet with no known heading for loading is refused" with test_tabs {
  (text, ignored) = each(
    (misnamed, "Ignored columns: “Start loading”, “Finish loading”."),
    (
      "Boat,Arrived,Position,Row,Length,Loading time,Left\nAmal,2025-11-03 06:00,10,1,30,24,2025-11-06 06:00",
      "Ignored column: “Loading time”.",
    ),
  )

  tab = paste_records(text)
  expect tab.texts(css(".preview p")) == ["Line 1: {refusal}", ignored]
  expect tab.is_disabled("Draw the season")
}

test "an ignored column is named, but it's no flag, and the season is drawn" with test_tabs {
  tab = paste_records(with_cargo)
  expect tab.texts(css(".preview p"))
    == ["Read 2 stays, from 3 Nov 2025 to 6 Nov 2025.", "Ignored column: “Cargo”."]
  tab.click("Draw the season")
  expect shown_totals(tab) == ["72 h", "2 h", "31 h", "18 h", "123 h"]
  expect tab.count(css(".flag-link, .caveat, #flags li")) == 0
}

test "ignored headings are drawn in the sheet's order, whatever their script" with test_tabs {
  tab = paste_records(with_cargo.replace("Cargo", "الحمولة,الوكيل,2025,, Notes, Notes"))
  expect tab.texts(css(".preview .ignored"))
    == ["Ignored columns: “الحمولة”, “الوكيل”, “2025”, “Notes”, “Notes”."]
  starts = tab.bounding_boxes(css(".preview bdi")).map(it => it.x)
  expect starts.size == 5 and starts == starts.sorted()
}

test "a saved sheet that's refused says why, shows no figures, and can be corrected"
    with test_tabs {
  tab = open_records(misnamed)
  expect tab.texts(css("main :is(h2, p)")) == [
    "Your records can't be drawn",
    "Line 1: {refusal}",
    "Ignored columns: “Start loading”, “Finish loading”.",
    "Your records are still saved. Choose Edit records to correct them.",
  ]
  expect tab.texts(css(".masthead p, .flag-link")) == ["Your records"]

  tab.click("Edit records")
  expect tab.value("Records") == misnamed
  tab.type("Records", "")
  tab.paste("Records", misnamed.replace("Start loading,Finish loading", "Loading from,Loading to"))
  tab.click("Draw the season")
  expect tab.texts(css(".sum dd")) == ["123 h"] and tab.count(css(".ignored")) == 0
}

test "a saved sheet's ignored columns are named without opening the dialog" with test_tabs {
  tab = open_records(with_cargo.replace("Left", "Gone"))
  expect tab.texts(css(".period .ignored")) == ["Ignored columns: “Gone”, “Cargo”."]
  tab.click("Sample season")
  expect tab.count(css(".ignored")) == 0
}

const in_feet = """
  Boat,Arrived,Position,Row,Length (قدم),Loading hours
  Amal,2025-11-03 06:00,10,1,100,24
  Bahar,2025-11-03 06:00,60,2,100,24
  Bahar,2025-11-05 06:00,200,1
  """

const said_of_feet = "“Length (قدم)” is read as metres."

test "a length in feet is said to be read as metres, and is no flag" with test_tabs {
  set_time_limit(120s)
  tab = paste_records(in_feet)
  expect tab.texts(css(".preview p"))
    == ["Read 2 stays, from 3 Nov 2025 to 6 Nov 2025.", said_of_feet]
  tab.click("Draw the season")
  expect tab.texts(css(".period p")) == [said_of_feet]
  tab.reload()
  expect tab.texts(css(".period p")) == [said_of_feet]
  expect shown_totals(tab)[2] == "24 h"
  expect tab.count(css(".flag-link, #flags li")) == 0
}

test "nothing is said of another bilingual heading, or of a length in metres" with test_tabs {
  tab = paste_records(in_feet.replace("Boat", "Boat القارب").replace("قدم", "m"))
  expect tab.texts(css(".preview p")) == ["Read 2 stays, from 3 Nov 2025 to 6 Nov 2025."]
  tab.click("Draw the season")
  expect shown_totals(tab)[2] == "24 h"
  expect tab.count(css(".period p, .flag-link")) == 0
}

test "a saved sheet that's refused still says which headings are read as metres" with test_tabs {
  tab = open_records(in_feet.replace("Position,Row", "الموقع Position,Line"))
  expect tab.texts(css(".refusal p"))[1..4]
    == ["Ignored column: “Line”.", "“الموقع Position” is read as metres.", said_of_feet]
}
