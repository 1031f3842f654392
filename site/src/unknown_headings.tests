// Sheets with headings that the page doesn't understand.
import test_tabs { css }
import ./small_wharf { open_records, paste_records }

const misnamed = """
  Boat,Arrived,Position,Row,Length,Start loading,Finish loading,Left
  Amal,2025-11-03 06:00,10,1,30,2025-11-03 08:00,2025-11-04 08:00,2025-11-06 06:00
  Bahar,2025-11-03 12:00,15,2,30,2025-11-03 14:00,2025-11-05 14:00,2025-11-05 15:00
  """

const with_cargo = """
  Boat,Arrived,Position,Row,Length,Loading from,Loading to,Left,Cargo
  Amal,2025-11-03 06:00,10,1,30,2025-11-03 08:00,2025-11-04 08:00,2025-11-06 06:00,Rice
  Bahar,2025-11-03 12:00,15,2,30,2025-11-03 14:00,2025-11-05 14:00,2025-11-05 15:00,Tea
  """

const refusal = "The first line has to name the columns. It's missing one of Loading from, Loading to or Loading hours."

test "a sheet with no known heading for loading is refused" with test_tabs {
  (text, ignored) = each(
    (misnamed, "Ignored columns: “Start loading”, “Finish loading”."),
    (
      "Boat,Arrived,Position,Row,Length,Loading time,Left\nAmal,2025-11-03 06:00,10,1,30,24,2025-11-06 06:00",
      "Ignored column: “Loading time”.",
    ),
  )

  tab = paste_records(text)
  expect tab.texts(css(".preview p")) == ["Line 1: {refusal}", ignored]
  expect tab.is_disabled("Draw the season")
}

test "an ignored column is named, but it's no flag, and the season is drawn" with test_tabs {
  tab = paste_records(with_cargo)
  expect tab.texts(css(".preview p"))
    == ["Read 2 stays, from 3 Nov 2025 to 6 Nov 2025.", "Ignored column: “Cargo”."]
  tab.click("Draw the season")
  expect tab.texts(css(".totals dd:not(.share)")) == ["72 h", "2 h", "31 h", "18 h", "123 h"]
  expect tab.count(css(".flag-link, .caveat, #flags li")) == 0
}

test "ignored headings are drawn in the sheet's order, whatever their script" with test_tabs {
  tab = paste_records(with_cargo.replace("Cargo", "الحمولة,الوكيل,2025,, Notes, Notes"))
  expect tab.texts(css(".preview .ignored"))
    == ["Ignored columns: “الحمولة”, “الوكيل”, “2025”, “Notes”, “Notes”."]
  starts = tab.bounding_boxes(css(".preview bdi")).map(it => it.x)
  expect starts.size == 5 and starts == starts.sorted()
}

test "a saved sheet that's refused says why, shows no figures, and can be corrected"
    with test_tabs {
  tab = open_records(misnamed)
  expect tab.texts(css("main :is(h2, p)")) == [
    "Your records can't be drawn",
    "Line 1: {refusal}",
    "Ignored columns: “Start loading”, “Finish loading”.",
    "Your records are still saved. Choose Edit records to correct them.",
  ]
  expect tab.texts(css(".masthead p, .flag-link")) == ["Your records"]

  tab.click("Edit records")
  expect tab.value("Records") == misnamed
  tab.type("Records", "")
  tab.paste("Records", misnamed.replace("Start loading,Finish loading", "Loading from,Loading to"))
  tab.click("Draw the season")
  expect tab.texts(css(".sum dd")) == ["123 h"] and tab.count(css(".ignored")) == 0
}

test "a saved sheet's ignored columns are named without opening the dialog" with test_tabs {
  tab = open_records(with_cargo.replace("Left", "Gone"))
  expect tab.texts(css(".period .ignored")) == ["Ignored columns: “Gone”, “Cargo”."]
  tab.click("Sample season")
  expect tab.count(css(".ignored")) == 0
}
