// Sheets in which a quote mark stands for "the same as above".
import test_tabs { css }
import ./testing/browsing { open_records, paste_records, shown_totals }

with test_tabs

const amal = """
  Boat,Arrived,Position,Row,Length,Loading hours,Cargo
  Amal,2025-11-03 06:00,10,1,30,24,tyres
  """

const with_dittos = """
  {amal}
  Bahar,2025-11-03 07:00,60,1,30,24,"
  Dana,3 Nov,110,1,30,24,"
  """

const refusal = "Line 3: A quote mark here runs on into the next record. Remove it, or if it's a ditto mark, write the cell out."

test "a ditto mark doesn't hide a boat whose date is mistyped" {
  tab = paste_records(with_dittos)
  expect tab.texts(css(".preview p")) == [refusal, "Ignored column: “Cargo”."]
  expect tab.is_disabled("Draw the season")
}

test "a sheet that was saved with ditto marks says why it isn't drawn" {
  tab = open_records(with_dittos)
  expect tab.texts(css(".refusal .danger")) == [refusal] and tab.count(css(".totals")) == 0
}

test "a note of two lines and an empty quoted cell aren't ditto marks" {
  tab = open_records("""
    {amal}
    Bahar,2025-11-03 07:00,60,1,30,24,"tyres, rice, tea, cloth
    and a car"
    Dana,2025-11-03 08:00,110,1,30,24,""
    """)
  expect tab.has_text(css(".masthead p"), "3 stays")
  expect shown_totals(tab)[0] == "72 h" and tab.count(css(".flag-link")) == 0
}
