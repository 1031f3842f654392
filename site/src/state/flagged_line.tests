// Going from a flag to its line in the dialog.
import test_tabs { css }
import ../testing/browsing { open_records, retype_records }
import ../testing/sheets { intruder, march_wharf }

with test_tabs

test "a flag opens the records at its line, and goes once that's corrected" {
  tab = open_records(march_wharf.replace("\nDana,", "\n,").replace("\n", each("\n", "\r\n", "\r")))
  tab.click("Line 6")
  tab.press("Z")
  tab.click("Draw the season")
  expect tab.count(css("#flags li")) == 0 and tab.texts(css(".sum dd")) == ["85 h"]
}

test "a flag finds its line, after edits that haven't been drawn have moved it" {
  set_time_limit(120s)
  flagged = march_wharf.replace("\nDana,", "\n,") + intruder
  (removed, added) = (each(0, 1, 2), each(0, 1))
  edited = flagged.lines()[..5 - removed].list()
    + List.filled(added, intruder.trim())
    + flagged.lines()[5..].list()
  tab = open_records(flagged)
  tab.click("Edit records")
  retype_records(tab, edited.join("\n"))
  tab.click("Close")
  tab.click("Line 6")
  tab.press("Z")
  expect tab.value("Records") == edited.join("\n").replace("\n,", "\nZ,")
}

test "a flag finds its line, and not a replaced copy that her edits have moved nearer" {
  stray = "\nMoti,2026-03-01 01:00,0,1"
  tab = open_records(march_wharf + stray + stray)
  tab.click("Edit records")
  retype_records(tab, march_wharf + intruder + stray + stray)
  tab.click("Close")
  tab.click("Line 8")
  tab.press("Z")
  expect tab.value("Records") == march_wharf + intruder + stray + stray.replace("Moti", "ZMoti")
}
