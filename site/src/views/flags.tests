import test_tabs { becomes_true, css }
import ../testing/browsing { cursor_time, open_records, shown_flags, shown_totals, summary }
import ../testing/sheets { amal, intruder, march_wharf, small_sheet }

with test_tabs

test "clean records have no flags" {
  tab = open_records(march_wharf)
  expect tab.is_visible("Every line was read, and no two boats are ever in one place.")
  expect tab.count(css(".flag-link, .caveat")) == 0
}

test "a clash names both lines, and can be shown" {
  tab = open_records(march_wharf + intruder)
  tab.click("1 flag")
  expect tab.is_focused(css("#flags"))
  expect tab.texts(css("#flags li :is(b, span)")) == [
    "Two boats in one place",
    "1 Mar 04:00 to 1 Mar 06:00",
    "Line 7: Fajr, row 1, 85–105 m",
    "Line 6: Dana, row 1, 60–90 m (departure estimated)",
  ]
  tab.click("Show lines 7 and 6")
  expect cursor_time(tab) == "Sun 1 Mar 2026, 04:00" and tab.count(css(".boat.flagged")) == 2
}

test "a period's figures count a clash as it's recorded, and say so" {
  tab = open_records(march_wharf + intruder)
  expect tab.texts(css(".sum dd, .caveat"))
    == ["90 h", "This includes 1 clash, counted as recorded."]
  tab.type("From", "2026-03-01T06:00")
  expect tab.count(css(".caveat")) == 0
}

test "a line that's left out is flagged, and so is one boat in two places" {
  tab = open_records(
    "{march_wharf}\nAmal,2026-03-01 01:00,110,1,30,,,2026-03-01 03:00\nMoti,2026-03-01 01:00,0,1"
  )
  expect shown_flags(tab) == ["Line 8 was left out (Moti)", "One boat in two places"]
  expect tab.is_visible("2 flags")
    and tab.is_visible("This leaves out 1 line that couldn't be used.")
}

test "three boats in one place are three flags" {
  tab = open_records(march_wharf + intruder + intruder.replace("Fajr", "Moti"))
  expect tab.is_visible("3 flags") and tab.count(css("#flags li")) == 3
  expect tab.texts(css(".caveat")) == ["This includes 3 clashes, counted as recorded."]
}

test "a long list of flags can be scrolled to its last" {
  boats =
    List.filled_by(30, n => "\nDhow {n},2026-03-01 00:00,200,1,20,,,2026-03-01 06:00\nNote {n}")
  tab = open_records(march_wharf + boats.join(""))
  tab.click("465 flags")
  expect tab.is_visible("Line 8") and not tab.is_visible("Show lines 63 and 65")
  expect becomes_true(2s, () => {
    tab.scroll_by(css("#flags"), 0.0, 100_000.0)
    tab.is_visible("Show lines 63 and 65")
  })
}

test "a place that she moved on from isn't called an estimate" {
  tab = open_records("{march_wharf}{intruder}\nDana,2026-03-01 12:00,110,1")
  expect tab.texts(css("#flags li span")).last() == "Line 6: Dana, row 1, 60–90 m"
}

test "a corrected position is one boat in two places, and a corrected name is two boats in one" {
  (name, title) = each(("AMAL", "One boat in two places"), ("Amel", "Two boats in one place"))
  tab = open_records("{small_sheet}\n{amal.replace("Amal", name).replace(",10,", ",11,")}")
  expect shown_flags(tab) == [title] and tab.is_visible("Show lines 2 and 4")
  expect summary(tab).contains("3 stays")
  expect shown_totals(tab)[..4] == ["66 h", "24 h", "46 h", "9 h"]

  // It's the 29 m that both lines claim that's hatched.
  expect tab.attribute(css(".clash-mark"), "d") == "M1100 360h2900v3060h-2900z"
}
