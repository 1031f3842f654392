import test_tabs { css, role }
import ../testing/browsing {
  chart_view, click_at, hours_across, measured, open_records, select_hours, shown_totals,
}
import ../testing/sheets { march_wharf }

with test_tabs

test "with nothing selected, the whole season is measured" {
  expect open_records(march_wharf).texts(css(".totals div")) == [
    "Working 42 h 49%",
    "Waiting for the quay 18 h 21%",
    "Boxed in 20 h 24%",
    "Idle 5 h 6%",
    "All boats' time 85 h",
  ]
}

test "a drag in either direction measures a period, which a click doesn't lose" {
  (from, to) = each((9.0, 20.0), (20.0, 9.0))
  tab = open_records(march_wharf)
  select_hours(tab, from, to)
  click_at(tab, 145.0, 30.0)
  expect measured(tab) == "2026-03-01T09:00 to 2026-03-01T20:00"
  expect shown_totals(tab) == ["10 h", "11 h", "12 h", "0 h", "33 h"]
  tab.click("Zoom to it")
  expect chart_view(tab) == "15000 660 from 09:00"
  tab.click("Clear")
  expect measured(tab) == "2026-03-01T00:00 to 2026-03-03T00:00"
}

test "a drag that's interrupted, or that turns into a pinch, leaves the old period" {
  is_interrupted = each(true, false)
  tab = open_records(march_wharf)
  select_hours(tab, 9.0, 20.0)
  tab.finger_down(css("#chart"), 300.0, 200.0)
  tab.finger_move(css("#chart"), 300.0, 260.0)
  expect measured(tab) != "2026-03-01T09:00 to 2026-03-01T20:00"
  if is_interrupted {
    tab.cancel_touch()
  } else {
    tab.finger_down(css("#chart"), 300.0, 50.0, finger: 2)
    tab.finger_up(finger: 2)
    tab.finger_move(css("#chart"), 300.0, 300.0)
    tab.finger_up()
  }

  expect measured(tab) == "2026-03-01T09:00 to 2026-03-01T20:00"
}

test "a period can be typed, and a mistake in it leaves the figures alone" {
  tab = open_records(march_wharf)
  tab.type("From", "2026-03-02T20:30")
  for (typed, message) in [
    ("2026-03-01T00:00", "end after it starts"),
    ("", "Fill in both"),
    ("2027-03-01T00:00", "only runs from"),
  ] {
    tab.type("To", typed)
    expect tab.has_text(role(:alert), message)
    expect tab.texts(css(".sum dd")) == ["1 h 30 min"]
  }

  tab.type("To", "2026-03-02T23:30")
  tab.type("From", "2026-03-02T22:00")
  expect tab.is_visible("No boat was at the wharf in this period.")
}

test "the strip is divided as the totals are" {
  expect hours_across(open_records(march_wharf), ".period .strip", 85.0) == [42.0, 18.0, 20.0, 5.0]
}
