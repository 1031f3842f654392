import test_tabs { css, open_tab }

with test_tabs

test "the first visit opens the sample season" {
  tab = open_tab("/")
  expect tab.has_text(css(".masthead"), "A made-up season on Dubai Creek: 263 stays, 1 Nov 2025")
  expect tab.count(css(".band.boxed_in")) > 0
}

test "nothing spills off a phone, and a laptop shows every column of the table" {
  tab = open_tab("/")
  expect not tab.overflows_horizontally(css(".stay-table, .stay-table td"))
  tab.resize(360, 740)
  expect not tab.overflows_horizontally(css("html"))
  tab.click("Paste records")
  expect not tab.overflows_horizontally(css("dialog"))
}
