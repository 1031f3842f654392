import test_tabs { css, open_tab }

with test_tabs

test "the first visit opens the sample season" {
  tab = open_tab("/")
  expect tab.has_text(css(".masthead"), "A made-up season on Dubai Creek: 263 stays, 1 Nov 2025")
  expect tab.count(css(".band.boxed_in")) > 0
}
