import ../rules/fixtures { moored }
import ../rules/stay { all_moorings }

test "those in her way are named in a list, and nothing is said if there were none" {
  stay = moored(1, 1, Span(0, 30), Span(0, 100), Span(0, 10))
  outside = [(2, Span(0, 40)), (3, Span(30, 70))].map(
    ((row, during)) => moored(row, row, Span(0, 30), during, during)
  )
  history = Timeline(stay, all_moorings(outside))
  expect by_whom(history, Span(10, 70)) == " by Boat 2, Boat 3"
  expect by_whom(history, Span(10, 30)) == " by Boat 2" and by_whom(history, Span(0, 10)) == ""
}
