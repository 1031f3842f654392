import ./fixtures { moored }
import ./stay { all_moorings }

// When a boat in row 2, who lies from 100 to 130 and is ready from minute 20 until she leaves at
// 50, is blocked by one other.
fn blocked_by(row: Int, along: Span, during: Span) -> List<Span> {
  inner = moored(1, 2, Span(100, 130), Span(0, 50), Span(5, 20))
  other = moored(2, row, along, during, during)
  find_blocks(inner, all_moorings([inner, other])).map(block => block.during)
}

test "an outer boat blocks her only from when she's ready until one of them leaves" {
  expect blocked_by(3, Span(100, 130), Span(10, 40)) == [Span(20, 40)]
  expect blocked_by(3, Span(100, 130), Span(30, 90)) == [Span(30, 50)]
  expect blocked_by(3, Span(100, 130), Span(0, 20)).is_empty()
}

test "a centimetre of overlap blocks her, and touching end to end doesn't" {
  expect blocked_by(3, Span(129, 160), Span(0, 50)) == [Span(20, 50)]
  expect blocked_by(3, Span(130, 160), Span(0, 50)).is_empty()
  expect blocked_by(3, Span(70, 100), Span(0, 50)).is_empty()
}

test "any row further out blocks her, and her own row or an inner one doesn't" {
  expect blocked_by(5, Span(100, 130), Span(0, 50)) == [Span(20, 50)]
  expect blocked_by(2, Span(100, 130), Span(0, 50)).is_empty()
  expect blocked_by(1, Span(100, 130), Span(0, 50)).is_empty()
}
