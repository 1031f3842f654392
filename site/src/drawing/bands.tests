import ../rules/fixtures { moored }
import ../rules/season { Season }

const abreast = Season([
  moored(1, 1, Span(1000, 5000), Span(0, 100), Span(0, 40)),
  moored(2, 2, Span(2000, 6000), Span(20, 100), Span(20, 100)),
]).pieces

const frame = Frame { dates: Span(10, 200), quay: Span(500, 9000) }

test "an outer boat is a narrow band over the middle of her length" {
  expect frame.layers(abreast).map(it => "{it.row} {it.activity.name} {it.path}") == [
    "1 working M500 -10h4000v40h-4000z",
    "1 boxed_in M500 30h4000v60h-4000z",
    "2 working M2850 10h1300v80h-1300z",
  ]
}

test "a row by itself is drawn at full length" {
  expect Frame { ..frame, only_row: 2 }.layers(abreast).map(it => it.path)
    == ["M1500 10h4000v80h-4000z"]
}

test "a point picks the boat that shows there" {
  expect frame.piece_at(abreast, 4000, 50)?.mooring.stay == 2
  expect frame.piece_at(abreast, 2500, 50)?.mooring.stay == 1
  expect frame.piece_at(abreast, 5500, 50) is none
}
