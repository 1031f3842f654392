import ../rules/season { Season }
import ../testing/reading { read_records }

test "every line of the sample is read, and just its two slips are flagged" {
  book = read_records(records())
  expect book.left_out == [] and book.stays.size > 200

  true_lines = write(simulation.play(seed))
  var slips = List<Int>()
  for i, line in records().lines() {
    if not true_lines.contains(line) { slips.push(i + 1) }
  }

  flagged = Season(book.stays).clashes.map(clash => [clash.first.line, clash.second.line])
  expect slips.size == 2
  expect slips.all(slip => flagged.any(pair => pair.has(slip)))
  expect flagged.all(pair => slips.any(slip => pair.has(slip)))
}
