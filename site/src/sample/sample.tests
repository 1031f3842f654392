import ../records/logbook { Logbook }
import ../rules/season { Season }

test "every line of the sample is read, and only its two slips are flagged" {
  logbook = Logbook.read(text)
  expect logbook.problems == [] and logbook.stays.size > 200
  expect Season(logbook.stays).clashes.size == 2
  expect Season(Logbook.read(write(played)).stays).clashes == []
}
