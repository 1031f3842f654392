test "a time can be written in several ways" {
  text = each("2025-11-03 14:30", "2025-11-03T14:30:59", "3/11/2025 14:30", "03/11/2025 2:30 PM")
  expect parse(text).map(long) == "Mon 3 Nov 2025, 14:30"
}

test "what isn't plainly a date and a time is refused" {
  expect parse(each("", "2025-11-03", "14:30", "2025-02-29 10:00", "11/13/2025 10:00")) is none
  expect parse(each("3/11/25 10:00", "2025-11-03 25:00", "2025-11-03 14:00 pm")) is none
}

type Minute = Int where -1_000_000_000 <= it <= 4_000_000_000

test "a time reads back as it's written" (minute: Minute) { expect parse(iso(minute)) == minute }

expect parse("1/1/1970 12:05 am") == 5 and parse("1/1/1970 12:05 pm") == 12 * hour + 5
expect [0, 45, 120, 60_015].map(duration) == ["0 h", "45 min", "2 h", "1,000 h 15 min"]
