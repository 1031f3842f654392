// Reads and writes times. A time is a count of minutes since 1970 on the wharf's own clock. Dubai's
// clocks never change, so there's no need for a time zone.
import time
import ../rules/span { Span }
import ../rules/units { day, hour }

const ms_per_minute = 60_000
const weekday_names = ["Mon", "Tue", "Wed", "Thu", "Fri", "Sat", "Sun"]

// Reads "2025-11-03 14:30", "2025-11-03T14:30:00" or "3/11/2025 2:30 pm". Seconds are dropped.
pub fn parse(text: Str) -> Int? {
  (date, some(time_of_day)) = text.cut(if text.has('T') { 'T' } else { ' ' }) else return none
  midnight(try parse_date(date)) + try parse_time_of_day(time_of_day.trim().lower_ascii())
}

fn parse_date(text: Str) -> time.Date? {
  [day_of_month, month, year] = text.split('/').list() else return time.Date.parse(text)
  if year.size != 4 { return none }
  time.Date.of(try year.to_int(), try month.to_int(), try day_of_month.to_int())
}

fn parse_time_of_day(text: Str) -> Int? {
  twelve_hour = if text.ends_with("pm") { text.strip_suffix("pm") } else { text.strip_suffix("am") }
  digits = (twelve_hour else text).trim()
  padding = if digits.find(':') == 1 { "0" } else { "" }
  read = try time.TimeOfDay.parse("{padding}{digits}")
  if twelve_hour is none { return read.hour * hour + read.minute }
  if not 1 <= read.hour <= 12 { return none }
  (read.hour % 12 + if text.ends_with("pm") { 12 } else { 0 }) * hour + read.minute
}

pub fn midnight(date: time.Date) -> Int { Int(date.day_number()) * day }

pub fn date_of(minute: Int) -> time.Date {
  time.date(Moment.checked_from_ms(minute * ms_per_minute) else panic("no record has such a date"))
}

// As in "Nov".
pub fn month(minute: Int) -> Text { time.month_names[date_of(minute).month - 1].first_bytes(3) }

// As in "3 Nov".
pub fn short_date(minute: Int) -> Text { "{date_of(minute).day} {month(minute)}" }

// As in "3 Nov 2025".
pub fn long_date(minute: Int) -> Text { "{short_date(minute)} {date_of(minute).year}" }

// As in "14:30".
pub fn time_of_day(minute: Int) -> Text {
  "{(minute.floor_mod(day) / hour).zero_pad(2)}:{minute.floor_mod(hour).zero_pad(2)}"
}

// As in "3 Nov 14:30".
pub fn short(minute: Int) -> Text { "{short_date(minute)} {time_of_day(minute)}" }

// As in "Mon 3 Nov 2025, 14:30".
pub fn long(minute: Int) -> Text {
  "{weekday_names[date_of(minute).weekday() - 1]} {long_date(minute)}, {time_of_day(minute)}"
}

// As in "2025-11-03 14:30".
pub fn iso(minute: Int, separator: Str = " ") -> Text {
  "{date_of(minute)}{separator}{time_of_day(minute)}"
}

// As in "3 Nov 14:30 to 5 Nov 09:00".
pub fn range(span: Span) -> Text { "{short(span.from)} to {short(span.to)}" }

// As in "31 h 15 min". Nothing is rounded, so the figures on the page add up.
pub fn duration(minutes: Int) -> Text {
  hours = "{(minutes / hour).with_commas()} h"
  if minutes % hour == 0 { return hours }
  if minutes < hour { "{minutes} min" } else { "{hours} {minutes % hour} min" }
}
