// The sheets that several files of tests use.

// Two days at a small wharf. Its figures were worked out by hand, in hours from midnight on 1
// March:
//
//   Amal   row 1, 10–40 m     idle 0–2, working 2–10, boxed in 10–24 by Bahar, idle 24–25
//   Bahar  row 2, 30–70 m     waiting 6–24
//          row 1, 0–40 m      working 26–46, with a stop at 100–140 m, idle, for 24–26
//   Dana   row 1, 60–90 m     working 4–18, boxed in 18–24 by Bahar, and no departure on record
pub const march_wharf = """
  Boat,Arrived,Position,Row,Length,Loading from,Loading to,Left
  Amal,2026-03-01 00:00,10,1,30,2026-03-01 02:00,2026-03-01 10:00,2026-03-02 01:00
  Bahar,2026-03-01 06:00,30,2,40,2026-03-02 02:00,2026-03-02 22:00,2026-03-02 22:00
  Bahar,2026-03-02 00:00,100,1
  Bahar,2026-03-02 02:00,0,1
  Dana,2026-03-01 04:00,60,1,30,2026-03-01 04:00,2026-03-01 18:00,
  """

pub const march_summary = "Your records: 3 stays, 1 Mar 2026 to 2 Mar 2026"

// This line puts a boat on the last 5 m of Dana, from 04:00 to 06:00.
pub const intruder =
  "\nFajr,2026-03-01 01:00,85,1,20,2026-03-01 01:00,2026-03-01 06:00,2026-03-01 06:00"

// Another wharf, where Amal is ready on 4 Nov at 08:00, Bahar is waiting outside her, and Dana has
// begun to load. None of them has left.
pub const mid_season = """
  Boat,Arrived,Position,Row,Length,Loading from,Loading to,Loading hours,Left
  Amal,2025-11-03 06:00,10,1,30,2025-11-03 08:00,2025-11-04 08:00,,
  Bahar,2025-11-03 12:00,15,2,30,,,,
  Dana,2025-11-04 06:00,60,1,30,2025-11-04 10:00,,,
  """

// The cut-off that most tests give it.
pub const noon = "2025-11-05 12:00"

// There, Bahar is to load for 20 hours, and may then move in to the quay on 5 Nov at 06:00.
pub const bahar_with_hours = mid_season.replace("15,2,30,,,,", "15,2,30,,,20,")
pub const bahar_moving_in = "{bahar_with_hours}\nBahar,2025-11-05 06:00,100,1"

// Two days' pages of the book, one under the other. Amal and Bahar are on both.
pub const two_pages = """
  Boat,Arrived,Position,Row,Length,Loading from,Loading to,Left
  Amal,2025-11-03 06:00,10,1,30,2025-11-03 08:00,2025-11-04 08:00,
  Bahar,2025-11-03 12:00,15,2,30,,,
  Amal,2025-11-03 06:00,10,1,30,2025-11-03 08:00,2025-11-04 08:00,2025-11-05 09:00
  Bahar,2025-11-03 12:00,15,2,30,2025-11-04 12:00,2025-11-05 06:00,2025-11-05 07:00
  """

// The same two boats, on one page. The totals are 42 h working, 24 h waiting, 23 h boxed in and 5 h
// idle.
pub const headings = "Boat,Arrived,Position,Row,Length,Loading from,Loading to,Left"
pub const amal_without_left = "Amal,2025-11-03 06:00,10,1,30,2025-11-03 08:00,2025-11-04 08:00,"
pub const amal = "{amal_without_left}2025-11-05 09:00"

pub const bahar =
  "Bahar,2025-11-03 12:00,15,2,30,2025-11-04 12:00,2025-11-05 06:00,2025-11-05 07:00"

pub const small_sheet = "{headings}\n{amal}\n{bahar}"

// Bahar's move on line 4 can't be read, and is filled in on the next day's page.
pub const tbc_move = """
  {headings}
  {amal}
  Bahar,2025-11-03 12:00,15,2,30,,,
  Bahar,2025-11-04 11:00,100,1,,2025-11-04 12:00,tbc,
  Bahar,2025-11-03 12:00,15,2,30,,,
  Bahar,2025-11-04 11:00,100,1,,2025-11-04 12:00,2025-11-05 06:00,2025-11-05 07:00
  """

// Amal comes back on line 4, with her name left off. Carim was there while she was away.
pub const nameless_return = """
  {headings}
  {amal_without_left}
  {bahar}
  ,2025-11-09 06:00,100,2,30,,,2025-11-11 06:00
  Amal,2025-11-10 06:00,100,1
  Carim,2025-11-06 06:00,15,2,30,,,2025-11-09 06:00
  """

// The fewest headings that a sheet can have.
pub const hours_headings = "Boat,Arrived,Position,Row,Length,Loading hours"
