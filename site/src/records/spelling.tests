import ../testing/reading { only_stay, read_lines }

test "a second space in her name doesn't make her another boat" {
  logbook = read_lines(["Al Noor,@0,10,1,30,@0,@50", "Al  Noor,@20,10,2,30,@20,@90"])
  expect logbook.stays.map(it => it.boat) == ["Al Noor", "Al Noor"]
}

test "what can't be seen in a cell doesn't change how it's read" {
  cells = ["Al Noor", "1/1/1970 12:20 AM", "50 m", "1", "", "", "", "1970-01-01 01:30", ""]
  (changed, space) = (each(0..cells.size), each(" ", "  ", "\u{a0}", "\u{202f}"))
  mark = each("", "\u{200e}", "\u{200f}", "\u{61c}", "\u{200b}")
  var typed = cells.map(it => "{it}")
  typed[changed] = "{mark}{cells[changed].replace(" ", "{mark}{space}")}{space}{mark}"

  arrival = "Al Noor,@0,10,2,30,@25,@50"
  expect only_stay([arrival, typed.join(",")]) == only_stay([arrival, cells.join(",")])
}
