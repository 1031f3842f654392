import ../testing/reading { flags, listed, read_records }
import ../testing/sheets { mid_season, noon }
import ./fixtures { moored }
import ./stay { Stay }

// She lies alone at her berth until minute 200.
fn alone(id: Int, row: Int, arrives: Int, loading: Span) -> Stay {
  moored(id, row, Span(id * 100, id * 100 + 30), Span(arrives, 200), loading)
}

fn called_at(stays: List<Stay>, cut_off: Int) -> List<Text> {
  roll_call(Season.up_to(stays, cut_off)).map(it => {
    "{it.mooring.stay} {it.spell.activity.name} {it.spell.during.length()} {it.blockers.join(",")}".trim()
  })
}

test "boxed in comes first, then waiting, working and idle, each longest first and then by line" {
  stays: List<Stay> = [
    alone(1, 1, 0, Span(0, 10)),
    alone(4, 1, 0, Span(50, 200)),
    alone(3, 1, 10, Span(50, 200)),
    alone(5, 1, 20, Span(20, 200)),
    alone(6, 1, 0, Span(0, 10)),
    moored(2, 2, Span(600, 630), Span(99, 200), Span(150, 200)),
  ]
  expect called_at(stays, 100) == [
    "6 boxed_in 1 Boat 2",
    "2 waiting 1",
    "5 working 80",
    "3 working 50",
    "4 working 50",
    "1 idle 90",
  ]
}

test "her time is unbroken as one boat takes over from another, and only the last is named" {
  outside = [(2, Span(5, 20)), (3, Span(21, 60)), (4, Span(60, 100)), (5, Span(100, 150))].map(
    ((id, during)) => moored(id, 2, Span(100, 130), during, during)
  )
  expect called_at(outside + [alone(1, 1, 0, Span(0, 10))], 100) == ["1 boxed_in 79 Boat 4"]
}

test "she's listed only if she came before the cut-off, and stays past it" {
  stays: List<Stay> = [alone(1, 1, 50, Span(50, 200))]
  expect [50, 51, 199, 200].map(cut_off => called_at(stays, cut_off).size) == [0, 1, 1, 0]
  expect roll_call(Season(stays)).is_empty()
}

test "a boat with two stays that are both going on is listed for each" {
  book =
    read_records("{mid_season}\nDana,2025-11-03 00:00,200,1,30,,,,2025-11-09 00:00", cut_off: noon)
  expect listed(book)[2..] == ["Dana working 26 h", "Dana idle 60 h"]
    and flags(book) == ["clash 5 4"]
}
