// The sample season. It's written out as records, so it's read just as a manager's own would be.
import ../records/clock
import ../records/metres
import ../rules/units { day, hour }
import ./simulation { Dhow }

pub const headings = "Boat,Arrived,Position,Row,Length,Loading from,Loading to,Left"

const seed = 4
const opening = clock.parse("2025-11-01 06:00") else panic("that's a time")

const names = """
  Al Noor,Bahar,Zumurrud,Al Yamama,Nasim,Dana,Al Fajr,Marjan,Sohail,Al Baraka,Lulwa,Shaheen,Mansour
  Al Wasl,Firoza,Nawras,Al Salam,Yaqut,Thuraya,Al Majid,Darya,Sadaf,Al Amal,Kawkab,Ghazal,Rayyan
  Al Hilal,Mandvi,Bushra,Sindbad,Al Khair,Anbar,Salaya,Najm,Al Safa,Lengeh,Tayseer,Jawhara,Qamar
  Al Rahma,Hormuz,Sahab,Zafar,Al Widad,Moti,Sagar,Fateh,Al Bahri,Samha,Kismet,Bayan,Al Saqr,Nahda
  """.replace("\n", ",")
  .split(',')
  .list()
  .map(name => "{name}")

pub fn records() -> Text { write(with_slips(simulation.play(seed))) }

// Real logbooks have mistakes. Twice in this one, a boat that lay in row 2 for part of a day is put
// down as lying at the quay.
fn with_slips(take dhows: List<Dhow>) -> List<Dhow> {
  for after in [30 * day, 70 * day] {
    edit dhow = dhows.first_where(it => {
      [first, second, ..] = it.berths else return false
      first.since > after and first.row == 2 and 6 * hour < second.since - first.since < day
    }) else panic("the season has no boat to misplace")

    dhow.berths[0].row = 1
  }

  dhows
}

fn write(dhows: [Dhow]) -> Text {
  var lines: List<Text> = [headings]
  for number, dhow in dhows {
    for i, berth in dhow.berths {
      place = "{names[number % names.size]},{time(berth.since)},{metres.number(berth.along.from)},{berth.row}"
      times = [dhow.loading?.from, dhow.loading?.to, dhow.left].map(time).join(",")
      lines.push(
        if i == 0 { "{place},{metres.number(berth.along.length())},{times}" } else { place }
      )
    }
  }

  lines.join("\n")
}

fn time(since_opening: Int?) -> Text { clock.iso(opening + (since_opening else return "")) }
