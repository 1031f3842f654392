// Reads and writes distances. They're kept in whole centimetres, so that whether two boats overlap
// never depends on rounding.
import ../rules/span { Span }

type Metres = Decimal(2)

// Reads "28.5" or "28.5 m".
pub fn parse(text: Str) -> Int? {
  Metres.read((text.strip_suffix("m") else text).trim())?.units
}

// As in "28.5".
pub fn number(centimetres: Int) -> Text {
  text = "{Metres.units(centimetres)}"
  text.strip_suffix(".00") else text.strip_suffix("0") else text
}

// As in "100–128.5 m".
pub fn range(span: Span) -> Text { "{number(span.from)}–{number(span.to)} m" }

expect parse("28.5 m") == 2850 and parse("0") == 0
expect parse("28.505") is none and parse("28,5") is none and parse("90 ft") is none
expect range(Span(10_000, 12_850)) == "100–128.5 m" and number(5) == "0.05"
