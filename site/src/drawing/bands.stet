// The shapes on the chart. Boats that lie abreast share a stretch of quay, so each row is drawn
// as a narrower band on top of the rows inside it.
import ../rules/clashes { Clash }
import ../rules/season { Piece }
import ../rules/span { Span }
import ../rules/stay { Mooring }
import ../rules/timeline { Activity }
import ./axis

// What the chart is showing. A row that's shown by itself is drawn at its full length.
pub data Frame { dates: Span, quay: Span, only_row: Int? = none }

// All the bands of one colour in one row are a single path, so a whole season is a few elements.
pub data Layer { row: Int, activity: Activity, path: Text }

pub fn Frame.shows(self, piece: Piece) -> Bool {
  piece.during.overlaps(@dates)
    and piece.mooring.along.overlaps(@quay)
    and (@only_row is none or @only_row == piece.mooring.row)
}

pub fn Frame.is_full_length(self, mooring: Mooring) -> Bool {
  mooring.row == 1 or @only_row is not none
}

pub fn Frame.band(self, mooring: Mooring) -> Span {
  if @is_full_length(mooring) { return mooring.along }
  axis.centred(
    mooring.along.middle(),
    mooring.along.length() * 13 / (10 * mooring.row * mooring.row),
  )
}

// Inner rows come first, so that outer ones are painted over them.
pub fn Frame.layers(self, pieces: [Piece]) -> List<Layer> {
  var paths = Map<(Int, Activity), Text>()
  for piece in pieces {
    if not @shows(piece) { continue }
    paths.get_or_insert((piece.mooring.row, piece.activity), "")
      .add(@rectangle(@band(piece.mooring), piece.during))
  }

  paths
    .map(((row, activity), path) => Layer { row, activity, path })
    .sorted_by(it => (it.row, Int(it.activity)))
}

// These are one path too, since a sheet can have far more clashes than lines.
pub fn Frame.clash_marks(self, clashes: [Clash]) -> Text {
  var path = ""
  for clash in clashes {
    if not clash.during().overlaps(@dates) { continue }
    for along in clash.disputed() { path.add(@rectangle(along, clash.during())) }
  }

  path
}

// Across is in centimetres and down is in minutes, both from the frame's top left corner.
pub fn Frame.rectangle(self, along: Span, during: Span) -> Text {
  "M{along.from - @quay.from} {during.from - @dates.from}h{along.length()}v{during.length()}h-{along.length()}z"
}

// The piece that's painted on top at a point.
pub fn Frame.piece_at(self, pieces: [Piece], point: Int, minute: Int) -> Piece? {
  under = pieces.filter(it => it.during.has(minute) and @shows(it) and @band(it.mooring).has(point))
  under.max_by(it => it.mooring.row)
}
