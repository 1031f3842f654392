// The wharf from above, at the cursor's minute.
import icons { Icon }
import ../drawing/axis
import ../records/clock
import ../records/metres
import ../rules/season { Piece }
import ../rules/span { Span }
import ../rules/timeline { Activity }
import ../state/cursor
import ../state/spotlight
import ../state/viewport
import ../state/wharf
import ./blame { by_whom }

// The cursor's time, and a key to the colours that counts the boats in each.
pub view MomentBar() {
  live boats = wharf.current.at(cursor.minute)

  <div class="moment">
    <button class="small play" on.click={cursor.play_or_pause()}>
      if cursor.is_playing {
        <Icon name={icons.pause}/>"Pause"
      } else {
        <Icon name={icons.play}/>"Play"
      }
    </button>
    <h2>{clock.long(cursor.minute)}</h2>
    <ul class="key" aria-label="Boats at this moment">
      for activity in Activity.all {
        <li class="swatched {activity.name}">
          "{activity.label} "
          <b>"{@boats.count(boat => boat.activity == activity)}"</b>
        </li>
      }
    </ul>
  </div>
}

pub view Plan() {
  live boats =
    wharf.current.at(cursor.minute).filter(it => it.mooring.along.overlaps(viewport.quay))
  live clashes = wharf.current.clashes.filter(clash => clash.during().has(cursor.minute))

  <div class="plan" role="group" aria-label="The boats from above">
    <div class="water" class.playing={cursor.is_playing}>
      <div class="berths" style.height="{max(wharf.current.rows, 3) * 2 + 1}em">
        if @boats.is_empty() { <p class="calm">"No boat is moored here at this moment."</p> }
        for boat in @boats key boat.mooring.stay {
          <Boat
            piece={boat}
            is_flagged={@clashes.any(it => it.first == boat.mooring or it.second == boat.mooring)}
          />
        }
      </div>
    </div>
    <div class="quay" aria-hidden="true">
      <div class="marks">
        for tick in axis.quay_ticks(viewport.quay) {
          <span style.left="{axis.offset(viewport.quay, tick.at)}%">{tick.label}</span>
        }
      </div>
    </div>
  </div>
}

view Boat(piece: Piece, is_flagged: Bool) {
  live place = piece.mooring
  live description = describe(piece, is_flagged)

  <button
    class="boat {piece.activity.name}"
    class.flagged={is_flagged}
    style.left="{axis.offset(viewport.quay, @place.along.from)}%"
    style.width="{axis.extent(viewport.quay, @place.along.length())}%"
    style.bottom="{(@place.row - 1) * 2}em"
    aria-label={@description}
    aria-pressed={spotlight.chosen_id == @place.stay}
    data-tip={@description}
    on.click={spotlight.toggle(@place.stay)}
  >
    <Hull/>
    <span>{@place.boat}</span>
  </button>
}

fn describe(piece: Piece, is_flagged: Bool) -> Text {
  place = piece.mooring
  now = Span(cursor.minute, cursor.minute + 1)
  cause = wharf.current.timeline(place.stay).map(it => by_whom(it, now)) else ""
  flag = if is_flagged { " Her record is flagged." } else { "" }
  "{place.boat}, row {place.row}, {metres.range(place.along)}. {piece.activity.label}{cause}.{flag}"
}

// A dhow has a square stern under a deckhouse, and a long, sharp bow. The awning over her hold
// takes the colour of what she's doing.
view Hull() {
  <svg viewBox="0 0 120 36" preserveAspectRatio="none" aria-hidden="true">
    <path class="hull" d="M1 8Q22 1 58 1T119 18Q94 35 58 35T1 28Q0 18 1 8Z"/>
    <path class="planks" d="M4 12H104M4 18H117M4 24H104M18 6H90M18 30H90"/>
    <rect class="deckhouse" x="4" y="10" width="11" height="16" rx="1.5"/>
    <path class="awning" d="M18 8Q60 3 94 10V26Q60 33 18 28Z"/>
  </svg>
}
