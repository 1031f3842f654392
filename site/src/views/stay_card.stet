// The whole of the chosen boat's stay. Until there is one, it says how to read the chart.
import icons { Icon }
import ../drawing/axis
import ../records/clock
import ../rules/timeline { Spell, Timeline }
import ../state/cursor
import ../state/spotlight
import ./blame { by_whom }

pub view StayCard() {
  <div class="stay-card" tabindex="-1">
    if spotlight.chosen is some(chosen) { <Story history={chosen}/> } else { <Guide/> }
  </div>
}

view Guide() {
  <div class="guide">
    <p>
      <b>"Time runs down."</b>
      " Pale blocks are boats at the quay. Narrow bands are boats tied outside them, with their full length dotted."
    </p>
    <p>
      <b>"Point at the chart"</b>
      " to see that moment from above. Click to pin the cursor, and to follow that boat's stay."
    </p>
    <p>
      <b>"Drag down it"</b>
      " to measure a period. Scroll to move through the season, and pinch or hold Ctrl to zoom."
    </p>
  </div>
}

view Story(history: Timeline) {
  live stay = history.stay

  <header>
    <h3>{@stay.boat}</h3>
    <p class="muted">
      length = clock.duration(@stay.during.length())
      if @stay.departure == :still_here {
        "Arrived {clock.short(@stay.during.from)}, still here after {length}"
      } else {
        "{clock.range(@stay.during)}, {length} in all"
      }
    </p>
    if @stay.departure == :estimated {
      <span
        class="badge"
        tabindex="0"
        data-tip="The records don't say when she left, so this is the first minute after she was ready that her way was clear, her place was taken or she tied up again."
      >
        "Departure estimated"
      </span>
    }
    <button
      class="ghost icon small"
      aria-label="Stop following {@stay.boat}"
      on.click={spotlight.choose(none)}
    >
      <Icon name={icons.x}/>
    </button>
  </header>
  <div class="strip" aria-hidden="true">
    for spell in history.spells key spell.during.from {
      <span
        class="part {spell.activity.name}"
        style.width="{axis.extent(@stay.during, spell.during.length())}%"
      ></span>
    }
  </div>
  <ol class="spells">
    for spell in history.spells key spell.during.from {
      <li>
        <button
          class="plain swatched {spell.activity.name}"
          data-tip={clock.range(spell.during)}
          on.click={cursor.go_to(spell.during.from)}
        >
          {describe(history, spell)}
        </button>
      </li>
    }
  </ol>
}

fn describe(history: Timeline, spell: Spell) -> Text {
  "{spell.activity.label} {clock.duration(spell.during.length())}{by_whom(history, spell.during)}"
}
