// The worst stretches of the period: the longest delays, and the parts of the quay that lost most.
import widgets/tabs
import ../records/clock
import ../records/metres
import ../rules/report { Delay, Stretch }
import ../rules/timeline { Activity }
import ../state/selection
import ../state/spotlight
import ../state/wharf
import ./blame { by_whom }

const most_listed = 5

pub view WorstStretches() {
  var activity = Activity.boxed_in
  live delays = report.delays(wharf.current, @activity, selection.period)

  <section class="worst {@activity.name}" aria-label="Worst stretches">
    <header>
      <h2>"Worst stretches"</h2>
      <tabs.Tabs
        id="worst"
        aria-label="Kind of delay"
        items={[Activity.boxed_in, Activity.waiting]}
        selected={@activity}
        on.select={@activity = value}
      >
        view label(kind) {
          if kind == :waiting { "Waiting" } else { {kind.label} }
        }
      </tabs.Tabs>
    </header>
    <tabs.Panel id="worst">
      if @delays.is_empty() {
        <p class="muted">"No boat was {@activity.label.lower_ascii()} during this period."</p>
      } else {
        <ol class="delays">
          for delay in @delays.first_items(most_listed) key "{delay.stay} {delay.during.from}" {
            <DelayRow delay={delay}/>
          }
        </ol>
        <AlongTheQuay stretches={report.stretches(wharf.current, @activity, selection.period)}/>
      }
    </tabs.Panel>
  </section>
}

view DelayRow(delay: Delay) {
  live cause = wharf.current.timeline(delay.stay).map(it => by_whom(it, delay.during)) else ""

  <li>
    <button class="plain" on.click={spotlight.visit(delay.stay, delay.during)}>
      <span class="who"><b>{delay.boat}</b><span class="muted">{@cause}</span></span>
      <b>
        {clock.duration(delay.during.length())} if delay.is_ongoing { " so far" }
      </b>
      <small class="muted">{clock.range(delay.during)}</small>
    </button>
  </li>
}

view AlongTheQuay(stretches: List<Stretch>) {
  worst = stretches.max_by(stretch => stretch.minutes) else return

  <p class="worst-place">"Worst along the quay: " <b>{describe(worst)}</b></p>
  <div class="columns-of-quay">
    for stretch in stretches key stretch.along.from {
      <div
        role="img"
        tabindex={if stretch.minutes > 0 { 0 } else { -1 }}
        aria-label={describe(stretch)}
        data-tip={describe(stretch)}
      >
        <span
          class.highest={stretch.minutes == worst.minutes}
          style.height="{100 * stretch.minutes / max(worst.minutes, 1)}%"
        ></span>
      </div>
    }
  </div>
  <div class="ends" aria-hidden="true">
    <span>"{metres.number(wharf.current.quay.from)} m"</span>
    <span>"{metres.number(wharf.current.quay.to)} m"</span>
  </div>
}

fn describe(stretch: Stretch) -> Text {
  "{metres.range(stretch.along)}, {clock.duration(stretch.minutes)}"
}
