// The selected period, and where its time went.
import ../records/clock
import ../rules/report
import ../rules/span { Span }
import ../rules/tally { Tally }
import ../rules/timeline { Activity }
import ../state/selection
import ../state/viewport
import ../state/wharf
import ./flags { Caveat }
import ./notices { LaterLines, Notices }

pub view Period() {
  <section class="period" aria-label="The period">
    <header>
      if selection.selected is some(selected) {
        <h2>"Selected period"</h2>
        <button class="ghost small" on.click={viewport.show(selected)}>"Zoom to it"</button>
        <button class="ghost small" on.click={selection.clear()}>"Clear"</button>
      } else {
        <h2>"Whole season"</h2>
        <small class="muted">"Drag down the chart to measure a period"</small>
      }
    </header>
    <PeriodFields/>
    <Totals tally={report.total(wharf.current, selection.period)}/>
    <Caveat/>
    <LaterLines book={wharf.book}/>
    <Notices book={wharf.book}/>
  </section>
}

// The fields keep their own text, because a date is often wrong while it's half typed.
view PeriodFields() {
  var from = ""
  var to = ""
  live mistake = mistake_in(@from, @to)

  task follow_selection {
    restart on selection.period

    @from = clock.iso(selection.period.from, separator: "T")
    @to = clock.iso(selection.period.to, separator: "T")
  }

  fn apply() {
    if @mistake is none and clock.parse(@from) is some(start) and clock.parse(@to) is some(end) {
      selection.select(Span(start, end))
    }
  }

  <div class="fields">
    <label>"From" <input type="datetime-local" value={edit @from} on.input={apply()}/></label>
    <label>"To" <input type="datetime-local" value={edit @to} on.input={apply()}/></label>
  </div>
  if @mistake is some(message) {
    <p class="danger" role="alert">
      "{message} The figures are still for {clock.range(selection.period)}."
    </p>
  }
}

fn mistake_in(from: Str, to: Str) -> Text? {
  (some(start), some(end)) = (clock.parse(from), clock.parse(to)) else return "Fill in both times."
  season = wharf.current.dates
  if end <= start { return "The period has to end after it starts." }
  if start < season.from or end > season.to {
    return "The season only runs from {clock.range(season)}."
  }

  none
}

view Totals(tally: Tally) {
  if tally.total() == 0 {
    <p class="muted">"No boat was at the wharf in this period."</p>
    return
  }

  <div class="strip" aria-hidden="true">
    for activity in Activity.all {
      <span class="part {activity.name}" style.width="{percent(tally, activity)}%"></span>
    }
  </div>
  <dl class="totals">
    for activity in Activity.all {
      <div>
        <dt class="swatched {activity.name}" tabindex="0" data-tip={meaning(activity)}>
          {activity.label}
        </dt>
        <dd>{clock.duration(tally.minutes(activity))}</dd>
        <dd class="share">"{percent(tally, activity).to_fixed(0)}%"</dd>
      </div>
    }
    <div class="sum"><dt>"All boats' time"</dt><dd>{clock.duration(tally.total())}</dd></div>
  </dl>
}

fn percent(tally: Tally, activity: Activity) -> F64 {
  100.0 * F64(tally.minutes(activity)) / F64(tally.total())
}

pub table meaning(activity: Activity) -> Str {
  :working  => "Loading, at the quay or across another boat's deck."
  :waiting  => "In an outer row, before her loading starts."
  :boxed_in => "Ready to leave, with an outer boat overlapping her length."
  :idle     => "At the quay before loading starts, or loaded and free to go."
}
