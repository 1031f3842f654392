import icons { Icon }
import widgets/tooltips
import ./records/clock
import ./state/wharf
import ./views/chart { Chart }
import ./views/overview { Overview }
import ./views/period { Period }
import ./views/plan { MomentBar, Plan }
import ./views/stay_card { StayCard }
import ./views/toolbar { Toolbar }
import ./views/worst { WorstStretches }

view Page() {
  <div class="page">
    <Masthead/>
    <main>
      <section id="wharf" class="panel wharf" aria-label="The wharf">
        <MomentBar/>
        <Plan/>
        <Chart/>
        <Overview/>
        <Toolbar/>
        <StayCard/>
      </section>
      <aside class="panel">
        <Period/>
        <WorstStretches/>
      </aside>
    </main>
    <tooltips.Tooltips/>
  </div>
}

view Masthead() {
  live dates = wharf.current.dates

  <header class="masthead">
    <Icon name={icons.anchor}/>
    <hgroup>
      <h1>"Wharf Mooring History"</h1>
      <p>
        if wharf.shows_sample { "A made-up season on Dubai Creek: " } else { "Your records: " }
        "{wharf.current.timelines.size.with_noun("stay", "stays")}, "
        "{clock.long_date(@dates.from)} to {clock.long_date(@dates.to - 1)}"
      </p>
    </hgroup>
  </header>
}
