// The page's title, and the choice of records.
import icons { Icon }
import ../records/clock
import ../state/draft
import ../state/wharf
import ./flags { FlagsLink }

pub view Masthead() {
  <header class="masthead">
    <Icon name={icons.anchor}/>
    <hgroup>
      <h1>"Wharf Mooring History"</h1>
      <p>{summary()}</p>
    </hgroup>
    if not wharf.is_refused { <FlagsLink/> }
    if wharf.own_records.text.is_empty() {
      <button class="primary" on.click={draft.open()}>
        <Icon name={icons.clipboard_paste}/>"Paste records"
      </button>
    } else {
      <div class="segmented" role="group" aria-label="Season">
        <button aria-pressed={not wharf.shows_sample} on.click={wharf.show_sample(false)}>
          "My records"
        </button>
        <button aria-pressed={wharf.shows_sample} on.click={wharf.show_sample(true)}>
          "Sample season"
        </button>
      </div>
      <button class="primary" on.click={draft.open()}>
        <Icon name={icons.pencil}/>"Edit records"
      </button>
    }
  </header>
}

fn summary() -> Text {
  source = if wharf.shows_sample { "A made-up season on Dubai Creek" } else { "Your records" }
  if wharf.is_refused { return source }
  stays = wharf.current.timelines.size.with_noun("stay", "stays")
  dates = wharf.current.dates
  if wharf.current.cut_off is some(cut_off) {
    return "{source}: {stays}, from {clock.long_date(dates.from)} up to {clock.long(cut_off)}"
  }

  "{source}: {stays}, {clock.long_date(dates.from)} to {clock.long_date(dates.to - 1)}"
}
