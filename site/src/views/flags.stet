// The records that clash, and the lines that were left out or are in doubt.
import icons { Icon }
import ../records/clock
import ../records/doubts { count_doubts }
import ../records/metres
import ../rules/clashes { Clash }
import ../rules/stay { Departure, Mooring }
import ../state/flagged_line
import ../state/selection
import ../state/spotlight
import ../state/wharf

live flag_count = wharf.current.clashes.size + wharf.book.left_out.size + wharf.book.doubts.size

pub view FlagsLink() {
  if @flag_count > 0 {
    <button class="ghost flag-link" on.click={Window.focus("flags")}>
      <Icon name={icons.flag}/>
      {@flag_count.with_noun("flag", "flags")}
    </button>
  }
}

// Says when the period's figures rest on records that are flagged.
pub view Caveat() {
  live clash_count = wharf.current.clashes.count(it => it.during().overlaps(selection.period))
  live doubt_count = count_doubts(wharf.book.doubts, wharf.current, selection.period)

  if @clash_count > 0 {
    <p class="caveat">
      "This includes {@clash_count.with_noun("clash", "clashes")}, counted as recorded."
    </p>
  }
  if @doubt_count > 0 {
    <p class="caveat">
      "This includes {@doubt_count.with_noun("doubt", "doubts")}, counted as recorded."
    </p>
  }
  if not wharf.book.left_out.is_empty() {
    <p class="caveat">
      "This leaves out {wharf.book.left_out.size.with_noun("line", "lines")} that couldn't be used."
    </p>
  }
}

pub view Flags() {
  <section id="flags" class="panel flags" tabindex="-1" aria-label="Flagged records">
    <h2>"Flagged records"</h2>
    if @flag_count == 0 {
      when = if wharf.current.cut_off is none {
        "ever in one place"
      } else {
        "in one place before the cut-off"
      }
      <p class="muted">"Every line was read, and no two boats are {when}."</p>
    } else {
      <p class="muted">
        "Nothing has been moved. Each boat is drawn where her record puts her, and clashes are hatched in purple."
      </p>
    }
    <ul>
      for unused in wharf.book.left_out row_height 70 {
        <li class="left-out">
          <b>
            <LineLink line={unused.line}/> " was left out"
            if not unused.boat.is_empty() { " ({unused.boat})" }
          </b>
          <span>{unused.message}</span>
        </li>
      }
      for i, doubt in wharf.book.doubts key i row_height 110 {
        <li>
          <b><LineLink line={doubt.line}/> " is kept, but in doubt ({doubt.boat})"</b>
          <span>{doubt.guess.message()}</span>
          if doubt.guess != :still_here
              and wharf.current.timeline(doubt.stay)?.stay.departure == Departure.still_here {
            <span class="muted">"She's still here."</span>
          }
        </li>
      }
      for i, clash in wharf.current.clashes key i row_height 95 { <ClashRow clash={clash}/> }
    </ul>
  </section>
}

view ClashRow(clash: Clash) {
  <li>
    <div class="title">
      <b>{clash.kind().title}</b>
      <button
        class="link"
        aria-label="Show lines {clash.first.line} and {clash.second.line}"
        on.click={spotlight.visit(clash.second.stay, clash.during())}
      >
        "Show"
      </button>
    </div>
    <span class="muted">{clock.range(clash.during())}</span>
    <span><LineLink line={clash.first.line}/>": {describe(clash.first)}"</span>
    <span><LineLink line={clash.second.line}/>": {describe(clash.second)}"</span>
  </li>
}

view LineLink(line: Int) {
  if wharf.shows_sample {
    "Line {line}"
  } else {
    <button class="link" on.click={flagged_line.go_to(line)}>"Line {line}"</button>
  }
}

fn describe(place: Mooring) -> Text {
  stay = wharf.current.timeline(place.stay)?.stay else panic("a mooring belongs to a stay")
  remark = match stay.departure {
    :still_here => " (still here)"
    :estimated if stay.moorings.last() == place => " (departure estimated)"
    else => ""
  }

  "{place.boat}, row {place.row}, {metres.range(place.along)}{remark}"
}
