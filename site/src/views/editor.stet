// The dialog in which records are pasted and corrected.
import uploads
import widgets/dialog
import ../records/clock
import ../records/doubts { Doubt, longest_open_stay }
import ../records/logbook { Logbook }
import ../rules/units { hour }
import ../sample/sample
import ../state/draft
import ../state/files
import ../state/wharf
import ./notices { Faults, LaterLines, Notices }
import ./text_box { TextBox }

const most_left_out_listed = 3

pub view Editor() {
  live book = draft.edited.read()

  <dialog.Dialog class="editor" aria-label="Your records" on.close={draft.close()}>
    <h2>"Your records"</h2>
    <p class="muted">
      "Paste them from a spreadsheet, with their headings, or drop in a CSV file. They stay in this browser."
    </p>
    <uploads.DropZone on.files={files.open(value)}>
      <TextBox book={@book}/>
    </uploads.DropZone>
    <div class="settings">
      <label>"Records up to" <draft.CutOffField/></label>
      <label><draft.StillHereBox/> "Blank Left means still here"</label>
    </div>
    if draft.is_outdated {
      <p class="outdated danger" role="alert">
        "Your saved records have changed since you began these edits. Drawing these will replace them. "
        <button class="link" on.click={draft.discard_edits()}>"Discard my edits"</button>
      </p>
    }
    <Preview book={@book}/>
    <footer>
      <uploads.FileButton accept=".csv,.tsv,.txt" multiple={false} on.files={files.open(value)}>
        "Choose a file"
      </uploads.FileButton>
      if draft.edited.text.is_blank() {
        <button on.click={draft.fill(sample.records())}>"Start from the sample"</button>
      }
      if not wharf.own_records.text.is_empty() {
        <button class="ghost" on.click={draft.forget()}>"Forget my records"</button>
      }
      <button class="ghost end" on.click={draft.close()}>"Close"</button>
      <button
        class="primary"
        disabled={not draft.edited.can_be_drawn(@book)}
        on.click={draft.submit()}
      >
        "Draw the season"
      </button>
    </footer>
    // It's below the buttons, or it would push them off a laptop's screen, or under a toast.
    <ColumnGuide/>
  </dialog.Dialog>
}

// The dates are spelled out here, so that a mix-up of days and months shows before it's drawn.
view Preview(book: Logbook) {
  <div class="preview" role="status">
    if draft.edited.mistake(book) is some(mistake) {
      <p class="danger">{mistake}</p>
    } else if dates_of(book) is some(dates) {
      <p class="success">"Read {book.stays_begun().with_noun("stay", "stays")}, {dates}."</p>
      <LaterLines book={book}/>
    } else if book.refusal is none and book.left_out.is_empty() {
      <p class="muted">"There are no boats here yet."</p>
    }
    <Notices book={book}>
      if draft.edited.is_blank_still_here and book.cut_off is none {
        <p class="muted">"The tick counts only with a time in “Records up to”."</p>
      }
      <Faults refusal={book.refusal} left_out={book.left_out.first_items(most_left_out_listed)}/>
      if not book.left_out.is_empty() and not book.stays.is_empty() {
        <p>
          "{book.left_out.size.with_noun("line", "lines")} will be left out, and listed under Flagged records."
        </p>
      }
      if not book.doubts.is_empty() { <Doubts doubts={book.doubts}/> }
    </Notices>
  </div>
}

fn dates_of(book: Logbook) -> Text? {
  from = clock.long_date(try book.stays.first()?.during.from)
  if book.cut_off is some(cut_off) { return "from {from} up to {clock.long(cut_off)}" }
  "from {from} to {clock.long_date(try book.stays.map(it => it.during.to).max())}"
}

view Doubts(doubts: List<Doubt>) {
  <p>
    "{doubts.size.with_noun("doubt", "doubts")} will be listed under Flagged records. A line in doubt is kept and drawn."
  </p>
  <div class="doubts" role="group" aria-label="Doubts" tabindex="0">
    for i, doubt in doubts key i row_height 42 {
      <p>"Line {doubt.line} ({doubt.boat}): {doubt.guess.message()}"</p>
    }
  </div>
}

view ColumnGuide() {
  <dl class="column-guide">
    <dt>"Boat, Arrived"</dt>
    <dd>
      "Her name, and when she tied up, as 2025-11-03 14:30 or, with the day first, 3/11/2025 14:30."
    </dd>
    <dt>"Position, Length"</dt>
    <dd>"Metres from the start of the quay to her nearer end, and from there to her other end."</dd>
    <dt>"Row"</dt>
    <dd>"1 is against the quay, 2 is tied outside that, and so on."</dd>
    <dt>"Loading from, Loading to"</dt>
    <dd>
      "Or give Loading hours, which count from when she reaches row 1. A sheet needs one of the three."
    </dd>
    <dt>"Left"</dt>
    <dd>
      "If it's blank, it's estimated. Once she's loaded and past her last arrival or move, she leaves in the first minute that nothing lies outside her, or another boat ties up in her row and overlaps her, or she ties up on another stay."
    </dd>
    <dt>"When she moves"</dt>
    <dd>"Add a line with just her name, the time, and her new position and row."</dd>
    <dt>"Each day's page"</dt>
    <dd>
      "Paste it under the last, without its headings. If several of a boat's lines have the same Arrived, Position and Row, only the lowest is used, and the others are replaced. Its blank cells aren't filled in from them. A line that can't be read replaces nothing, and two boats in one place are still flagged."
    </dd>
    <dt>"Records up to"</dt>
    <dd>
      "In mid-season, give a cut-off. Nothing from then on is drawn or counted. If a boat's last stay has no Left, she's still here if she has no loading times, only Loading from, or only Loading hours and never reaches row 1. She keeps her place, blocks as any boat does, and is listed under Still at the wharf. After {longest_open_stay / hour} hours, that's flagged as a doubt."
    </dd>
    <dt>"Blank Left means still here"</dt>
    <dd>
      "With a cut-off, this keeps a boat whose last departure would be estimated. Without the tick, an estimate may send off a boat that's really still here."
    </dd>
  </dl>
}
