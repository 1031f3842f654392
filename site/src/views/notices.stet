// What's said about a sheet: its faults, the lines that weren't counted, and how its columns were
// read.
import ../records/faults { LeftOut, Refusal }
import ../records/logbook { Logbook }
import ../state/wharf

// These are said wherever a sheet is shown, whether or not it can be drawn. The dialog has more to
// say about its lines, and puts that before what's said about its columns.
pub view Notices(book: Logbook, children: view()) {
  <ReplacedLines count={book.replaced_lines.size}/>
  children()
  <IgnoredColumns headings={book.ignored_headings}/>
  <MetreColumns headings={book.metre_headings}/>
}

view ReplacedLines(count: Int) {
  if count > 0 {
    <p class="replaced-lines">
      "{count.with_noun("line was replaced by a lower one", "lines were replaced by lower ones")}."
    </p>
  }
}

view IgnoredColumns(headings: List<Text>) {
  if not headings.is_empty() {
    noun = if headings.size == 1 { "column" } else { "columns" }
    <p class="ignored">
      "Ignored {noun}: "
      for i, heading in headings key i {
        if i > 0 { ", " }
        // Without bdi, a run of Arabic headings would be drawn in reverse order.
        "“"<bdi>{heading.trim()}</bdi>"”"
      }
      "."
    </p>
  }
}

view MetreColumns(headings: List<Text>) {
  for i, heading in headings key i {
    <p class="in-metres">"“"<bdi>{heading.trim()}</bdi>"” is read as metres."</p>
  }
}

pub view LaterLines(book: Logbook) {
  live count = book.later_lines()

  if @count > 0 {
    <p class="later-lines">
      "{@count.with_noun("later line ties", "later lines tie")} up at or after the cut-off."
    </p>
  }
}

// Why the whole sheet was refused, or else why each of these lines was left out.
pub view Faults(refusal: Refusal?, left_out: List<LeftOut>) {
  if refusal is some(whole) {
    <p class="fault danger">"Line {whole.line}: {whole.message}"</p>
  }
  for unused in left_out {
    <p class="fault danger">"Line {unused.line}: {unused.message}"</p>
  }
}

// The dialog won't draw a sheet that's refused, but the browser may have one from an earlier visit.
pub view CannotBeDrawn() {
  <section class="panel refusal">
    <h2>"Your records can't be drawn"</h2>
    if wharf.cut_off_mistake is some(mistake) { <p class="danger">{mistake}</p> }
    <Faults refusal={wharf.book.refusal} left_out={wharf.book.left_out}/>
    <Notices book={wharf.book}/>
    <p>"Your records are still saved. Choose Edit records to correct them."</p>
  </section>
}
