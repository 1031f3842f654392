// Says which columns were ignored or taken to be metres, how many lines were replaced or are past
// the cut-off, or why a sheet wasn't read at all.
import ../records/faults { LeftOut, Refusal }
import ../state/wharf

// Why the whole sheet was refused, or else why each of these lines was left out.
pub view Faults(refusal: Refusal?, left_out: List<LeftOut>) {
  if refusal is some(whole) { <Fault line={whole.line} message={whole.message}/> }
  for unused in left_out { <Fault line={unused.line} message={unused.message}/> }
}

view Fault(line: Int, message: Str) {
  <p class="fault danger">"Line {line}: {message}"</p>
}

pub view IgnoredColumns(headings: List<Text>) {
  if not headings.is_empty() {
    noun = if headings.size == 1 { "column" } else { "columns" }
    <p class="ignored">
      "Ignored {noun}: "
      for i, heading in headings key i {
        if i > 0 { ", " }
        // Without bdi, a run of Arabic headings would be drawn in reverse order.
        "“"<bdi>{heading.trim()}</bdi>"”"
      }
      "."
    </p>
  }
}

pub view MetreColumns(headings: List<Text>) {
  for i, heading in headings key i {
    <p class="in-metres">"“"<bdi>{heading.trim()}</bdi>"” is read as metres."</p>
  }
}

pub view LaterLines(count: Int) {
  if count > 0 {
    <p class="later-lines">
      "{count.with_noun("later line ties", "later lines tie")} up at or after the cut-off."
    </p>
  }
}

pub view ReplacedLines(count: Int) {
  if count > 0 {
    <p class="replaced-lines">
      "{count.with_noun("line was replaced by a lower one", "lines were replaced by lower ones")}."
    </p>
  }
}

// The dialog won't draw a sheet that's refused, but the browser may have one from an earlier visit.
pub view CannotBeDrawn() {
  <section class="panel refusal">
    <h2>"Your records can't be drawn"</h2>
    if wharf.cut_off_mistake is some(mistake) { <p class="danger">{mistake}</p> }
    <Faults refusal={wharf.refusal} left_out={wharf.left_out}/>
    <ReplacedLines count={wharf.replaced_count}/>
    <IgnoredColumns headings={wharf.ignored_headings}/>
    <MetreColumns headings={wharf.metre_headings}/>
    <p>"Your records are still saved. Choose Edit records to correct them."</p>
  </section>
}
