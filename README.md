# Wharf Mooring History

A season at a dhow wharf, drawn by quay position and time. Dhows tie up several abreast, so an inner
boat may finish loading and be unable to leave. This page works out who was boxed in, for how long,
and by whom. It has no server, and your records stay in your browser.

It's written in Stet, whose pages are experimental. It has only been tried in Chromium.

    stet run --watch    # serves it at http://127.0.0.1:8080
    stet test
    stet prove

## Using it

It opens on the worst jam of a made-up season. The quay runs across the chart, and time runs down.

- **Point at the chart** to see that moment from above, or press Play. Click to pin the cursor and
  follow a boat's stay.
- **Drag down the chart,** or type two times, to measure a period. You get its totals, its longest
  delays, its worst stretch of quay, and a table of stays to sort or download.
- **Zoom** with the buttons, a pinch, or Ctrl and the wheel. The strip on the right is the whole
  season, and the slider narrows the quay. The keyboard button lists the keys.
- **Paste records** from a spreadsheet, or open a CSV file. A flag takes you to its line. Tab and
  Shift+Tab move on and back from the text, and don't change it.
- **Drop one file at a time,** on the dialog's text. If you drop several together, or drop one anywhere
  else, none is read. Your text and settings stay as they were, and the page tells you.
- **In mid-season, fill in "Records up to"** in the dialog, to keep the boats that are still at the
  wharf. See [Boats still at the wharf](#boats-still-at-the-wharf).
- **Paste each day's page under the last,** without its headings. See
  [The lower line wins](#the-lower-line-wins).
- **Edits are saved when you draw them.** Until then the dialog keeps them, and the browser asks before
  you leave. You're warned if the saved records change meanwhile, as they can in another tab.

```csv
Boat,Arrived,Position,Row,Length,Loading from,Loading to,Left
Al Noor,2025-11-03 06:00,10,1,32,2025-11-03 08:00,2025-11-05 14:00,2025-11-06 09:00
Bahar,2025-11-04 11:30,18,2,28,2025-11-06 10:00,2025-11-08 17:00,
Bahar,2025-11-06 09:00,12,1
```

Position is the metres from the start of the quay to the boat's nearer end, and row 1 is against the
quay. A line with no length is a move, and so is one that starts in the minute that her last line
ends. Columns can be in any order. A Loading hours column can stand in for a blank end of the
loading, and with no start given, she starts when she reaches row 1. Dates with slashes have the day
first. Seconds are dropped, and there are no time zones. Cells are separated as the headings are, by
commas, tabs, semicolons or bars.

A sheet is refused unless it has headings that are understood as Boat, Arrived, Position, Row, Length,
and at least one of Loading from, Loading to and Loading hours. A heading that isn't understood is
never guessed at. Its column is ignored, and the dialog names it as you typed it, in the sheet's
order, even if the sheet is refused. Blank headings aren't named. An ignored column is no flag, and
doesn't stop you from drawing. Saved records open without the dialog, so ignored columns are also
named under the totals, and a saved sheet that's refused shows the reason in place of the season.

| Heading | Also known as |
|-|-|
| Boat | Name, Dhow, Vessel, Boat name |
| Arrived | Arrival, Tied up, Time |
| Position | Position (m), Quay position |
| Row | Abreast, Tier |
| Length | Length (m), LOA |
| Loading from | Loading start, Load start, Loading started |
| Loading to | Loading end, Load end, Loading finished, Ready |
| Loading hours | Load hours |
| Left | Departed, Departure, Sailed |

Headings are matched by the letters a to z alone, whatever their capitals, so "Boat القارب" works.
If the heading for Position or Length has any other letter, it may name another unit, as "Length (قدم)"
does. It's then quoted wherever an ignored column would be, and said to be read as metres. That's no
flag, and doesn't stop you from drawing. A unit that's only a symbol, such as ′, goes unremarked.

**A ditto mark** is a quote mark that opens a cell, with nothing but spaces before the next separator
or the end of the line. The sheet is refused at the first one, or at a broken quote above it, so write
the cell out. A note that begins with a line break or a separator looks the same, and is refused too.
Any other quoted note may have several lines, unless it looks like a record: four or more cells, one a
time.

A line can still slip by unsaid, as part of a note. That takes a cell that opens with a quote mark and
some text, such as `"rice`, and is closed only by a quote mark that ends a cell on a later line, such
as `5"` or a lone `"`. It's caught unless what lies between them has fewer than four cells, or no time
that can be read. Other ways to write ditto, such as `”` or `""""`, lose no line, and are read as text.

## The rules

Every minute of a stay falls in exactly one category:

| Category | When |
|-|-|
| Working | She's loading, in any row. |
| Waiting for the quay | She's in an outer row, and her loading hasn't started. |
| Boxed in | Her loading has ended, and a boat in any row further out overlaps her length. |
| Idle | She's at the quay before her loading starts, or she's loaded and free to go. |

Records that put two boats in one place are flagged, and are drawn and counted just as they were
written. So are those that put one boat in two places, which is what a clash between two of her stays
is always called, even if the places overlap or are the same. A line that can't be used is left out and
flagged, so it blocks nobody. A period's totals say when either has happened.

**A line that can't be read** is a move if its Length is blank, whatever else it holds. It's flagged,
and all else goes as if it weren't there, so she keeps her earlier place. With anything in Length it's
an arrival, and takes its moves with it, unless Boat is blank. They're found by its time, or if that
can't be read either, by its place in the sheet. A ditto mark or a broken quote refuses the whole sheet,
even on a move, since the text then can't be split into lines.

**A doubt** is a flag on a line that the records can't settle. The line is kept, and is drawn and
counted as any other. The dialog shows each doubt before you draw, and a period's totals say how many
are on stays that have a minute in it. A line can have several kinds, and one that's left out has none.

- **A move may be a return** if its Length is blank, and it comes more than 168 hours after both the
  end of her loading and her previous arrival or move. She's taken to have stayed, since a return needs
  a Length. There's no doubt if a line that's earlier in time, in that stay, has a Left at or after the
  move. Nor is there if she has no loading times, since her loading then never ends.
- **A move may follow a nameless return** if its Length is blank, and some line has Boat blank, anything
  in Length, and an Arrived that's later than both the end of her loading and her previous arrival or
  move, and no later than this move. The page can't know whose line that is, so she's taken to have
  stayed. The same two exceptions apply. The move gets one such doubt, which names the first such line
  in the sheet. A nameless line whose Arrived can't be read causes no doubt, so a move after it can
  still stretch her earlier stay unflagged.
- **A loading may be a second one** if its line gives Loading hours and neither end, and a line that's
  earlier in time, in that stay, gives Loading hours too. The hours are counted once, since a new visit
  has to start at least a minute after her last one ends.
- **A departure may have been forgotten** if an open stay, as below, began more than 504 hours before
  the cut-off. The doubt is on her arrival's line, and she's taken to be still here.

**A blank departure** is estimated. Her earliest minute is at or after the end of her loading, and
later than her last arrival or move. She leaves in the first minute, from then on, in which:

- nothing lies outside her, or
- another boat ties up, by arriving or by moving, in her row and overlapping her length, or
- she herself ties up anywhere, on another stay.

Once she has gone she blocks nobody. A boat that ties up in her place before her earliest minute
doesn't end her stay, and is flagged as a clash. A line that was left out ends nobody's stay. Her
card, her flags and the download mark the departure as an estimate. A recorded departure stands, even
if she was boxed in then, and whatever it clashes with.

The estimate has a limit. She may really have left earlier or later, and a mistyped position can end
an estimated stay without a flag. A recorded Left has a limit too. It's believed, however late, so a
mistyped month gets no flag unless it makes a clash.

The brief leaves these open, and this is what the page does:

- **Idle** is a fourth category, since the brief's three don't cover every hour.
- **Overlap** means at least a centimetre. Boats that touch end to end neither block nor clash.
- **Worst stretches** are both of time and of quay. A boat counts in the 25 m where her middle lies.
- **Held others** charges each boat that was in the way in full, so it can add up to more than the
  time spent boxed in.
- **A boat with no loading times** left without loading, so she's never ready, and never boxed in. She
  needs a recorded departure, unless her stay is open.
- **Two given ends of a loading** win over Loading hours, with no flag, since hours of work may leave
  out breaks.
- **A recorded departure while she's boxed in** has no flag, since an outer boat may slack off briefly
  to let her out.
- **A stay is left out and flagged** if its lines give different loadings, or if its loading can't be
  worked out, as when it has no end, or she has only Loading hours and never reaches row 1. An
  open stay's loading needs no end.
- **One name is one boat,** whatever its capitals. In any cell, a run of spaces counts as one, and
  invisible marks don't count.
- **Limits** catch numbers in the wrong column: 20 rows, 20 km of quay, boats from 1 to 500 m, and
  10,000 loading hours.

## The lower line wins

When several lines of one boat have the same Arrived, Position and Row, only the one that's lowest in
the sheet is used. The others are **replaced lines**. Values count as they're read, so 3/11/2025 06:00
is 2025-11-03 06:00, 10.0 is 10, and AMAL is Amal. This holds for arrivals and moves alike, with or
without a cut-off.

- The lowest line is used as it stands. Its blank cells aren't filled in from those it replaces, and
  they don't come back if its stay is left out.
- A line that can't be read is flagged, and neither replaces nor is replaced. That includes a second
  line of headings.
- Lines that name different boats never replace each other. Both are kept, and clash as any two boats
  in one place do.
- A replaced line isn't drawn or counted, has no flag or doubt, and isn't a later line. All the other
  rules go as if it were a blank line, even the one that goes by a line's place in the sheet.
- If there are any, the dialog and the totals say how many lines were replaced, whatever their time.
  So does a saved sheet that can't be drawn. That's no flag, and doesn't stop you from drawing.
- Your text stays just as you pasted it, and every line keeps its number.

So if all of a sheet's lines can be read, pasting them all again beneath it changes no boat's hours.

The rule has a limit. A line with a corrected name or time doesn't replace the old one, and nor does
one with a corrected Position or Row, so delete the old line by hand. Until then both count, and they're
flagged only if they clash or can't be one stay.

## Boats still at the wharf

The dialog has two settings. **Records up to** is the cut-off, a date and time that's written as in
the sheet. **Blank Left means still here** is a tick box, which counts only with a cut-off. They're
edits like the text: previewed, saved on drawing, and undone and forgotten with it. A file, or "Start
from the sample", replaces just the text. The sample season has neither, and nor do records that were
saved before there were settings. You can't draw if the cut-off is half typed, or if no stay begins
before it, and the dialog says why.

**An open stay** never ends. She keeps her last place, blocks as any boat does, and clashes with a boat
that ties up in it. With a cut-off, a boat's last stay in the sheet is open if it has no recorded
departure, and:

- it has no loading times, so her loading hasn't started, or
- it has only Loading hours and she never reaches row 1, likewise, or
- it has only Loading from, so she works from then on, or
- the box is ticked, and her departure would otherwise be estimated.

Any other stay is estimated or left out as above, and so is one whose lines disagree or are out of
order. **Without the tick, an estimate may send off a boat that's really still here.** Without a
cut-off, the flag on a stay that one would open mentions "Records up to".

Her last stay is the latest in time, even if that's after the cut-off, or is left out. A line that
can't be read at all is no stay, so it doesn't stop an earlier one from being open.

**The cut.** The whole sheet is worked out, later times included, and then only the minutes before the
cut-off are drawn or counted. So moving the cut-off later changes no boat's place, category or blockers
before it.

- A boat is **still here** if she arrived before the cut-off, and her stay goes on past it. One who
  leaves exactly then has left.
- A usable line that ties up at or after the cut-off is **a later line**. That's no flag, but if there
  are any, the dialog and the totals say how many.
- A clash is listed only for its minutes before the cut-off. Left-out lines and doubts are listed
  whatever their time.

**What you see.** The heading gives the cut-off, the chart ends at it with a mark, and the cursor opens
on the last minute before it.

- **Still at the wharf** lists each boat that's still here, once for each such stay, as she is in that
  last minute: her place, her category, how long she has been in it unbroken and, if she's boxed in,
  the boats then outside her. Boxed in comes first, then waiting, working and idle, each longest first,
  and then by her arrival's line. Choose one to follow her stay. The list ignores the period.
- Her card, her flags and her row in the table say "still here", and give no departure. In the
  download, her Left is blank and her Departure is "still here".
- In the worst stretches, a delay of hers that's shown running to the cut-off says "so far".

## What's proved, and what's only tested

The rules below are proved, though nothing proves that the page never stops with an error. A **mooring**
is one boat in one place, until she moves or leaves. A **visit** is the lines about one stay: her arrival
and any moves. A **spell** is an unbroken time in one category.

**The proofs don't run all the way from your text to the screen.** Each step is proved right for what
it's given. Reading the text, sorting its lines into visits, and passing each step's answer to the next
are only tested. So it isn't proved that a good line is drawn, and not left out with a flag.

**From lines to stays**

- A line that was read is replaced if, and only if, a lower one has the same boat, Arrived, Position
  and Row. The rest are kept, unchanged and in order. So each boat keeps exactly one line for each time
  and place, and one boat never replaces another. If all the lines are pasted again beneath themselves,
  it's the copies of the same lines that are kept (`records/replacing`).
- Each line that's kept either becomes one mooring, with that line's row, position and time, or is left
  out with a reason. A replaced line is in no stay, and has no doubt (`records/logbook`).
- A visit's stay has her length and her loading as recorded, and she keeps each place until she ties up
  at the next. A recorded departure stands. Only a blank one is open or estimated, and an estimate starts
  from her earliest minute (`records/visit`).
- A visit is accepted if its lines agree, have their times in order, and give her length and either her
  loading or just a departure. An open stay needs neither of those last two (`records/visit`).
- With a cut-off, her last stay is open in just the four cases above. It then never ends, and an
  unfinished loading runs on from her Loading from, or else never starts (`records/visit`).
- Without a cut-off, no stay is open. Which stays are open doesn't depend on when the cut-off is
  (`records/logbook`).
- Her moorings cover her stay exactly, each for a minute or more, and her loading lies within it
  (`rules/stay`).
- Headings are accepted only if one was understood as a loading column (`records/entries`).
- Each doubt that the four rules above call for is listed once, and no other is. That's given the
  nameless arrivals, and finding those is only tested. A period counts just the doubts whose stays have
  a minute in it (`records/doubts`).

**The season** (`rules/season`)

- An estimated departure is the first one that the rule above allows. Estimating changes no recorded
  time, row or position. The clashes are the same as if each such boat left at her earliest minute.
- Each minute of a stay is in exactly one category, which is the one in the table above. So a boat is
  boxed in when, and only when, she's ready and an outer boat overlaps her.
- In each minute, every stay that's in her way is blamed once, and no other is. "Boxed in by" names just
  those boats, each once (`rules/timeline`).
- Every pair of moorings that puts two boats in one place, or one boat in two, is listed as a clash,
  once. Nothing else is, and no line clashes with itself. It's called "One boat in two places" if, and
  only if, both stays have the same boat (`rules/clashes`).
- In any minute, the chart and the view from above are given each boat that's there, once for each
  stay, with her place and category. The season's dates and quay include every mooring.

**A season with a cut-off** (`rules/season`, `rules/cut`)

- It has each stay that began before the cut-off, and no other, with only its minutes from then on
  removed. She's marked as still here if, and only if, her stay went on past it.
- No stay, mooring or clash has a minute from the cut-off on, and the season's dates end there. What's
  said above of categories, blame and clashes holds of what's left, and so do the figures below.
- Cutting the stays, or moving the cut-off later, changes no boat's place, category or blockers before
  it. That's for the same text and tick. Pasting more lines can change earlier hours, and so can
  clearing the cut-off, since no stay is then open.
- "Still at the wharf" has each stay that's still here once, and no other, in the order given above. Each
  has her place, category and blockers in the last minute, and the whole of her last spell
  (`rules/roll_call`).

**The figures for any period** (`rules/report`)

- Each stay's figures equal a count of its minutes, one by one, and the totals are their sum.
- Her "Held others" is the minutes that each other stay spent boxed in behind her, added up.
- Each stretch of quay has the minutes of the boats whose middles lay in it, and the stretches add up
  to the total.
- Each delay is a whole spell, cut only by the period. They're longest first, and add up to the total.
  One is marked for "so far" if, and only if, she's still here and it runs to the cut-off.

Fitting the chart's view to the season or the quay is also proved to keep it inside them (`drawing/axis`).

**Two things are checked on every call,** and not proved. Each row of the text has to get a later line
number than the one before, since the proofs tell lines and stays apart by those numbers. And the cut-off
has to be before the minute that stands for "never", which is two million years off. The proof that an
open stay is accepted takes her times to be before that too.

**The rest is only tested:**

- Reading the text: splitting it into lines and cells without losing one, finding ditto marks, its
  times, numbers and limits, understanding headings, accepting a sheet that has the right ones, and
  naming those that are ignored or read as metres.
- Deciding which names are one boat, which lines make one visit, which moves go with an arrival that
  can't be read, and which visit is her last.
- That a move that can't be read changes nothing about any other line.
- That a doubt changes no figure. Doubts are found from the finished stays, and the season isn't given
  them.
- Reading the cut-off, refusing to draw for it, counting later lines, and which flags mention it.
- That a sheet with no cut-off has the figures that it had before there were cut-offs.
- That pasting a sheet's lines again changes no boat's hours, that a replaced line isn't also flagged as
  left out, and that a sheet with no replaced lines has the figures and flags that it had before.
- Saving the records and settings, undoing a change, and keeping edits that haven't been drawn.
- That a dropped file is read, or else you're told. A drop that comes while another file is still being
  read waits its turn, and that was only tried by hand.
- The order of the clashes and of the names after "Boxed in by", and the moment that the page opens at.
- All that the views do with those answers. That includes which period they ask about, picking the
  worst stretch, "All boats' time", each stay's Total, the counts of flags and of replaced lines,
  the download, saying "still here" in place of a departure, and all that's drawn.

Generated visits are written as a sheet, in any order, and read back with their doubts. When names are
left off arrivals whose loading is given, no stay may run on into the next visit without a doubt.
Generated sheets of quoted cells have to be refused at their first ditto mark, or lose no line.
Generated sheets with repeated lines, or with moves that can't be read, are compared with the same
sheets once those lines are blanked. Generated seasons, whole or cut and with open stays, are compared
with a model that steps through them a minute at a time. Page tests compare the figures and drawings
with two small wharves that were worked out by hand. Ctrl with the wheel isn't tested, because the test
browser can't send it, but a pinch is, and they share their zooming code.

## The code

In site/src, `rules` has the rules, `records` reads pasted text, `drawing` has the chart's geometry
and `sample` simulates the sample season. None of those has vars or views, which are in `state` and
`views`. The longer proofs are in `rules/proofs` and `records/proofs`.

The page uses Stet's look, data table, code field, gestures, range slider, uploads, icons, dialog,
toasts, tabs, tooltips and shortcuts. It leaves these parts:

- **extra/zoomable** magnifies a whole picture, while this chart zooms time and quay separately and
  redraws its labels. It uses extra/gestures instead.
- **extra/panes** would divide the window, but the figures need a fixed width, and go below the chart
  on a phone.
- **The combobox** would find a boat, which the table's search already does.
