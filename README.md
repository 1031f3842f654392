# Wharf Mooring History

This page shows a wharf manager where her boats' time went. Dhows tie up several abreast, so an inner
boat may finish loading and be unable to leave. The page draws a season by quay position and time, and
works out who was boxed in, for how long, and by whom. It has no server, and your records stay in your
browser.

It's written in Stet, whose pages are experimental. It has only been tried in Chromium.

## Measure a season

Run this in the project's folder, and open http://127.0.0.1:8080.

    stet run --watch

The page opens on the worst jam of a made-up season. To draw your own, choose **Paste records**, paste
these lines, and choose **Draw the season**.

```csv
Boat,Arrived,Position,Row,Length,Loading from,Loading to,Left
Al Noor,2025-11-03 06:00,10,1,32,2025-11-03 08:00,2025-11-05 14:00,2025-11-06 09:00
Bahar,2025-11-04 11:30,18,2,28,2025-11-06 10:00,2025-11-08 17:00,
Bahar,2025-11-06 09:00,12,1
```

Al Noor lies against the quay, and Bahar ties up outside her. Al Noor is loaded on 5 November at 14:00,
but is boxed in for 19 hours, until Bahar moves. The last line is that move. You should see 2 stays, no
flags, and the first row of totals below. To measure just 5 November, set **From** to 00:00 on that
day and **To** to 00:00 on the next, and you should see the second row.

| Period | Working | Waiting for the quay | Boxed in | Idle |
|-|-|-|-|-|
| The whole season | 109 h | 45 h 30 min | 19 h | 3 h |
| 5 November | 14 h | 24 h | 10 h | 0 h |

The quay runs across the chart, and time runs down it.

- **Point at the chart** to see that moment from above, or press Play. Click to pin the cursor and
  follow a boat's stay.
- **Drag down the chart** to measure a period without typing. You get its totals, its longest delays,
  its worst stretch of quay, and a table of stays to sort or download.
- **Zoom** with the buttons, a pinch, or Ctrl and the wheel. The strip on the right is the whole
  season, and the slider narrows the quay. The keyboard button lists the keys.
- **Paste each day's page under the last,** without its headings.
  [The lower line wins](#the-lower-line-wins).
- **In mid-season, fill in "Records up to"** to keep the
  [boats that are still at the wharf](#boats-still-at-the-wharf).

## What's proved, and what's only tested

The arithmetic is proved for every input. Reading your text, and showing the answers, are only tested.
`stet prove` checks the proofs, and `stet test` runs the tests.

**The proofs don't run all the way from your text to the screen.** Each step is proved right for what
it's given, but passing its answer to the next is only tested. So it isn't proved that a good line is
drawn, and not left out with a flag. Nor is it proved that the page never stops with an error.

**These are proved,** in the terms of [the rules](#the-rules) below.

- **Headings.** They're accepted only if one was understood as a loading column.
- **Replaced lines.** A line that was read is replaced if, and only if, a lower one has the same boat,
  Arrived, Position and Row, and it's then in no stay and has no doubt. Pasting all the lines again keeps
  the copies of the same lines.
- **No boat is moved.** Every other line that was read either puts her in just its row and position, at
  its time, or is left out with a reason.
- **Stays.** The lines of one visit are accepted if they agree, have their times in order, and give her
  length and, unless the stay is open, her loading or just a departure. Her stay has her length, loading
  and departure as recorded, and she keeps each place until her next.
- **Estimates.** Only a blank departure is estimated, and it's the first that the rule allows. Estimating
  changes nothing that was recorded, and neither makes a clash nor hides one.
- **Categories.** Each minute of a stay is in exactly one, and it's the right one. So a boat is boxed in
  when, and only when, she's ready and an outer boat overlaps her. Each boat that's in her way is blamed
  once, and no other is.
- **Clashes.** Each is listed once and rightly named, and nothing else is listed as one.
- **Doubts.** Each that the four rules call for is listed once, and no other is, though finding the
  nameless lines is only tested. A period counts just those whose stays have a minute in it.
- **Open stays.** Her last stay is open in just the four cases given, whenever the cut-off is, and never
  without one.
- **The cut.** It removes just the minutes from the cut-off on, and changes no boat's place, category or
  blockers before it. "Still at the wharf" has each stay that goes on past it once, in the right order,
  and as she is in the last minute.
- **A period's figures.** Each stay's hours and "Held others" equal a count of the minutes, one by one,
  and the totals are the stays' sum. Each stretch of quay has the minutes of the boats whose middles lay
  in it. Each delay is whole, cut only by the period, and rightly marked for "so far". The delays are
  longest first, and both they and the stretches add up to the total.
- **What the drawings are given.** In any minute, that's each boat that's there, with her place and
  category. The season's dates and quay include them all, and a view that's fitted to those stays inside
  them.

**Two things are checked on every call,** and not proved. Each row of the text has to get a later line
number than the one before, since the proofs tell lines and stays apart by those numbers. And the cut-off
has to be before the minute that stands for "never", which is two million years off. The proof that an
open stay is accepted takes her times to be before that too.

**The rest is only tested.** That includes reading the text and the cut-off, and deciding which names are
one boat, which lines make one visit, which visit is her last, and what an unreadable line takes with it.
It includes that a doubt changes no figure, and that pasting a sheet again changes no boat's hours. And it
includes saving, editing, files, and all that the page draws, says or downloads, such as the period that
it asks about, the worst stretch, each stay's Total, the counts of flags and the order of the clashes.

Generated seasons are compared with a model that steps through them a minute at a time. Generated sheets
are read back in any order, and with repeated lines, typos, missing names and stray quotes. Page tests
use small wharves that were worked out by hand. The test browser can't send Ctrl with the wheel, which
shares its code with the pinch that is tested, or drop a file while another is being read, which was only
tried by hand.

## The rules

### Categories and figures

Every minute of a stay falls in exactly one category. Idle is added to the brief's three, since those
don't cover every hour.

| Category | When |
|-|-|
| Working | She's loading, in any row. |
| Waiting for the quay | She's in an outer row, and her loading hasn't started. |
| Boxed in | Her loading has ended, and a boat in any row further out overlaps her length. |
| Idle | She's at the quay before her loading starts, or she's loaded and free to go. |

- Boats overlap if they share at least a centimetre. Those that touch end to end neither block nor clash.
- The worst stretches are both of time and of quay. A boat counts in the 25 m where her middle lies.
- "Held others" charges each boat that was in the way in full, so it can add up to more than the time
  spent boxed in.

### Reading a sheet

**Headings.** The first line names the columns, in any order. A sheet is refused unless it has Boat,
Arrived, Position, Row, Length, and at least one of the three for loading, or if it has a column twice.

| Heading | Also known as |
|-|-|
| Boat | Name, Dhow, Vessel, Boat name |
| Arrived | Arrival, Tied up, Time |
| Position | Position (m), Quay position |
| Row | Abreast, Tier |
| Length | Length (m), LOA |
| Loading from | Loading start, Load start, Loading started |
| Loading to | Loading end, Load end, Loading finished, Ready |
| Loading hours | Load hours |
| Left | Departed, Departure, Sailed |

Headings are matched by the letters a to z alone, whatever their capitals, so "Boat القارب" works. One
that isn't understood is never guessed at. Its column is ignored, and [named](#flags-and-notices) unless
the heading is blank. If the heading for Position or Length has any other letter, it may name another
unit, as "Length (قدم)" does, so the page says that it's read as metres. A unit that's only a symbol,
such as ′, goes unremarked.

**Cells** are separated as the headings are, by commas, tabs, semicolons or bars.

- Position is the metres from the start of the quay to the boat's nearer end. Row 1 is against the quay.
- Dates with slashes have the day first. Seconds are dropped, and there are no time zones.
- A run of spaces counts as one, and invisible marks don't count. One name is one boat, whatever its
  capitals.
- Limits catch numbers in the wrong column. They are 20 rows, 20 km of quay, boats from 1 to 500 m, and
  10,000 loading hours.

**A ditto mark** is a quote mark that opens a cell, with nothing but spaces before the next separator
or the end of the line. The whole sheet is refused at the first ditto mark or broken quote, even on a
move, since the text then can't be split into lines. So write the cell out. A note that begins with a
line break or a separator looks the same, and is refused too. Any other quoted note may have several
lines, unless it looks like a record, with four or more cells and a time among them. Other ways to write
ditto, such as `”` or `""""`, lose no line, and are read as text.

A line can still slip by unsaid, as part of a note that doesn't look like a record. That takes a cell
that opens with a quote mark and some text, such as `"rice`, and is closed only by a quote mark that
ends a cell on a later line, such as `5"` or a lone `"`.

**A line that can't be read** is left out, and neither replaces nor is replaced. A second line
of headings is such a line.

- With Length blank it's a move, whatever else it holds. All else goes as if it weren't there, so she
  keeps her earlier place.
- With anything in Length it's an arrival, and takes its moves with it, unless Boat is blank. They're
  found by its time, or if that can't be read either, by its place in the sheet.

### The lower line wins

When several lines of one boat have the same Arrived, Position and Row, only the lowest in the sheet is
used. The others are **replaced lines**. This holds for arrivals and moves alike, with or without a
cut-off. Values count as they're read, so 3/11/2025 06:00 is 2025-11-03 06:00, and 10.0 is 10.

- The lowest line is used as it stands. Its blank cells aren't filled in from those it replaces, and
  they don't come back if its stay is left out.
- A replaced line isn't drawn or counted, has no flag, and isn't a later line. All the other rules go as
  if it were a blank line, even the one that goes by a line's place in the sheet.
- Your text stays just as you pasted it, and every line keeps its number.

So if all of a sheet's lines can be read, pasting them all again beneath it changes no boat's hours.

One boat never replaces another, and a line with a corrected name, time, Position or Row doesn't replace
the old one. Delete the old line by hand. Until then both count, and they're flagged only if they clash
or can't be one stay.

### Moves, loading and departures

A visit is an arrival and any moves after it, and makes one stay. A line with no Length is a move, and so
is one that starts in the minute that her last line ends.

Loading hours can stand in for a blank end of the loading, and with no start given, she starts when she
reaches row 1. Two given ends win over Loading hours, with no flag, since hours of work may leave out
breaks. A boat with no loading times left without loading, so she's never ready, and never boxed in.

A stay is left out if its lines give different loadings. Unless it's [open](#boats-still-at-the-wharf),
it's also left out if its loading can't be worked out, as when it has no end, or she has only Loading
hours and never reaches row 1, or she has neither loading times nor a recorded departure.

**A recorded departure** stands, however late it is, and whatever it clashes with. So a mistyped month
gets no flag unless it makes a clash. Nor does leaving while she's boxed in, since an outer boat may
slack off briefly to let her out.

**A blank departure** is estimated. Her earliest minute is at or after the end of her loading, and
later than her last arrival or move. She leaves in the first minute, from then on, in which:

- nothing lies outside her, or
- another boat ties up, by arriving or by moving, in her row and overlapping her length, or
- she herself ties up anywhere, on another stay.

Once she has gone she blocks nobody. A boat that ties up in her place before her earliest minute
doesn't end her stay, and is a clash. Her card, her flags and the download mark the departure as an
estimate. She may really have left earlier or later, and a mistyped position can end an estimated stay
without a flag.

### Boats still at the wharf

The dialog has two settings. **Records up to** is the cut-off, a date and time that's written as in
the sheet. **Blank Left means still here** is a tick box, which counts only with a cut-off. You can't
draw if the cut-off is half typed, or if no stay begins before it, and the dialog says why.

**An open stay** never ends. She keeps her last place, blocks as any boat does, and clashes with a boat
that ties up in it. With a cut-off, a boat's last stay is open if it has no recorded departure, and:

- it has no loading times, so her loading hasn't started, or
- it has only Loading hours and she never reaches row 1, so again it hasn't started, or
- it has only Loading from, so she works from then on, or
- the box is ticked, and her departure would otherwise be estimated.

Her last stay is the latest in time, even if that's after the cut-off, or is left out. A line that
can't be read doesn't count, since it's no stay. Any other stay is estimated or left out as above, and so
is one whose lines disagree or are out of order. **Without the tick, an estimate may send off a boat
that's really still here.** Without a cut-off, the flag on a stay that one would open mentions "Records
up to".

**The cut.** The whole sheet is worked out, later times included, and then only the minutes before the
cut-off are drawn or counted. So moving the cut-off later changes nothing before it, though clearing it
or pasting more lines can. The heading gives the cut-off, the chart ends at it with a mark, and the
cursor opens on the last minute before it. A usable line that ties up at or after it is **a later line**.

A boat is **still here** if she arrived before the cut-off, and her stay goes on past it. One who leaves
exactly then has left.

- **Still at the wharf** lists each such stay once, as she is in that last minute. It gives her place,
  her category, how long she has been in it unbroken and, if she's boxed in, the boats then outside her.
  Boxed in comes first, then waiting, working and idle, each longest first, and then by her arrival's
  line. Choose one to follow her stay. The list ignores the period.
- Her card, her flags and her row in the table say "still here", and give no departure. In the
  download, her Left is blank and her Departure is "still here".
- In the worst stretches, a delay of hers that's shown running to the cut-off says "so far".

### Flags and notices

There are three kinds of flag. Each takes you to its line, and a period's totals say when they rest on any.

**A line that's left out** blocks nobody, and ends nobody's stay. It's listed whatever its time.

**A clash** puts two boats in one place, or one boat in two. Its lines are drawn and counted just as they
were written. A clash between two stays of one boat is always called "One boat in two places", even if
the places overlap or are the same. It's listed only for its minutes before any cut-off.

**A doubt** is on a line that the records can't settle. The line is kept, and is drawn and counted as
any other. The dialog shows each doubt before you draw, whatever its time, and a period's totals say how
many are on stays that have a minute in it. A line can have several, and one that's left out has none.

The first two doubts are on a move with Length blank, and she's taken to have stayed, since a return
needs a Length. They count from the end of her loading, or from her previous arrival or move if that's
later. There's neither if she has no loading times, or if a line that's earlier in time, in that stay,
has a Left at or after the move.

- **The move may be a return** if it comes more than 168 hours after that time.
- **The move may follow a nameless return** if some line has Boat blank, anything in Length, and an
  Arrived that's after that time, and no later than the move. The move gets one such doubt, which names
  the first such line in the sheet. A nameless line whose Arrived can't be read causes no doubt, so a
  move after it can still stretch her earlier stay unflagged.
- **A loading may be a second one** if its line gives Loading hours and neither end, and a line that's
  earlier in time, in that stay, gives Loading hours too. The hours are counted once, since a new visit
  has to start at least a minute after her last one ends.
- **A departure may have been forgotten** if an open stay began more than 504 hours before the cut-off.
  The doubt is on her arrival's line, and she's taken to be still here.

**A notice** is no flag, and doesn't stop you from drawing. Notices count any later lines, and any
replaced lines whatever their time. They also quote the headings that are ignored or read as metres, as
you typed them and in the sheet's order. They're shown in the dialog and under the totals, and all but
the later lines are shown even for a sheet that can't be drawn.

### Editing and saving

- **Edits are saved when you draw them,** and that can be undone. Until then the dialog keeps them, and
  the browser asks before you leave. You're warned if the saved records change meanwhile, as they can in
  another tab.
- **The two settings are edits like the text.** They're previewed, saved, undone and forgotten with it.
  A file, or "Start from the sample", replaces just the text. The sample season has neither setting, and
  nor do records that were saved without them.
- **Saved records open without the dialog.** If they can't be drawn, the reason is shown in place of the
  season.
- **Open one CSV file at a time,** by choosing it or by dropping it on the dialog's text. If you drop
  several together, or drop one anywhere else, none is read. Your text and settings stay as they were,
  and the page tells you. A drop that comes while another file is being read waits its turn.
- **Tab and Shift+Tab** move on and back from the text, and don't change it.

## The code

In site/src, `records` reads pasted text, `rules` works out the season, `drawing` has the chart's
geometry and `sample` simulates the sample season. None of those has vars or views, which are in `state`
and `views`. The longer proofs are in `rules/proofs` and `records/proofs`.

A subject's tests are in the .tests file beside its module, even those that open the page. So doubts are
tested in records/doubts.tests, and dropped files in state/files.tests. Four are less obvious. Lines that
can't be read are with `records/logbook`, open stays with `records/visit`, the two settings with
`records/sheet`, and the slow model with `rules/report`. app.tests tries the whole page, with large sheets
and random clicks. Shared sheets and helpers are in `testing`, and rules/fixtures.tests makes small stays.

The page uses Stet's look, data table, code field, gestures, range slider, uploads, icons, dialog,
toasts, tabs, tooltips and shortcuts. It leaves these parts:

- **extra/zoomable** magnifies a whole picture, while this chart zooms time and quay separately and
  redraws its labels. It uses extra/gestures instead.
- **extra/panes** would divide the window, but the figures need a fixed width, and go below the chart
  on a phone.
- **The combobox** would find a boat, which the table's search already does.
