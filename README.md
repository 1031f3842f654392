# Wharf Mooring History

A season at a dhow wharf, drawn by quay position and time. Dhows tie up several abreast, so an inner
boat may finish loading and be unable to leave. This page works out who was boxed in, for how long,
and by whom. It has no server, and your records stay in your browser.

It's written in Stet, whose pages are experimental. It has only been tried in Chromium.

    stet run --watch    # serves it at http://127.0.0.1:8080
    stet test
    stet prove

## Using it

It opens on the worst jam of a made-up season. The quay runs across the chart, and time runs down.

- **Point at the chart** to see that moment from above, or press Play. Click to pin the cursor and
  follow a boat's stay.
- **Drag down the chart,** or type two times, to measure a period. You get its totals, its longest
  delays, its worst stretch of quay, and a table of stays to sort or download.
- **Zoom** with the buttons, a pinch, or Ctrl and the wheel. The strip on the right is the whole
  season, and the slider narrows the quay. The keyboard button lists the keys.
- **Paste records** from a spreadsheet, or open a CSV file. A flag takes you to its line.

```csv
Boat,Arrived,Position,Row,Length,Loading from,Loading to,Left
Al Noor,2025-11-03 06:00,10,1,32,2025-11-03 08:00,2025-11-05 14:00,2025-11-06 09:00
Bahar,2025-11-04 11:30,18,2,28,2025-11-06 10:00,2025-11-08 17:00,
Bahar,2025-11-06 09:00,12,1
```

Position is the metres from the start of the quay to the boat's nearer end, and row 1 is against the
quay. A line with no length is a move, and so is one that starts in the minute that her last line
ends. Columns can be in any order. A Loading hours column can stand in for a blank end of the
loading, and with no start given, she starts when she reaches row 1. Dates with slashes have the day
first. Seconds are dropped, and there are no time zones.

A sheet is refused unless it has headings that are understood as Boat, Arrived, Position, Row, Length,
and at least one of Loading from, Loading to and Loading hours. A heading that isn't understood is
never guessed at. Its column is ignored, and the dialog names it as you typed it, in the sheet's
order, even if the sheet is refused. Blank headings aren't named. An ignored column is no flag, and
doesn't stop you from drawing. Saved records open without the dialog, so ignored columns are also
named under the totals, and a saved sheet that's refused shows the reason in place of the season.

## The rules

Every minute of a stay falls in exactly one category:

| Category | When |
|-|-|
| Working | She's loading, in any row. |
| Waiting for the quay | She's in an outer row, and her loading hasn't started. |
| Boxed in | Her loading has ended, and a boat in any row further out overlaps her length. |
| Idle | She's at the quay before her loading starts, or she's loaded and free to go. |

Records that put two boats in one place are flagged, and are drawn and counted just as they were
written. So are those that put one boat in two places. A line that can't be used is left out and
flagged, so it blocks nobody. A period's totals say when either has happened.

**A blank departure** is estimated. Her earliest minute is at or after the end of her loading, and
later than her last arrival or move. She leaves in the first minute, from then on, in which:

- nothing lies outside her, or
- another boat ties up, by arriving or by moving, in her row and overlapping her length, or
- she herself ties up anywhere, on another stay.

Once she has gone she blocks nobody. A boat that ties up in her place before her earliest minute
doesn't end her stay, and is flagged as a clash. A line that was left out ends nobody's stay. Her
card, her flags and the download mark the departure as an estimate. A recorded departure stands, even
if she was boxed in then, and whatever it clashes with.

The estimate has a limit. She may really have left earlier or later, and a mistyped position can end
an estimated stay without a flag.

The brief leaves these open, and this is what the page does:

- **Idle** is a fourth category, since the brief's three don't cover every hour.
- **Overlap** means at least a centimetre. Boats that touch end to end neither block nor clash.
- **Worst stretches** are both of time and of quay. A boat counts in the 25 m where her middle lies.
- **Held others** charges each boat that was in the way in full, so it can add up to more than the
  time spent boxed in.
- **One name is one boat,** whatever its capitals.
- **Limits** catch numbers in the wrong column: 20 rows, 20 km of quay, boats from 1 to 500 m, and
  10,000 loading hours.

## What's proved, and what's only tested

These are proved for any stays, for calls that return:

- Each minute of a stay is in exactly one spell, whose category is the one in the table above. So a
  boat is boxed in when, and only when, she's ready and an outer boat overlaps her
  (`rules/timeline`, `rules/blocking`).
- A boat's figures for any period equal a count of its minutes, one by one (`rules/tally`).
- Every pair of moorings that puts two boats in one place is found as a clash (`rules/clashes`).
- When a visit's lines are accepted, each puts the boat in the row, at the position and from the time
  that was read from it (`records/visit`).
- Given her earliest minute, an estimated departure is the first one that the rule above allows.
  Estimating changes no recorded time, row or position. Two moorings clash afterwards exactly if they
  would with each such boat leaving at her earliest minute, so long as both last a minute or more
  (`rules/departures`).
- Headings are accepted only if one was understood as a loading column (`records/entries`).
- A view that's fitted to the season or the quay stays inside it (`drawing/axis`).

The rest is only tested. That includes reading the text, understanding headings, accepting a sheet
that has the right ones and naming those that are ignored, deciding which lines make a visit and which
are refused, finding a boat's earliest minute, passing the whole wharf to those rules, the
wharf's totals and worst stretches, and all that's drawn. Generated seasons are compared with a model
that steps through them a minute at a time. Page tests compare the figures and drawings with a small
wharf that was worked out by hand. Ctrl with the wheel isn't tested, because the test browser can't
send it, but a pinch is, and they share their zooming code.

## The code

In site/src, `rules` has the rules, `records` reads pasted text, `drawing` has the chart's geometry
and `sample` simulates the sample season. None of those has vars or views, which are in `state` and
`views`.

The page uses Stet's look, data table, code field, gestures, range slider, uploads, icons, dialog,
toasts, tabs, tooltips and shortcuts. It leaves these parts:

- **extra/zoomable** magnifies a whole picture, while this chart zooms time and quay separately and
  redraws its labels. It uses extra/gestures instead.
- **extra/panes** would divide the window, but the figures need a fixed width, and go below the chart
  on a phone.
- **The combobox** would find a boat, which the table's search already does.
