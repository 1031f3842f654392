# Reviews

## 8 January 2027, at f348641

One bug was found. Everything here was seen in the built page, in Chromium. "The ticket" is
"Paste today's lines under yesterday's", which a3f9bc1 added as TICKET.md.

### Bug: a move that can't be read takes her good lines with it

Paste this, with no cut-off. Line 4 is yesterday's move, with "tbc" in it, and line 6 is that move on
today's page, filled in.

```csv
Boat,Arrived,Position,Row,Length,Loading from,Loading to,Left
Amal,2025-11-03 06:00,10,1,30,2025-11-03 08:00,2025-11-04 08:00,2025-11-05 09:00
Bahar,2025-11-03 12:00,15,2,30,,,
Bahar,2025-11-04 11:00,100,1,,2025-11-04 12:00,tbc,
Bahar,2025-11-03 12:00,15,2,30,,,
Bahar,2025-11-04 11:00,100,1,,2025-11-04 12:00,2025-11-05 06:00,2025-11-05 07:00
```

**The right answer** is 2 stays, with just line 4 left out, and totals of 42 h working, 23 h waiting,
3 h boxed in and 26 h idle. Those are the totals without lines 3 and 4. README.md says that a line with
no length is a move, and it's only an unreadable *arrival* that takes moves with it.

**The page** has 1 stay, and totals of 24 h, 0 h, 0 h and 27 h. Bahar is gone, and so are Amal's hours
boxed in. Lines 5 and 6 are sound, but are left out too. Line 6's flag says that "she isn't at the wharf
then", which is false. So there is a warning, but two of its three flags point at the wrong lines.

It doesn't need a replaced line. Set "Records up to" to 2025-11-05 12:00, and use these as lines 3 to 5:

```csv
Bahar,2025-11-03 12:00,15,3,30,,,
Bahar,2025-11-04 06:00,15,2,,tbc,,
Bahar,2025-11-04 11:00,100,1,,2025-11-04 12:00,,
```

Bahar should be still here, with totals of 48 h, 23 h, 3 h and 25 h, since README.md says that a line
that can't be read doesn't stop a stay from being open. All three lines are left out, and she isn't
listed. With `Bahar,2025-11-04 06:00,15,two` as line 4, the answer is right.

### For the owner to decide

These keep to README.md, but could hurt. The first six give no flag.

1. **A corrected time doesn't replace the old one.** If yesterday's page has Bahar moving at 09:00, and
   today's has the same move at 11:00, both are kept and 09:00 counts. In the ticket's case 5, that
   makes 1 h boxed in, and not 3 h. An arrival whose dates are corrected, so that the two no longer
   overlap, is counted as two stays.
2. **An old page that's pasted last wins.** Amal's recorded departure went back to being an estimate.
   Only the count of replaced lines shows it.
3. **A slip on another line can end an estimated stay.** In the ticket's case 2, Amal is boxed in for
   23 h. That becomes 2 h if a boat arrives on 4 Nov at 10:00 with 10 typed for position 100, or if a
   second boat called Amal arrives then, though she's 22 m long and not 30.
4. **Without the tick, a loaded boat with no Left is sent off** once her way is clear, and isn't listed
   as still at the wharf.
5. **Two stray quotes can swallow a line.** A note of `"rice`, followed by the line
   `Bahar,3 Nov noon,15,2,30,,,,5"`, loses Bahar. With a time that can be read, the sheet is refused.
6. **Feet are read as metres** under the heading `Length (′)`.
7. **A mistyped Arrived on today's page can lose a boat that was read yesterday.** Bahar was still here,
   with an arrival and a move. Today's page repeated both, with `12.00` for `12:00` in the arrival. Her
   move and yesterday's good arrival were then left out as well, and flagged.
8. **A corrected name counts the boat twice,** with a clash. With Amal respelled as Amel, 23 h boxed in
   becomes 46 h. The ticket would replace the line. This is the question at the top of README.md.
9. **The saved text is easy to lose.** Undo lasts 10 seconds, and ends if she draws again, even with no
   change. If the browser has no room to save, the page says so, but a reload then loses the new lines
   without asking first.

### What else was tried, and held

- The ticket's six cases.
- 400 random sheets of up to four days' pages, with shuffled lines, respelled values, three separators,
  cut-offs, the tick and periods. The download, the totals and the counts of flags and of replaced lines
  all matched a separate model that goes a minute at a time.
- Odd times and numbers, the years 0000 and 9999, and names in Arabic or with quotes, markup or a formula.
- A page pasted with its headings, with another separator, or onto the end of the last line. Each was
  flagged or refused.
- Two tabs, drawing twice, Undo, forgetting the records, and reloading.
- 30,000 lines, which open in 3 s and take 1 to 2 s for each key typed in the dialog. At 3,000 lines, a
  key takes a quarter of a second. 3,000 open stays with 76,298 flags took 13 s to draw, on a busy machine.

## 8 January 2027, second review, at c43c939

This looked where the review above didn't: files, the keyboard, the chart and the other views. Three
more bugs were found, all seen in the built page, in Chromium. The code hasn't changed, so the bug
above is still there. Below, "the small sheet" is this one, whose totals are 42 h working, 24 h waiting,
23 h boxed in and 5 h idle.

```csv
Boat,Arrived,Position,Row,Length,Loading from,Loading to,Left
Amal,2025-11-03 06:00,10,1,30,2025-11-03 08:00,2025-11-04 08:00,2025-11-05 09:00
Bahar,2025-11-03 12:00,15,2,30,2025-11-04 12:00,2025-11-05 06:00,2025-11-05 07:00
```

### Bug 1: of several files dropped together, all but the last are ignored without a word

Save the small sheet as two CSV files, each with the headings and one boat, as two pages of the book
would be. Drop both at once on the dialog's text, Amal's first, and draw.

**The right answer** is either both boats, with 23 h boxed in, or a message that only one file can be
opened. The page names every other line or headed column that it doesn't use.

**The page** takes the drop, reads only Bahar's file, and gives no notice or flag. The totals are 18 h,
24 h, 0 h and 1 h, and Flagged records says "Every line was read". In the other order, it's Bahar who's
lost. The only sign is that her line isn't in the dialog's text.

### Bug 2: an arrival with Boat blank leaves its move behind, which stretches her earlier stay

In the small sheet, blank Amal's Left, and add these as lines 4 to 6. Line 4 is Amal's return, with her
name left off.

```csv
,2025-11-09 06:00,100,2,30,,,2025-11-11 06:00
Amal,2025-11-10 06:00,100,1
Carim,2025-11-06 06:00,15,2,30,,,2025-11-09 06:00
```

**The right answer** leaves out lines 4 and 5, with totals of 42 h, 96 h, 23 h and 3 h. README.md says
that an arrival that can't be read takes its moves with it, and that they're found by its time. That's
the answer if line 4 has her name and `two` for its Row. If the page can't tell whose line 4 is, line 5
at least needs a doubt.

**The page** flags only line 4, and joins line 5 to the stay that would have ended on 5 Nov. Amal stays
five days longer, and Carim, who never met her, is charged with boxing her in for 72 h. The totals are
42 h, 96 h, 95 h and 50 h 1 min. Nothing points at line 5, or at either boat.

### Bug 3: records can't be drawn by keyboard alone

Tab to "Paste records", press Enter, and paste the small sheet. Then try to reach "Draw the season".

**The right answer** is that some key moves on from the text to the settings and buttons. The rest of
the page is made to work by keyboard, and `stet doc code_view.CodeField` says that Tab moves the focus
after Escape.

**The page** keeps the focus in the text. Tab adds two spaces to her records, and Shift+Tab doesn't
move it either. Escape closes the dialog, and reopening it puts the focus back in the text, with Tab
as before. Ctrl+Enter does nothing. So it takes a pointer to draw, set a cut-off or choose a file.

### For the owner to decide

These keep to README.md, but could hurt. None gives a flag. The totals are the small sheet's.

1. **A slip of a month in a recorded Left is believed.** With Bahar's Left as 2025-12-05 and Amal's
   blank, 23 h boxed in becomes 743 h. Only an open stay is doubted for being long.
2. **A column with a blank heading is ignored and isn't named,** even if it's full. Without the heading
   Left, both departures become estimates, and Amal is boxed in for 22 h.
3. **Only Position and Length are checked for another unit.** Under `Loading hours (أيام)`, which says
   days, 2 is read as 2 h.
4. **A dot for thousands is read as a decimal point.** With Amal at `1.200` and Bahar at `1205`, Amal is
   put at 1.2 m, and is never boxed in. `1,200` is flagged.
5. **A curly ditto mark under Boat makes a boat called `”`,** if its line has a Length.
6. **A period's download doesn't say that it's of a period.** From 5 Nov, Amal's row has 3 Nov 06:00 to
   5 Nov 09:00 beside a Total of 9.00 h. The file is still called stays.csv.
7. **The totals ignore the quay slider and "Row 2 only",** and don't say so.

### What else was tried, and held

- 200 random seasons across New Year, with moves, cut-offs, open stays and periods, against a separate
  model. It matched the chart's bands, the view from above, the stay's card, the five longest delays,
  "so far", the worst stretch of quay, and "Still at the wharf".
- About 3,000 random clicks, drags, keys, pinches and redraws, on sheets with 20 rows, 500 m boats and
  mistyped years. The page never stopped with an error.
- Pasting cells with a picture of them also on the clipboard, as a spreadsheet can put there.
- Files with a byte-order mark and CRLF, in UTF-16, empty, or cut short in a line, and pasting the
  page's own download. A cut inside a line was flagged, but one just before a Left only makes an estimate.
- Typing a period key by key, Play to the end, and "Restore them" together with Undo.
- Sorting the table by each column both ways, and searching for Arabic, accented and oddly spaced names.
- Scrolling through 240 stays and 340 flags at a desk's width and a phone's. Every row could be reached,
  and every row is drawn for printing.
