# Reviews

## 8 January 2027, at f348641

One bug was found. Everything here was seen in the built page, in Chromium. "The ticket" is
"Paste today's lines under yesterday's", which a3f9bc1 added as TICKET.md.

### Bug: a move that can't be read takes her good lines with it

Paste this, with no cut-off. Line 4 is yesterday's move, with "tbc" in it, and line 6 is that move on
today's page, filled in.

```csv
Boat,Arrived,Position,Row,Length,Loading from,Loading to,Left
Amal,2025-11-03 06:00,10,1,30,2025-11-03 08:00,2025-11-04 08:00,2025-11-05 09:00
Bahar,2025-11-03 12:00,15,2,30,,,
Bahar,2025-11-04 11:00,100,1,,2025-11-04 12:00,tbc,
Bahar,2025-11-03 12:00,15,2,30,,,
Bahar,2025-11-04 11:00,100,1,,2025-11-04 12:00,2025-11-05 06:00,2025-11-05 07:00
```

**The right answer** is 2 stays, with just line 4 left out, and totals of 42 h working, 23 h waiting,
3 h boxed in and 26 h idle. Those are the totals without lines 3 and 4. README.md says that a line with
no length is a move, and it's only an unreadable *arrival* that takes moves with it.

**The page** has 1 stay, and totals of 24 h, 0 h, 0 h and 27 h. Bahar is gone, and so are Amal's hours
boxed in. Lines 5 and 6 are sound, but are left out too. Line 6's flag says that "she isn't at the wharf
then", which is false. So there is a warning, but two of its three flags point at the wrong lines.

It doesn't need a replaced line. Set "Records up to" to 2025-11-05 12:00, and use these as lines 3 to 5:

```csv
Bahar,2025-11-03 12:00,15,3,30,,,
Bahar,2025-11-04 06:00,15,2,,tbc,,
Bahar,2025-11-04 11:00,100,1,,2025-11-04 12:00,,
```

Bahar should be still here, with totals of 48 h, 23 h, 3 h and 25 h, since README.md says that a line
that can't be read doesn't stop a stay from being open. All three lines are left out, and she isn't
listed. With `Bahar,2025-11-04 06:00,15,two` as line 4, the answer is right.

### For the owner to decide

These keep to README.md, but could hurt. The first six give no flag.

1. **A corrected time doesn't replace the old one.** If yesterday's page has Bahar moving at 09:00, and
   today's has the same move at 11:00, both are kept and 09:00 counts. In the ticket's case 5, that
   makes 1 h boxed in, and not 3 h. An arrival whose dates are corrected, so that the two no longer
   overlap, is counted as two stays.
2. **An old page that's pasted last wins.** Amal's recorded departure went back to being an estimate.
   Only the count of replaced lines shows it.
3. **A slip on another line can end an estimated stay.** In the ticket's case 2, Amal is boxed in for
   23 h. That becomes 2 h if a boat arrives on 4 Nov at 10:00 with 10 typed for position 100, or if a
   second boat called Amal arrives then, though she's 22 m long and not 30.
4. **Without the tick, a loaded boat with no Left is sent off** once her way is clear, and isn't listed
   as still at the wharf.
5. **Two stray quotes can swallow a line.** A note of `"rice`, followed by the line
   `Bahar,3 Nov noon,15,2,30,,,,5"`, loses Bahar. With a time that can be read, the sheet is refused.
6. **Feet are read as metres** under the heading `Length (′)`.
7. **A mistyped Arrived on today's page can lose a boat that was read yesterday.** Bahar was still here,
   with an arrival and a move. Today's page repeated both, with `12.00` for `12:00` in the arrival. Her
   move and yesterday's good arrival were then left out as well, and flagged.
8. **A corrected name counts the boat twice,** with a clash. With Amal respelled as Amel, 23 h boxed in
   becomes 46 h. The ticket would replace the line. This is the question at the top of README.md.
9. **The saved text is easy to lose.** Undo lasts 10 seconds, and ends if she draws again, even with no
   change. If the browser has no room to save, the page says so, but a reload then loses the new lines
   without asking first.

### What else was tried, and held

- The ticket's six cases.
- 400 random sheets of up to four days' pages, with shuffled lines, respelled values, three separators,
  cut-offs, the tick and periods. The download, the totals and the counts of flags and of replaced lines
  all matched a separate model that goes a minute at a time.
- Odd times and numbers, the years 0000 and 9999, and names in Arabic or with quotes, markup or a formula.
- A page pasted with its headings, with another separator, or onto the end of the last line. Each was
  flagged or refused.
- Two tabs, drawing twice, Undo, forgetting the records, and reloading.
- 30,000 lines, which open in 3 s and take 1 to 2 s for each key typed in the dialog. At 3,000 lines, a
  key takes a quarter of a second. 3,000 open stays with 76,298 flags took 13 s to draw, on a busy machine.
