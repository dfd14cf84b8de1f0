# Reviews

## 2027-01-09, of commit 1f956f4

I drove the built page in Chromium 156, with a mouse and by touch, from 360 to 1,920 pixels wide.

About 430 random steps (losing dates, paint, drags, pins, new dates, searches, Undo and reloads, in
far time zones) were checked against a separate model. Every total, notice and refusal of a slip
matched, and no proved rule was broken. I also tried rates typed in seven languages, odd names in the
CSV, half-typed dates, an empty film, a stored film cut short, two tabs, double clicks, chains of
links past a pin, films of up to 200 days and 120 actors, and real prints.

### Bugs, worst first

1. **The first print after the page loads can lose shooting days and every actor's figures.**
   - Input: in the example, name all 18 days like "EXT. HARBOR - DAY", and press Print.
   - Right: all 18 days, with Work, Hold and Cost. SPEC.md has the page print the chart.
   - Seen: one sheet, which stops just after Thu Mar 11. Nine days and those three columns are cut
     off, with no warning. Two names are enough: with only Harbor renamed "EXT. HARBOR - DAY, scenes
     1, 2 and 14" and Kitchen "INT. KITCHEN - DAY, scenes 3, 4 and 22", the sheet stops at Thu Mar 18.
   - It shows in the print dialog, and in a PDF from `chromium --headless --print-to-pdf` or
     DevTools' `Page.printToPDF`. A second PDF from the same tab is whole, and a reload brings the
     fault back. The test of long names in printout.tests doesn't make a real print, and misses it.

2. **A double click on a dialog's button paints the chart behind it, and that's saved.**
   - Input: in the example at 1,366 × 768, open Nora Vale and double-click Cancel with a mouse.
   - Right: nothing changes, since the form was canceled.
   - Seen: June Okafor is taken off Clinic, and stays off after a reload. The total is still
     $69,925, so it's easily missed.
   - At 1,440 × 900, open Inquest and double-click "Lose this date". The ticket's case 7 gives
     $73,050 and one step of Undo. The notice says that the cost rose by $3,125, but Mei Lindqvist is
     added to Storm, the total is $73,275, and one Undo leaves the date lost.
   - Save, "Move the days" and Help's Close let the second click through too. A double tap didn't.

3. **Another tab's change to a different day closes a day's form, and loses what's typed.**
   - Input: open Inquest and type a new name. In a second tab, remove Harbor, or add a day on Mar 6.
   - Right: the form stays open. README.md says that another tab's change "closes it only if that
     changes what's being edited", and Inquest and its date are as they were.
   - Seen: it closes, saying "Another tab changed what you were editing".

4. **The pay sheet cuts amounts short on a wide screen.**
   - Input: set the example's currency to CAD and Nora Vale's day rate to 1,246.50, at 1,920 pixels.
   - Right: CA$1,246.50.
   - Seen: "CA$1,24…". SEK 8,250.50 and ZAR 100,000 are cut too, as is a total of CHF 999,999.99.

5. **On a touch screen, the page is wider than the phone.**
   - Input: the example, with touch on, at 360, 375 or 390 pixels.
   - Right: only the chart scrolls sideways, as app.tests has it.
   - Seen: the page is 393 pixels wide. At 360, Print is off the edge and reads "Pr".

6. **On the longest films, the search takes most of a minute.**
   - Input: 200 days and 40 actors, each called on about one day in six.
   - Right: "The search is kept to some seconds", says README.md.
   - Seen: 40 and 52 seconds on two films, in a browser with no GPU. At 100 days it took 14, and at
     40 days and 25 actors, 10.

### For the owner to decide

These look deliberate, but could hurt.

- **The search moves days that have been shot.** After Mon Mar 22 is lost in the example, it offers
  to save $33,350 by moving 15 days, from Mon Mar 1 on. Only a pin on each past day prevents that.
- **Any later pin stops a slip.** In the example, Mon Mar 15 can't be lost until Lighthouse is
  unpinned, and then Lighthouse slips off its date too.
- **Nobody can be marked unavailable on the date that a slip will gain,** since it has no column yet.
  So the notice can price a slip that can't be shot.
- **The notice outlasts Undo.** It goes on saying that the cost rose by $3,125 while the total is
  back at $69,925.
- **Ordinary terms are cut short above 700 pixels,** including on a phone that's held sideways. Give
  June Okafor a hold rate of 600, and the end of "Release at 10 calendar days" is hidden.
- **One click on the chart takes away "Download it"** for a stored film that can't be read. The
  browser still has the text, but the page no longer offers it.
