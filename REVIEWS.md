# Reviews

## 2027-01-09, of commit 1f956f4

I drove the built page in Chromium 156, with a mouse and by touch, from 360 to 1,920 pixels wide.

About 430 random steps (losing dates, paint, drags, pins, new dates, searches, Undo and reloads, in
far time zones) were checked against a separate model. Every total, notice and refusal of a slip
matched, and no proved rule was broken. I also tried rates typed in seven languages, odd names in the
CSV, half-typed dates, an empty film, a stored film cut short, two tabs, double clicks, chains of
links past a pin, films of up to 200 days and 120 actors, and real prints.

### Bugs, worst first

1. **The first print after the page loads can lose shooting days and every actor's figures.**
   - Input: in the example, name all 18 days like "EXT. HARBOR - DAY", and press Print.
   - Right: all 18 days, with Work, Hold and Cost. SPEC.md has the page print the chart.
   - Seen: one sheet, which stops just after Thu Mar 11. Nine days and those three columns are cut
     off, with no warning. Two names are enough: with only Harbor renamed "EXT. HARBOR - DAY, scenes
     1, 2 and 14" and Kitchen "INT. KITCHEN - DAY, scenes 3, 4 and 22", the sheet stops at Thu Mar 18.
   - It shows in the print dialog, and in a PDF from `chromium --headless --print-to-pdf` or
     DevTools' `Page.printToPDF`. A second PDF from the same tab is whole, and a reload brings the
     fault back. The test of long names in printout.tests doesn't make a real print, and misses it.

2. **A double click on a dialog's button paints the chart behind it, and that's saved.**
   - Input: in the example at 1,366 × 768, open Nora Vale and double-click Cancel with a mouse.
   - Right: nothing changes, since the form was canceled.
   - Seen: June Okafor is taken off Clinic, and stays off after a reload. The total is still
     $69,925, so it's easily missed.
   - At 1,440 × 900, open Inquest and double-click "Lose this date". The ticket's case 7 gives
     $73,050 and one step of Undo. The notice says that the cost rose by $3,125, but Mei Lindqvist is
     added to Storm, the total is $73,275, and one Undo leaves the date lost.
   - Save, "Move the days" and Help's Close let the second click through too. A double tap didn't.

3. **Another tab's change to a different day closes a day's form, and loses what's typed.**
   - Input: open Inquest and type a new name. In a second tab, remove Harbor, or add a day on Mar 6.
   - Right: the form stays open. README.md says that another tab's change "closes it only if that
     changes what's being edited", and Inquest and its date are as they were.
   - Seen: it closes, saying "Another tab changed what you were editing".

4. **The pay sheet cuts amounts short on a wide screen.**
   - Input: set the example's currency to CAD and Nora Vale's day rate to 1,246.50, at 1,920 pixels.
   - Right: CA$1,246.50.
   - Seen: "CA$1,24…". SEK 8,250.50 and ZAR 100,000 are cut too, as is a total of CHF 999,999.99.

5. **On a touch screen, the page is wider than the phone.**
   - Input: the example, with touch on, at 360, 375 or 390 pixels.
   - Right: only the chart scrolls sideways, as app.tests has it.
   - Seen: the page is 393 pixels wide. At 360, Print is off the edge and reads "Pr".

6. **On the longest films, the search takes most of a minute.**
   - Input: 200 days and 40 actors, each called on about one day in six.
   - Right: "The search is kept to some seconds", says README.md.
   - Seen: 40 and 52 seconds on two films, in a browser with no GPU. At 100 days it took 14, and at
     40 days and 25 actors, 10.

### For the owner to decide

These look deliberate, but could hurt.

- **The search moves days that have been shot.** After Mon Mar 22 is lost in the example, it offers
  to save $33,350 by moving 15 days, from Mon Mar 1 on. Only a pin on each past day prevents that.
- **Any later pin stops a slip.** In the example, Mon Mar 15 can't be lost until Lighthouse is
  unpinned, and then Lighthouse slips off its date too.
- **Nobody can be marked unavailable on the date that a slip will gain,** since it has no column yet.
  So the notice can price a slip that can't be shot.
- **The notice outlasts Undo.** It goes on saying that the cost rose by $3,125 while the total is
  back at $69,925.
- **Ordinary terms are cut short above 700 pixels,** including on a phone that's held sideways. Give
  June Okafor a hold rate of 600, and the end of "Release at 10 calendar days" is hidden.
- **One click on the chart takes away "Download it"** for a stored film that can't be read. The
  browser still has the text, but the page no longer offers it.

## 2027-01-09, a second review, of commit c30828d

The code is as it was for the first review, so its bugs stand and aren't repeated. I drove the built
page in Chromium 156 with a mouse, keys and touch, and looked where that review didn't.

I tried the "Shoot after" picker, whether the chart holds still under a click (360 to 1,920 pixels),
amounts with cents on a phone, and the forms after a refusal. I found nothing wrong with:

- Badly typed rates, gaps and closed dates, shortcuts while a form is open, and painting a film of 60
  days by keyboard.
- Storage that's full or blocked, a killed browser, the Back button after another tab's change, and
  getting a replaced film back by Undo.
- Films of both earlier versions, and files that are cut short, doubled, empty or edited by hand.
- Making room on 30 films of 13 to 200 days, with many nights, chains of links or mostly pins. It
  found an order wherever there was one, and took 2.6 seconds at most.

### Bugs, worst first

1. **A day that's typed into "Shoot after" is dropped by Save, without a word.**
   - Input: in the example, open Kitchen, type "Harbor" in "Shoot after", and click Save.
   - Right: the link is saved, or the form stays open and says that Harbor has to be picked. The
     field shows a day's exact name, and the form refuses every other entry that it can't take.
   - Seen: the form closes as if all were saved, and there's no rule. Kitchen can then be dragged
     before Harbor. It's the same by touch, and after Tab, which leaves the name in the field. Enter
     does make the link.

2. **One click of a mouse that doesn't move can paint two cells, and both are saved.**
   - Input: in the example at 1,366 × 900, set the currency to CAD and Walt Brennan's day rate to
     650.50. Click his cell for Tue Mar 23 within 3 pixels of its right edge, and hold the button
     for about a tenth of a second.
   - Right: he's added to Bus stop alone, for CA$70,578.50. README.md has a stroke alter just its
     rectangle, and only one cell was clicked.
   - Seen: in 4 of 6 clicks, he's added to Low tide too, for CA$71,229. The columns slide sideways
     while the button is down. It happens in CHF at 1,920 pixels as well, and didn't in USD.
   - In a window 390 to 480 pixels wide, it happens in USD with whole rates. Take a film of 10 days
     with Ann, Bo, Cy and Di at 250, rest after nights on, and only Bo on Set 1. Click the upper
     third of Bo's cell for Set 4. The chart drops by 19 pixels, and Ann is put on Set 4 too.

3. **On a phone, "Paid to wait" runs off the screen.**
   - Input: the example at 390 pixels with touch on, in CHF, with Idris Kane's day rate at 800.25.
   - Right: CHF 38,377.25 can be read, and only the chart scrolls sideways.
   - Seen: it reads "CHF 38,37", the bar under it leaves its panel, and the page is 432 pixels wide.
     In CAD the page is 408. This is apart from the 393 pixels of the first review's bug 5.

### For the owner to decide

- **A refused Save puts "Lose this date" where Save was.** Give Inquest the date Mar 15 and press
  Save. The refusal makes the form taller, and a second press on the same spot loses Mon Mar 22, for
  $3,125 more. A quick double click is ignored, but a tap 0.45 seconds later or a click 0.7 seconds
  later isn't. The notice shows, and there's Undo.
- **When no room can be made, all that was typed in the day's form is lost.** Rename Ferry, close it
  from Mar 8 to Mar 10, and save. The page says "Unpin it, and try again", but its only button is
  "Cancel my change", and the form is gone. A refused date or slip keeps the form as it was typed.
- **Another tab's change drops an offer of room without a word,** along with the edit that was
  waiting. Rename Inquest, close it on Mar 22 and save, then paint a cell in a second tab. The offer
  goes, and neither the name nor the closed date is saved. A revised order that isn't kept goes
  silently too, as it does on Ctrl+Z, and Redo doesn't bring it back.
- **The pay sheet hides its totals on a tablet that's held sideways.** At 1,180 pixels, the example's
  Total column is off to the right, and so is the chart's Cost. That's what the ticket complains of
  on a phone. The sheet scrolls sideways from 1,051 to about 1,300 pixels.
- **"There may be one" is said of an order that plainly can't exist.** In a film of 20 days, have
  the fourth be shot after the last, which is pinned. After two seconds, the page says that there are
  too many orders to try, and doesn't name the pin.

## What's been fixed since

Bugs 1 and 2 of the first review and of the second, and the notice that outlasted Undo. The rest
stand.
