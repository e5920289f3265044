# Reviews

## 2027-01-08, of f5a4bcf
One bug was found. The page ran in Chromium on a software GPU, and the longer physics runs were on the CPU. Places are in points on the sheet, which is 600 by 400.

### The bug: a double click on a dialog's button paints on the sheet behind it
Open `/?paper=scrap&lesson=none` in a window of 1360 by 800. Choose Mop and Permanent rose, draw from (100, 100) to (200, 100), and press P. The ledger has 0.133 mg on the sheet, and a total of 2.726 mg. Then do either of these:

- **Choose New sheet, then Full sheet, and double-click "Keep painting".** Nothing should change, as the README says, and with a single click nothing does. With 140 ms between the clicks and the second held for 70 ms, a rose blot some 45 points wide landed near (430, 310), where the button had been. The sheet then had 0.148 mg, the total was 2.859 mg, and the pause had ended. Rose stains and no moment was kept, so the painting that the person had just chosen to keep is marked for good.
- **Press K, then G four times, then C, and double-click "Carry on" under Try 2.** Try 2 should come back as it was put aside: paused at 0.0 s, and "not touched". It came back with a rose blot near (290, 280) and its clock running, and Compare said "touched at 0.0 s, on dry paper". There's no other copy of that try. This used `tab.double_click`, and it happens on the full sheet too, and with a double tap on Try 1's button in a window of 390 by 800.

Double-clicking "Cancel" or "Discard it" in Go back's question marks the try on the board in the same way. Double-clicking "Replace it" on the way to a lesson ends that lesson at once, and leaves a dab on its sheet. A double click on Discard in the comparison is handled properly.

### For the owner to decide
1. **The map promises a bloom on rewetted paint, where there may be none.** On the scrap, lay a rose wash with the mop, dry it with the hair dryer, and mop clean water over it. From 18 to 30 seconds later it's "Damp: a drop will bloom", but a drop moves none of its color. The same drop clears about 20% from rewetted ultramarine, and 50 to 60% from a fresh wash of it. The paint is right, but the README says that a drop blooms for as long as the map says so, and that's only tested on a fresh wash. Should the map's words change?
2. **With no try set aside, K replaces the moment unasked.** Lay a wash, press K, make a stroke, and press K in place of G. Going back now gives the sheet with the stroke, and the wash as it was kept has gone. The README allows this. Should it ask, once the try has been touched?
3. **Touching a lesson brings back an earlier tilt and hair dryer.** Tilt the board 40 degrees, start the dryer, and choose Poppies, which shows a level board and no dryer. Touch the sheet, and both come back on the teacher's wet paint. Should only the person's brush come back?
4. **An ordinary wash escapes sooner on the full sheet, which is the one that the page opens on.** The README's test, with three bands of the mop at 20 degrees, holds for its ten seconds, and color passes the edge in the eleventh. At 30 degrees it crossed a thin dry line into another wash within 6 seconds, where the README gives 40. The scrap held in both cases. Should the README's figures be the full sheet's?

### What else was tried, with no fault found
- "Keep my brush" with another size and paint, twice running, switched off again, and four times on the full sheet. The ledger always added up, and the brush's figure moved by 0.001 mg once, as the README warns.
- Losing the GPU four times, with tries set aside and with the comparison open. Holding Enter on Discard, and tapping it twice. Shortcuts while a switch or a slider has the focus. Eighty random steps.
- A scrap flooded three times with all six pigments at full strength, and tilted 40 degrees into a corner. It dried in 230 seconds, and no unit was missing.
- Blooms in fresh ultramarine at Water 10, 44 and 100, and in rose at 100. Spatter heaped beside a thin dry line on a level full sheet.
- Windows of 390 by 800 in dark mode, 844 by 390 and 900 by 520.

A real GPU and a pen weren't tried, and the lessons weren't played through.

## 2027-01-08, of bccb5c1
This looked where the review above didn't. It found no new kind of bug, but the one above is still there, and has a second way in. The page ran in Chromium on a software GPU, with an emulated pen and touch screen, and the blooms were measured on the CPU.

### The bug: a double click or tap on a menu's item paints on the sheet behind it
Open `/?paper=scrap&lesson=none` in a window of 390 by 800, where the menus open over the sheet. Choose Lessons, and double-click Jellyfish. The lesson should play, as it does after a single click. It ended at once, and left a blue dab on its sheet, which then counted as the person's own: choosing another lesson asked "Replace your painting?".

All four lessons did that with `tab.double_click`, and in eight of nine double taps with 140 ms between the touches. It happens in a window of 820 by 1100 too, but didn't in one of 1360 by 800. A double click on New sheet's "Scrap, under a lens" gives a new sheet with a dab on it. No dialog is involved, and no painting is lost.

### For the owner to decide
1. **A hand that rests on the sheet paints, and shuts out the pen.** On a touch screen, hold a finger at (500, 330), and draw with a pen from (100, 100) to (400, 100). There's a blot under the finger, and no line. Whichever lands first has the brush, and someone with a pen often rests their hand first. Should a pen come before a touch?
2. **The briefest click hardly blooms on the full sheet.** Lay three bands of the default paint with the mop, wait until the middle has been damp for four seconds, press W, and touch it with the round brush. A press of 100 ms clears 36% of the color from the nine points square under it. One that's over within a frame, as a trackpad's tap can be, clears 6%. So two tries can differ more by the length of the click than by its timing, and their labels don't show that. Should a tap always give a whole drop?
3. **"Too late to bloom" comes early, above all after the hair dryer.** Dry that wash with the dryer, and stop as its middle turns "Nearly dry". The 100 ms drop then clears 58%, and 34% two seconds later, which is as much as on "Damp" paper that dried by itself. With no dryer it's 28% and 20%. Only a wash's last seconds are tested. Should the map's words be softer?
4. **"Show it on the sheet" hides masking fluid.** Draw a line with Mask on bare paper, and press D. The line vanishes, from a view that's meant to be painted in, and the small map never shows it. Should both show it?

### What else was tried, with no fault found
- All four lessons on the page, two on the postcard and two on the scrap, with no pigment lost at any caption. slow/lessons.sh's rehearsals, on the postcard and the full sheet, found no fault either.
- A second click that lands in a dialog that the first has opened, in 24 sizes of window. At 1024 by 768, Try 1's Discard opens right under Compare, but a double click or tap there discards nothing. Two separate clicks do.
- Clicking or tapping the sheet to close a menu or the comparison, letting go outside the window, a right click in mid-stroke, and opening a dialog while the tilt's bead is held.
- A pen at light and full pressure, a pixel ratio of 2, Caps Lock, and the focus after a discard. With a touch screen's larger buttons, the sheet and the timing controls fit six windows from 360 by 640 to 1360 by 800.
- On each paper, all six pigments dried, partly masked, rewetted and blotted. Only the four that don't stain lifted, and nothing moved under the mask. Dripping washes on a level board colored no new cell in 20 seconds.

With scrollbars that take up room, the column of gauges scrolls sideways a little at 1100 by 620. A real GPU, pen and trackpad weren't tried.
