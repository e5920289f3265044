# Watching Watercolor Dry

A sheet of watercolor paper in the browser, for practicing your timing. Water runs with the board's tilt, soaks in and dries from the edges, and it carries six pigments into blooms, grainy washes and dark rims. A map shows exactly where the sheet is still damp, and a ledger counts where all the pigment is.

A teacher paints four short lessons in turn, until you touch the sheet. Then you can paint, mix colors, spatter, blot, mask, tilt the board and use a hair dryer. To make a bloom, lay a wash, wait for the map to turn amber, press W for clean water, and touch the wash. Without a pointer, tab to the sheet, move with the arrow keys and hold Space to paint.

To learn the timing, lay a wash and keep the moment (K). Make your drop, go back (G), make it again at another time on the clock, and compare the tries (C). P pauses. Switch on "Keep my brush" to take your brush back with you.

    stet run               # serves it at http://127.0.0.1:8080, for a browser that has WebGPU
    stet prove
    stet test --scripts    # takes about twenty-five minutes, since its GPU is drawn in software
    slow/lessons.sh        # takes about ten minutes. Run it after changing a lesson or the physics
    slow/tilts.sh          # takes about a minute. Run it after changing the physics

## Its rules
These are proved of the code that moves and counts water and pigment, whatever the physics asks of it. A step is a sixtieth of a second, and a cell is one small square of the sheet.
- **Every unit of pigment that has left a pan is on the brush, the sheet or the tissue.** That's true of each pigment on a new sheet, and stays true as the sheet dries and as you paint, blot, dip, mask and peel. A dip puts none back in a pan. The ledger counts each unit on the sheet once, and calls any shortfall lost.
- **The ledger's three figures add up to its total,** whenever nothing is lost. Each of the four is less than 0.001 mg from the true amount, and is zero only when there's none. A loss of 0.001 mg or more would leave the three short of the total.
- **Color never crosses masked paper, or paper that's still dry.** An area that such paper fences in neither gains nor loses pigment in a step. But a drip or a heaped puddle can wet dry paper, and its color then follows. A mask stays on until it's peeled, and lets no water under it. The brush and the tissue change only the cells that they're aimed at, and never masked ones.
- **Spatter never lays color without water,** however little is left on the brush.
- **A stain never lifts.** Once a staining pigment has settled, no water, brush or tissue takes any of it away. Until then it can run or be blotted, and all of it has settled by the time a step leaves the paper dry.
- **Running and drying make no water,** and the sheet loses no more than the physics asked to evaporate.
- **Masking and peeling move no water or pigment.** The fluid takes on just the bare, dry cells that it's aimed at. Peeling takes it all off, and leaves the tape.
- **The brush holds a limited load.** Its room for water and for each pigment is set when it's dipped, and goes by its size and not by the paint. A dip leaves just the load that was asked for, or less of a pigment whose pan has run out. The brush can't give more than it has, or take more than it has room for, and the sheet gains just the water that the brush loses.
- **Paper is called dry only when it has no water at all,** and damp or nearly dry just when all of its water is in the fibers.

These are proved of the code behind the page's buttons:
- **New sheet and Lessons replace your own sheet only if you answer yes.** Knowing that a sheet is yours, and that nothing else wipes it but a lost GPU, are only tested.
- **The moment and each try come back exactly as they were put aside,** apart from a brush that you keep. Going back or carrying on changes neither the moment nor another try, and loses none. A discard removes just the try that it names, and a try's number isn't used again until there's a new moment.
- **With "Keep my brush" on or off, going back gives every cell of the sheet that was kept,** and makes or loses no pigment. With it off, you get the whole moment. With it on, the brush has just the water, pigment and room that it had, unless that would take more than is left in a pan, which begins with 17 kg.
- **Go back and "Keep this moment" discard a try that's set aside only if you answer yes.** With none set aside, a new moment replaces the last unasked. A try's Discard button doesn't ask either, and a new sheet, a lesson or a lost GPU takes the moment and all its tries. Knowing that a try is set aside, and that there's no other way to lose one while the page is open, are only tested.

Those four proofs stop short of the controls and the board. It's only tested that each button, switch and answer does what it says, to the try that it names. So is copying the sheet and paint box into a moment or a try, and putting them back on the board. Nothing proves that the painting is then left alone.

All the proofs trust the generated shaders, the browser and the GPU. They would also hold of a sheet on which nothing moved, and they say nothing of what's drawn or written on the screen. So these are only tested:
- Water runs downhill and drips, soaks in, and dries from the edge at about the right speed. A wash gets a dark edge, heavy pigments gather in the hollows, and a late drop makes a ragged bloom.
- An ordinary wash stays inside its edge at a gentle tilt. On the full sheet, three bands of the mop with the default water hold for at least 20 seconds at 10 degrees, for ten at 20 degrees, and for two at 30. Only slow/tilts.sh checks the full sheet's figures, and the other tests tilt the scrap, which holds longer.
- On a level board, one dry cell keeps two dripping washes apart.
- In a fresh wash, a drop blooms for as long as the map says Damp.
- A tap leaves just what a press of a tenth of a second does, by mouse, finger or Space, and longer presses and strokes aren't drawn out.
- The brush gives to drier paper and takes from wetter, and it skips as it runs dry. With water to give it spatters, and with none it keeps its pigment.
- A tool is aimed where the pointer or the keys put it, and a dip asks for the chosen paint and the right size of load. After a lesson the brush holds what the paint box shows, and no earlier tilt or hair dryer comes back. A new sheet gets no strokes from the last. Each of the three papers takes paint right up to its tape.
- Any tool makes a sheet yours, and no control does but "Keep this moment". "Keep painting" changes nothing, nothing is painted while the page asks, the browser asks before a reload, and a lost painting is reported.
- A double click or tap that closes a question, a menu or the comparison does just what a single one does, by the rule that's given below. Nothing that was being dragged moves behind a question or the comparison.
- With "Keep my brush" off, going back restores every cell, the ledger and the paint box, and no pigment is missing in any try. The same handling then gives the same painting, with or without a pause, and so does a sheet on which no moment was kept. Cells are compared on the CPU, and on the page it's the gauges and some pixels.
- A brush that's kept paints just as it would have, and the switch changes only when you set it.
- The clock, the pause, the ending of a stroke, and each try's label and picture are as described below, and the controls and the comparison fit a laptop and a phone.
- The rigger's thinnest line of masking fluid has no gaps, and the picture shows no color beyond it. The picture does blend each cell with its neighbors, so a wash's edge can tint the line itself.
- Rose and phthalo blue are the pigments that stain. Rewetting does lift the other four, and a dry brush or tissue doesn't.
- The picture, the map, the ledger and the controls show what's happening. That includes reading the counts back from the GPU, writing out the ledger's figures, naming a loss of any size, and showing a speck of water where the map has fewer pixels than the sheet has cells.
- The paper is at the stage that a lesson's caption names, and each painting ends as it should. The lessons are played on the CPU for this: on the scrap by test/lessons.sh, and on the larger papers only by slow/lessons.sh.

The page has only been run on a software GPU, so its frame rate on a real one hasn't been measured.

## The moment and its tries
- A moment keeps the sheet with its moving water and masks, the brush, tissue and ledger, and all that the paint box shows, down to the Mix switch. There's one at a time, and with no try set aside, a new one replaces the last unasked. Keeping it ends a lesson, makes the sheet yours and begins Try 1.
- Going back sets the present try aside, restores the moment and begins the next try. It turns time back, so later stains go, and pigment that was taken since is in its pan again, unless it's on a brush that you keep. A try that's set aside doesn't dry, and carrying on with one sets the present try aside in its place.
- With "Keep my brush" on, going back leaves you the tool, size, recipe, Water, Color, Mix and "Dip for each stroke", and the brush with just the water and color that are left on it. The sheet, clock, tilt and hair dryer still go back. The moment doesn't change, the try that's set aside has its own brush and paint box, and "Carry on" ignores the switch.
- That switch is off when the page opens, and is no part of a moment or a try. It stays as you set it through a new sheet, a lesson or a lost GPU. Setting it needs no moment, and doesn't end a lesson, resume from a pause or make the sheet yours.
- Four tries can be set aside. Go back then asks before it discards the lowest-numbered, and a new moment asks before it discards any. Both questions behave as New sheet's does.
- Pause stops the sheet, the clock and the teacher, and the controls still work. Only Pause itself, a tool put down on the sheet, a new sheet or a lesson resumes. Time also stands still while you compare, and then no stroke or shortcut reaches the sheet.
- Keeping, going back, pausing or comparing ends your stroke, and a tool that's still held makes no mark until it's put down again.
- The map, gauges and ledger describe the present try. "Show it on the sheet" is no part of a try, and doesn't tint the comparison.
- A new sheet, a lesson or a lost GPU takes the moment and tries too, and the question or message says so.

Some finer points:
- A moment that's kept in a lesson has the teacher's choices, tilt and hair dryer, and the brush is dipped to match. Pausing doesn't end the teacher's stroke.
- If a question comes first, the moment is kept, or the try set aside, when you answer it.
- A brush that you keep is counted as if the moment's brush had been dipped to match it. Pigment that yours has more of comes from the pans, and any that it has less of is wiped on the moment's tissue. So the ledger still adds up, but its tissue and total may be higher than the moment's, and rounding to fit them can move the brush's or the sheet's figure by 0.001 mg.
- If you keep "Dip for each stroke" on, the next stroke dips a kept brush as it would any other.
- The tool's place is no part of a try. It stays where you're holding it, so Space makes the next drop on the same spot.
- A tool touches a try, and resumes from a pause, just when it's close enough to make a sheet yours. The label says "on masking fluid" or "off the paper" if that's where its middle was.
- The clock rounds down. Keeping, going back, carrying on and losing the GPU all leave a pause as it is.
- The moment and each try are whole copies of the world. On the full sheet that's 47 MB of the GPU's memory each, so the page grows from about 100 MB to 340 MB with four set aside.

## What was decided
- A drip may run onto dry paper, as real ones do. Color may go wherever running water has first wetted the paper, even into another wash, and a heaped puddle may spread in the same way. Masks and tape always stop it. On the full sheet, a dripping wash leaves its edge within 7 seconds at 10 degrees, and crosses the thinnest dry line within 3. An ordinary wash crosses that line within 10 seconds at 20 degrees, and within 3 at 30.
- The pans are where pigment comes from, and there's no rinsing jar. When you change color, what's left on the brush is wiped on the tissue.
- The ledger shows thousandths of a milligram. Its total is rounded down, and the three figures are rounded up or down to match it. Less than a thousandth reads "<0.001 mg", and counts as nothing. If two such traces are too much for the other figure to make up, the larger reads "0.001 mg", so that the total stays true.
- The brush is dipped for each stroke, unless you switch that off. It can pick up each pigment to twice the strength of the strongest paint.
- The first pointer down has the brush until it lifts, even if it's a resting hand, and a pen or finger that comes later is ignored.
- A tap, however brief, is held on the paper for a tenth of a second, with any tool. A press that strays 4 points is a stroke, and isn't drawn out. A press that comes before a tap has finished waits for it. So does a change of tool or paint, unless it comes before the tap has even landed. Whatever ends a stroke cuts a tap short, and so does a touch that the browser cancels, or the sheet's losing the focus while Space is down.
- A brush with no water flicks nothing. One that runs out while it spatters keeps whatever pigment it still has.
- The map shows water alone, and can't tell whether the color is still loose. So Damp promises a bloom only in a fresh wash, and paint that has dried and been rewetted may hardly bloom, or not at all if it stains. And Nearly dry paper may still bloom, above all straight after the hair dryer.
- Neither the map nor "Show it on the sheet" shows masking fluid.
- A wash dries in about 50 seconds on the full sheet and 35 on the scrap, which is much quicker than a real one. It loses its shine sooner on the smaller papers, so the teacher waits less there.
- A painting isn't stored, so the page asks before it's wiped. A sheet becomes yours when you keep a moment, or put any tool down on it or close enough to reach it from the board. New sheet and Lessons then offer "Keep painting" and "Replace it", and the browser asks before you reload or leave. Any other sheet is replaced unasked.
- While that question is open the sheet goes on drying, and takes no stroke or shortcut. A stroke that was under way ends.
- Opening the comparison or any question lets go of the tilt's bead, or of a slider, until you press it again.
- Once a click or tap has closed a question, a menu or the comparison, a press within half a second and 30 pixels of it is ignored, whatever it lands on. A key or a press elsewhere ends that sooner. So a double click that's slower than that does reach the sheet, and a stroke that you begin that quickly on the same spot is lost.
- If a lost GPU takes your sheet, the caption says so until your next stroke, moment, new sheet or lesson, and an open question is withdrawn. A stroke that's made while there's no GPU lands nowhere, and doesn't count.
- A new sheet or a lesson comes with a clean brush, tissue and ledger. A lesson also drops your tilt and hair dryer, so touching it gives you your own brush, on a level board with the dryer off. Ending it by a choice in the paint box, or by keeping a moment, leaves you the teacher's other choices. A new sheet with no lesson keeps your tilt and dryer.
- The smaller papers under New sheet show the grain from closer up, and suit a slow GPU. The address can choose one, as in `/?paper=postcard&lesson=none`.

## The code
It's in site/src. The physics proposes, in floats, and the rules decide, in whole numbers. The rules about the sheet are claimed of each method of Studio, so a new method needs its own claims.

| | |
|-|-|
| rules/ | The state, and all that may change it. Start with studio.stet |
| physics/ | The paper, air, currents and tools. Start with painting.stet |
| picture/ | The shaders |
| lessons/ | The teacher, who uses the same tools that you do. A caption that names a stage needs a line in slow/rehearse.stet, at the project's top |
| survey.stet, figures.stet | What the gauges count, and how the ledger rounds it |
| tries.stet | The record of a moment and its tries |
| hand.stet | How the pointer's events become the tool's poses, taps included |
| easel.stet, moment.stet, views/ | The page's state and its controls |

The page uses Stet's look, icons, dialog, menus, tooltips and shortcuts. It leaves out extra/zoomable, because that pans on a drag, and here a drag paints. It leaves out extra/undo, because that has one line of steps and forgets the oldest unasked, and tries branch from one moment.
