# Watching Watercolor Dry

This is a sheet of watercolor paper in the browser, on which a beginner can practice timing without using up good paper. Water runs with the board's tilt, soaks in and dries from the edges, and it carries six pigments into blooms, grainy washes and dark rims. A map shows exactly where the sheet is still damp, and a ledger counts where all the pigment is.

## Running it
Run `stet run`, and open http://127.0.0.1:8080 in a browser that has WebGPU. It has only been run on a software GPU, so its frame rate on a real one hasn't been measured.

A teacher paints four short lessons in turn, until you touch the sheet. Then you can paint, mix colors, spatter, blot, mask, tilt the board and use a hair dryer. Without a pointer, tab to the sheet, move with the arrow keys and hold Space to paint.

## A first exercise: one drop, at two times
1. Run `stet run`, and open http://127.0.0.1:8080/?paper=scrap&lesson=none for a bare scrap of paper.
2. Choose Mop and Phthalo blue. Lay a wash in the middle of the sheet, in five quick strokes that overlap. The map shows it in blue.
3. Choose Round, press W for clean water, and press K to keep this moment. A clock starts, beside "Try 1".
4. Click the middle of the wash straight away, and wait five seconds. The drop melts in, and leaves hardly a trace.
5. Press G to go back. The wash is as you kept it, and Try 2 begins.
6. Point at the middle, and wait until the map is amber there and says "Under the brush: damp paper". That takes some 15 or 20 seconds. Click, and wait five seconds again.
7. Press C to compare. Try 1 was touched "on wet paper", and is an even wash. Try 2 was touched "on damp paper", and has a pale bloom with a dark, ragged rim.

## What is proved, and what is only tested
The proofs cover how water and pigment are moved and counted, the record of your tries, and asking before your work is replaced. Each rule that's proved is marked below. The rest are only tested, or for a few figures just measured.

- The proofs about water and pigment hold whatever the physics asks for, and would also hold of a sheet on which nothing moved. So it's only tested that the paint behaves like watercolor.
- The proofs about your sheet and your tries stop short of the controls and the board. It's only tested that each button, switch and answer does what it says, to the try that it names. So is copying the sheet and paint box into a moment or a try, and putting them back. Nothing proves that the painting is then left alone.
- No proof says what's drawn or written. It's only tested that the picture, the map, the ledger and the controls show what's happening, counts read back from the GPU included, and that the controls and the comparison fit a laptop and a phone.
- All the proofs trust the generated shaders, the browser and the GPU.

These commands run the checks.

    stet prove
    stet test --scripts    # takes about twenty-five minutes, on a software GPU
    slow/lessons.sh        # takes four or five minutes on four cores. Run it after changing a lesson or the physics
    slow/tilts.sh          # takes about a minute. Run it after changing the physics

## The rules
A step is a sixtieth of a second, and a cell is one small square of the sheet. Every sheet is 600 by 400 points.

### Paper and water
- **Proved:** Running and drying make no water, and the sheet loses no more than the physics asked to evaporate.
- **Proved:** Color never crosses masked paper, or paper that's still dry. An area that such paper fences in neither gains nor loses pigment in a step.
- But a drip or a heaped puddle can wet dry paper, as real ones do, and its color then follows, even into another wash. Masks and tape always stop it. On a level board, one dry cell keeps two dripping washes apart.
- A wash dries from its edge, which darkens, and heavy pigments gather in the hollows. That takes about 50 seconds on the full sheet and 35 on the scrap, much less than a real one does.
- The postcard and the scrap, under New sheet, show the grain from closer up and suit a slow GPU. The address can choose one, as in `/?paper=postcard&lesson=none`. All three papers take paint right up to their tape.

On the full sheet, three bands of the mop run downhill like this. Only slow/tilts.sh checks these figures, and the other tests tilt the scrap, which holds longer.

| Water | Tilt | The wash's own edge | The thinnest dry line |
|-|-|-|-|
| The default | 10 degrees | holds for at least 20 seconds | |
| The default | 20 degrees | holds for 10 seconds | is crossed within 10 seconds |
| The default | 30 degrees | holds for 2 seconds | is crossed within 3 seconds |
| Dripping | 10 degrees | is passed within 7 seconds | is crossed within 3 seconds |

### Pigment and the ledger
- **Proved:** Every unit of each pigment that has left a pan is on the brush, the sheet or the tissue. That stays true as a new sheet dries and as you paint, blot, dip, mask and peel. The ledger counts each unit on the sheet once, and calls any shortfall lost.
- **Proved:** A stain never lifts. Once a staining pigment has settled, no water, brush or tissue takes any of it away. Until then it can run or be blotted, and all of it has settled by the time a step leaves the paper dry.
- Rose and phthalo blue are the pigments that stain. Rewetting lifts the other four, and a dry brush or tissue doesn't.
- **Proved:** The ledger's three figures add up to its total whenever nothing is lost, and a loss of 0.001 mg or more would leave them short. Each of the four is less than 0.001 mg from the true amount, and is zero only when there's none.
- The ledger shows thousandths of a milligram, and names a loss of any size. Its total is rounded down, and the three figures are rounded up or down to match. Less than a thousandth reads "<0.001 mg", and counts as nothing. If two such traces are too much for the other figure to make up, the larger reads "0.001 mg".

### The map
- **Proved:** Paper is called dry only when it has no water at all, and damp or nearly dry just when all of its water is in the fibers.
- The map shows a speck of water even where it has fewer pixels than the sheet has cells. Neither it nor "Show it on the sheet" shows masking fluid.
- In a fresh wash, a drop makes a ragged bloom for as long as the map says Damp. But the map can't tell whether color is still loose, so paint that has dried and been rewetted may hardly bloom, or not at all if it stains. Nearly dry paper may still bloom, above all straight after the hair dryer.

### The tools
- **Proved:** The brush holds a limited load. Its room for water and for each pigment is set when it's dipped, and goes by its size and not by the paint. It can't give more than it has, or take more than it has room for, and the sheet gains just the water that the brush loses.
- **Proved:** A dip leaves just the load that was asked for, or less of a pigment whose pan has run out, and puts none back in a pan.
- The brush is dipped for each stroke, in the chosen paint and to suit its size, unless you switch that off. There's no rinsing jar, so when you change color, what's left is wiped on the tissue.
- The brush gives to drier paper, takes from wetter, and skips as it runs dry. It can pick up each pigment to twice the strength of the strongest paint.
- **Proved:** The brush and the tissue change only the cells that they're aimed at, and never masked ones.
- **Proved:** Spatter never lays color without water, however little is left on the brush.
- A brush spatters while it has water to give. With none it flicks nothing, and keeps whatever pigment it still has.
- **Proved:** Masking and peeling move no water or pigment. The fluid takes on just the bare, dry cells that it's aimed at, stays on until it's peeled, and lets no water under it. Peeling takes it all off, and leaves the tape.
- The rigger's thinnest line of masking fluid has no gaps, and the picture shows no color beyond it. The picture does blend each cell with its neighbors, so a wash's edge can tint the line itself.

### Strokes and taps
- A tool is aimed where the pointer or the keys put it. The first pointer down has it until it lifts, even if that's a resting hand, and a pen or finger that comes later is ignored.
- A tap, however brief, leaves just what a press of a tenth of a second does, with any tool, by mouse, finger or Space. A longer press isn't drawn out, and nor is one that strays 4 points, which is a stroke.
- A press that comes before a tap has finished waits for it. So does a change of tool or paint, unless it comes before the tap has even landed.
- Keeping a moment, going back, pausing, comparing or a question ends your stroke, and a tool that's still held makes no mark until it's put down again. Each of those cuts a tap short. So does a touch that the browser cancels, or the sheet's losing the focus while Space is down.

### Lessons
- The paper is at the stage that a caption names, and each painting ends as it should. A wash loses its shine sooner on the smaller papers, so the teacher waits less there. test/lessons.sh checks this on the CPU for the scrap, and only slow/lessons.sh does for the larger papers.
- A lesson drops your tilt and hair dryer, so touching it gives you your own brush, on a level board with the dryer off. Ending it by a choice in the paint box, or by keeping a moment, leaves you the teacher's other choices, tilt and hair dryer included. Either way, the brush then holds what the paint box shows.

### Your sheet
- A painting isn't stored. A sheet becomes yours when you put any tool down on it, or close enough to reach it from the board. No control makes it yours but "Keep this moment".
- **Proved:** New sheet and Lessons replace your own sheet only if you answer yes. Knowing that a sheet is yours, and that nothing else wipes it but a lost GPU, are only tested.
- The answers are "Replace it" and "Keep painting", which changes nothing. The browser asks too, before you reload or leave. A sheet that isn't yours is replaced unasked.
- A new sheet or a lesson comes with a clean brush, tissue and ledger, and gets no strokes from the last. A new sheet with no lesson keeps your tilt and dryer.
- If a lost GPU takes your sheet, the caption says so until your next stroke, moment, new sheet or lesson. A stroke that's made while there's no GPU lands nowhere, and doesn't count.

### Pausing
- Pause (P) stops the sheet, the clock and the teacher, without ending the teacher's stroke. The controls still work.
- Only Pause itself, a new sheet, a lesson or a tool that's close enough to make a sheet yours resumes.

### The moment and its tries
- A moment keeps the sheet with its moving water and masks, the brush, tissue and ledger, and all that the paint box shows, down to the Mix switch. There's one at a time, and keeping it begins Try 1.
- Going back sets the present try aside, restores the moment and begins the next try. It turns time back, so later stains go, and pigment that was taken since is in its pan again. A try that's set aside doesn't dry, and carrying on with one sets the present try aside in its place.
- **Proved:** The moment and each try come back exactly as they were put aside, apart from a brush that you keep. Going back or carrying on changes neither the moment nor another try, and loses none. A discard removes just the try that it names, and a try's number isn't used again until there's a new moment.
- The same handling gives the same painting in each try, with or without a pause, and on a sheet where no moment was kept. Tests compare cells on the CPU, and on the page the gauges and some pixels.
- Four tries can be set aside. Go back then asks before it discards the lowest-numbered. A new moment asks before it discards any, and with none set aside it replaces the last unasked. The moment is kept, or the try set aside, when you answer.
- **Proved:** Go back and "Keep this moment" discard a try that's set aside only if you answer yes. Knowing that a try is set aside is only tested.
- A try's Discard button doesn't ask. A new sheet, a lesson or a lost GPU takes the moment and all its tries, and the question or message says so. There's no other way to lose one while the page is open.
- The clock, the map, the gauges and the ledger describe the present try, and the clock rounds down. The tool's place is no part of a try, so Space makes the next drop on the same spot. Nor is "Show it on the sheet", which doesn't tint the comparison.
- The comparison has each try's picture, and says when and on what it was first touched. A tool touches it just when it's close enough to make a sheet yours. The label says "on masking fluid" or "off the paper" if that's where the tool's middle was.
- The moment and each try are whole copies of the world. On the full sheet that's 47 MB of the GPU's memory each, so the page grows from about 100 MB to 340 MB with four set aside.

### Keeping your brush
- With "Keep my brush" on, going back leaves you the tool, size, recipe, Water, Color, Mix and "Dip for each stroke", and the brush with what's left on it. The sheet, clock, tilt and hair dryer still go back. The try that's set aside has its own brush and paint box, and "Carry on" ignores the switch.
- **Proved:** With the switch on or off, going back gives every cell of the sheet that was kept, and makes or loses no pigment. With it off, you get the whole moment. With it on, the brush has just the water, pigment and room that it had, unless that would take more than is left in a pan, which begins with 17 kg.
- A kept brush paints and dips just as it would have. It's counted as if the moment's brush had been dipped to match: pigment that yours has more of comes from the pans, and any that it has less of is wiped on the moment's tissue. So the ledger's tissue and total may be higher than the moment's, and rounding to fit them can move the brush's or the sheet's figure by 0.001 mg.
- The switch is off when the page opens, is no part of a moment or a try, and changes only when you set it. Setting it needs no moment, and doesn't end a lesson.

### Questions, the comparison and menus
- While a question or the comparison is open, no stroke or shortcut reaches the sheet. The sheet goes on drying behind a question, but time stands still while you compare. A lost GPU withdraws a question.
- Opening either lets go of the tilt's bead, or of a slider, until you press it again.
- Once a click or tap has closed either, or a menu, a press within half a second and 30 pixels of it is ignored, whatever it lands on. A key or a press elsewhere ends that sooner. So a double click there does what a single one does, but a slower one does reach the sheet, and a stroke that you begin that quickly on the same spot is lost.

## The code
It's in site/src. The physics proposes, in floats, and the rules decide, in whole numbers. The rules about the sheet are claimed of each method of Studio, so a new method needs its own claims.

| Where | What |
|-|-|
| rules/ | The sheet, brush and tissue, and all that may change them. Start with studio.stet |
| physics/ | The paper, air, currents and tools. Start with painting.stet |
| world.stet, follower.stet | How a hand paints, and how it follows the pointer |
| lessons/ | The teacher, who uses the same tools that you do. A caption that names a stage needs a line in slow/rehearse.stet, at the project's top |
| survey.stet, figures.stet | What the gauges count, and how the ledger rounds it |
| tries.stet, snapshot.stet | The record of a moment and its tries |
| picture/ | The shaders |
| state/ | The page's shared vars. Start with frames.stet and easel.stet |
| app.stet, views/ | The page and its controls |

The page uses Stet's look, icons, dialog, menus, tooltips and shortcuts. It leaves out extra/zoomable, because that pans on a drag, and here a drag paints. It leaves out extra/undo, because that has one line of steps and forgets the oldest unasked, and tries branch from one moment.
