# Watching Watercolor Dry

A sheet of watercolor paper in the browser, for practicing your timing. Water runs with the board's tilt, soaks in and dries from the edges, and it carries six pigments into blooms, grainy washes and dark rims. A map shows exactly where the sheet is still damp, and a ledger counts where all the pigment is.

A teacher paints four short lessons in turn, until you touch the sheet. Then you can paint, mix colors, spatter, blot, mask, tilt the board and use a hair dryer. To make a bloom, lay a wash, wait for the map to turn amber, press W for clean water, and touch the wash.

    stet run      # serves it at http://127.0.0.1:8080, for a browser that has WebGPU
    stet prove
    stet test     # takes a few minutes, since its GPU is drawn in software

## Its rules
These are proved of the whole-number code that the GPU runs, whatever the physics asks of it:
- **Every unit of pigment that has left a pan is on the brush, the sheet or the tissue.** That's true of a new sheet, and each step, touch, dip, mask and peel keeps it true, for each pigment.
- **Color never crosses dry or masked paper.** Any region that such paper fences in has just as much of each pigment after a step as before it. A heavy bead can still run onto dry paper, but the water gets there first, and the color follows once it's wet. Neither the brush nor the tissue changes masked paper.
- **A stain never lifts.** Once a staining pigment has settled, no water, brush or tissue takes any of it away. A step leaves nothing unsettled on dry paper.
- **The brush holds a limited load.** It can't give more water or pigment than it has, or drink more than it has room for, and the sheet gains just the water that the brush loses.

The proofs trust the generated shaders, the browser and the GPU. They would also hold of a sheet on which nothing moved, so these are only tested:
- Water runs downhill and drips, a wash dries with a dark edge, heavy pigments gather in the hollows, and a late drop blooms.
- The brush gives to drier paper and takes from wetter, and it skips as it runs dry.
- Rose and phthalo blue are the pigments that stain, and rewetting does lift the other four.
- The picture, the map, the ledger and the controls show what's happening.

The page has only been run on a software GPU, so its frame rate on a real one hasn't been measured.

## What was decided
- The pans are where pigment comes from, and there's no rinsing jar. When you change color, what's left on the brush is wiped on the tissue.
- The brush is dipped for each stroke, unless you switch that off.
- A wash dries in about 40 seconds, which is much quicker than a real one.
- A new sheet or a lesson comes with a clean brush, tissue and ledger. Nothing is saved, so a reload or a lost GPU starts a new sheet too.
- The smaller papers under New sheet show the grain from closer up, and suit a slow GPU. The address can choose one, as in `/?paper=postcard&lesson=none`.

## The code
It's in site/src. The physics proposes, in floats, and the rules decide, in whole numbers.

| | |
|-|-|
| rules/ | The state, and all that may change it. Start with studio.stet |
| physics/ | The paper, air, currents and tools. Start with painting.stet |
| picture/ | The shaders |
| lessons/ | The teacher, who uses the same tools that you do |
| easel.stet, views/ | The page's state and its controls |

The page uses Stet's look, icons, menus, tooltips and shortcuts. It leaves out extra/zoomable, because that pans on a drag, and here a drag paints.
