@import "stet/look";

@palette { color: #2f5fa8; gray: warm }

:root { --font-size: 14px; --font-heading: Georgia, "Times New Roman", serif; }

main {
  display: grid;
  grid-template: "desk masthead" auto "desk gauges" minmax(0, 1fr) "timing gauges" auto "box gauges" auto / minmax(0, 1fr) 272px;
  height: 100dvh;
  background: #f4efe4;
}

main > header { grid-area: masthead; padding: 16px 16px 0; }
h1 { margin: 0 0 12px; font: italic 19px/1.2 var(--font-heading); }

/* The sheet */

.desk { grid-area: desk; position: relative; display: flex; flex-direction: column; background: #283335; }
#sheet { flex: 1; width: 100%; height: 0; touch-action: none; cursor: crosshair; }
#sheet:focus-visible { outline: 2px solid #b4c2c2; outline-offset: -2px; }
.desk .alert { position: absolute; inset: 16px 16px auto; }

.caption {
  display: grid;
  align-content: center;
  height: 54px;
  margin: 0;
  padding: 0 16px;
  font: italic 17px/1.25 var(--font-heading);
  text-align: center;
  color: #f4efe4;
}

.caption strong { color: #ffc46b; }
.caption small { font: 12px/1.6 var(--font-sans); color: #b4c2c2; }

/* The controls for timing */

.timing {
  grid-area: timing;
  display: flex;
  flex-wrap: wrap;
  gap: 6px 8px;
  align-items: center;
  justify-content: space-between;
  padding: 6px 12px;
  border-bottom: 1px solid #d9d1bf;
}

.timing .buttons { display: flex; flex-wrap: wrap; gap: 6px; }
.timing .buttons button:last-of-type { margin-right: 6px; }
.timing .buttons label { min-height: 28px; }
.timing button[aria-pressed="true"] { color: white; background: #b4482a; }
.clock { display: flex; gap: 8px; align-items: baseline; min-width: 104px; min-height: 28px; margin: 0; white-space: nowrap; }
.clock b { margin-left: auto; font-size: 18px; font-variant-numeric: tabular-nums; }
.damp-switch, .timing label { display: flex; gap: 6px; align-items: center; font-size: 13px; font-weight: 400; }

/* The paint box */

.paint-box {
  grid-area: box;
  display: flex;
  flex-wrap: wrap;
  gap: 12px 16px;
  align-items: center;
  justify-content: space-evenly;
  padding: 10px 12px;
}

.group { display: grid; gap: 6px; }
.group .segmented { display: flex; width: auto; }
.group .segmented button { flex: 1; }
.tools button { flex-direction: column; gap: 1px; height: auto; padding: 3px 5px; font-size: 12px; line-height: 1.1; }
.paint-box label { display: flex; gap: 8px; align-items: center; font-size: 13px; font-weight: 400; }
.loading input[type="range"] { width: 120px; height: 22px; min-height: 0; margin-left: auto; }

.pans { display: flex; gap: 6px; padding: 7px; border-radius: 8px; background: white; box-shadow: 0 1px 3px #0004; }
.pan { display: grid; place-items: center; width: 30px; height: 40px; overflow: hidden; border-radius: 4px; }
.pan .swatch { width: 30px; height: 40px; }
.pan.water { color: #4a7f9c; background: #e3f0f6; }
.pan[aria-pressed="true"] { box-shadow: 0 0 0 2px white, 0 0 0 4px #283335; }
.under-pans { display: flex; gap: 6px; align-items: start; justify-content: space-between; }
#recipe { width: 190px; min-height: 26px; font-size: 12px; line-height: 13px; }
#recipe span { display: inline-block; }

.board { display: flex; gap: 16px; align-items: center; }
.board button[aria-pressed="true"] { color: white; background: #b4482a; }
.tilt { display: grid; font-size: 12px; text-align: center; }
.tilt svg { width: 68px; border-radius: 50%; touch-action: none; cursor: grab; }
.dish { fill: white; stroke: #b9b09c; stroke-width: 1.5; }
.bead { fill: var(--primary); }

/* The gauges */

aside { grid-area: gauges; display: grid; gap: 20px; align-content: start; padding: 16px; overflow-y: auto; }
aside section { display: grid; gap: 8px; font-size: 13px; }
aside h2 { margin: 0; font: italic 16px/1.2 var(--font-heading); }
aside p { margin: 0; }
aside b { font-weight: 600; }
#damp-map { justify-self: center; width: 240px; height: 160px; background: white; box-shadow: 0 1px 3px #0004; }

.key { display: grid; gap: 3px; margin: 0; padding: 0; font-size: 12px; list-style: none; }
.key li { display: flex; gap: 6px; align-items: center; margin: 0; white-space: nowrap; }
.key .swatch { flex: none; width: 12px; height: 12px; border-radius: 3px; box-shadow: 0 0 0 1px #0002; }
.key .number { margin-left: auto; }

aside dl { display: grid; gap: 3px; margin: 0; font-size: 12px; }
#ledger div, #brush-water div { display: grid; grid-template-columns: 78px minmax(0, 1fr) 76px; gap: 6px; align-items: center; }
aside dt, aside dd { margin: 0; font-size: inherit; color: inherit; white-space: nowrap; }
aside progress { display: block; width: 100%; }
aside .number { text-align: right; }
aside .shortcuts div { padding: 0; border: 0; }
#balance { font-size: 12px; }

/* The comparison, whose pictures are as large as will fit two rows in the window */

dialog.comparison {
  --picture: max(300px, min(400px, 100vw - 56px, (100dvh - 290px) * 0.75));
  width: fit-content;
  max-width: 100vw;
  max-height: calc(100dvh - 16px);
  padding: 12px min(16px, 2.5vw);
  background: #f4efe4;
}

.comparison ul {
  display: grid;
  grid-template-columns: repeat(auto-fit, var(--picture));
  gap: 12px 16px;
  max-width: max(300px, min(var(--picture) * 3 + 33px, 100vw - 56px));
  margin: 0;
  padding: 0;
  list-style: none;
  outline: none;
}

.comparison header { display: flex; gap: 16px; align-items: center; justify-content: space-between; margin: 0 0 10px; }
.comparison h2 { margin: 0; font: italic 19px/1.2 var(--font-heading); }
.comparison li { display: grid; gap: 4px; align-content: start; margin: 0; }
.comparison canvas { width: var(--picture); height: calc(var(--picture) * 2 / 3); box-shadow: 0 1px 3px #0004; }
.comparison p { margin: 0; font-size: 13px; }
.comparison .badge { color: #1d4f73; background: #d3e8f5; }
.comparison .row { min-height: 32px; }

@media (width <= 1220px) {
  .timing button { padding-inline: 9px; }
  .timing button svg { display: none; }
}

/* A laptop keeps the controls for timing to one row, since a second would shrink the sheet. */

@media (width >= 1020px) and (height > 500px) {
  .timing, .timing .buttons { flex-wrap: nowrap; }
  .timing button, .clock { flex: none; }
  .timing label { min-width: 90px; }
  .damp-switch, .timing label { line-height: 1.1; }
}

/* A small laptop has a tighter paint box. That fits one row at 1050 pixels, and takes two at 1024. */

@media (861px <= width <= 1220px) {
  .paint-box, .board { column-gap: 8px; }
  .pans { gap: 5px; }
  .pan, .pan .swatch { width: 24px; }
  #recipe { width: 135px; }
  .loading input[type="range"] { width: 100px; }
}

/* A narrow window has everything in one column, and scrolls. */

@media (max-width: 860px), (max-height: 500px) {
  main { grid-template: "masthead" "desk" "timing" "box" "gauges" 1fr / minmax(0, 1fr); height: auto; min-height: 100dvh; }
  main > header { padding-bottom: 12px; }
  #sheet { flex: none; height: min(70vw, 80dvh); }
  aside .keys { display: none; }
  .caption { height: 78px; font-size: 15px; }
}

/* A phone on its side has the controls for timing beside the sheet. */

@media (max-height: 500px) and (min-width: 560px) {
  main { grid-template: "desk masthead" auto "desk timing" 1fr "box box" "gauges gauges" / minmax(0, 1fr) 272px; }
  #sheet { height: calc(100dvh - 78px); }
  .timing { align-content: start; padding-inline: 16px; }
}
