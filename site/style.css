@import "stet/look";
@palette { color: #ffbe3d; gray: cool }

:root {
  --font-heading: "Iowan Old Style", "Palatino Linotype", Palatino, Georgia, serif;
  --paper: #f1e7d0;
  --faded: #a9b8d0;
  --night: #0a1226;
  --gold: #ffc861;
  --glass: rgb(10 18 38 / 0.82);
  --edge: rgb(169 184 208 / 0.2);
  --halo: 0 0 3px var(--night), 0 1px 8px var(--night);
  --airmail:
    linear-gradient(#eadfc4, #dfd1b0) padding-box,
    repeating-linear-gradient(135deg, #b8443c 0 0.7em, #eadfc4 0 1.2em, #34558f 0 1.9em, #eadfc4 0 2.4em) border-box;
}

html, body { margin: 0; height: 100%; overflow: hidden; background: var(--night); }
main { --margin: 16px; position: fixed; inset: 0; color: var(--paper); user-select: none; }
canvas { position: absolute; inset: 0; width: 100%; height: 100%; touch-action: none; }
canvas.grabbable { cursor: grab; }
canvas.grabbable:active { cursor: grabbing; }

/* src/page/rooms.stet keeps room for the masthead and the toolbar, and sights.stet for the clubs' labels, by the sizes here. */
.masthead { position: absolute; top: 16px; left: 20px; width: 250px; pointer-events: none; text-shadow: var(--halo); }
.masthead h1 { margin: 0; font: italic 400 24.8px/1.15 var(--font-heading); color: var(--paper); white-space: nowrap; }
.masthead p { margin: 5.6px 0 0; max-width: 240px; font-size: 12.8px; line-height: 1.4; color: var(--faded); }

.no-gpu { position: absolute; inset: 45% 1rem auto; text-align: center; font-size: 1.2rem; }

/* Labels on the chart grow and shrink with it, within reason. */
.club { position: absolute; translate: -50% 0; display: grid; justify-items: center; line-height: 1.15; white-space: nowrap; pointer-events: none; text-shadow: var(--halo); }
.club b { font: italic 400 1.35em/1.1 var(--font-heading); }
.counts { font-variant-numeric: tabular-nums; font-weight: 600; font-size: 0.92em; word-spacing: 0.2em; }
.counts.long { font-size: calc(3.04em / var(--digits)); word-spacing: 0; }
.counts.wrapped { max-width: max(8.4em, var(--digits) * 2.1em); white-space: normal; text-align: center; text-wrap: balance; }
.delay { position: absolute; translate: -50% -50%; color: var(--faded); white-space: nowrap; pointer-events: none; text-shadow: var(--halo); }

.toolbar { position: absolute; top: 14.4px; right: var(--margin); display: flex; gap: 2px; padding: 3px; border-radius: 12px; background: var(--glass); border: 1px solid var(--edge); }
.toolbar button { color: var(--paper); }

.tally { position: absolute; translate: -50% -50%; font: italic 400 1em var(--font-heading); color: var(--gold); white-space: nowrap; pointer-events: none; text-shadow: var(--halo), 0 0 0.6em var(--night); }

p.message { border-radius: 0.3em; background: var(--gold); color: var(--night); text-shadow: none; }

dialog.help { width: min(38rem, 100vw - 2rem); max-width: none; font-size: 0.9rem; user-select: text; }
dialog.help h2 { outline: none; }
dialog.help p { color: inherit; }
dialog { background: #101a33; border-color: var(--edge); color: var(--paper); }
dialog h2, dialog h3 { font-family: var(--font-heading); font-style: italic; color: var(--gold); }

/* The chart stays in view behind the routes, so that a change can be watched. */
dialog.timetable { width: min(22rem, 100vw); font-size: 0.85rem; }
dialog.timetable::backdrop { background: none; backdrop-filter: none; }
.timetable ul { margin: 0; padding: 0; list-style: none; }
.timetable li { display: grid; grid-template-columns: 8.5rem minmax(0, 1fr) 2.2rem; gap: 0.5rem; align-items: center; min-height: 2.1rem; margin: 0; }
.timetable .message { position: sticky; bottom: 0; padding: 0.4em 0.6em; }

main.low { --margin: 8px; }
main.low .toolbar { top: 5px; }

/* The title takes two lines if it has to. */
main.slim { --button: min(8.75vw, 30.4px); }
main.slim .masthead { top: 5px; left: 13px; display: grid; align-content: center; width: calc(100% - 7 * var(--button) - 34.6px); height: 44px; }
main.slim .masthead h1 { font-size: min(4.6vw, 24.8px); white-space: normal; text-wrap: balance; }
main.slim .toolbar { top: 5px; right: 8px; gap: 0; }
main.slim .toolbar button { width: var(--button); min-width: 0; padding: 0; }
