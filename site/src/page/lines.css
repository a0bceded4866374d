/* A column is wide enough for the longest number, so marks never touch. */
.lines {
  --mark: 2.05em;
  --mark-width: max(var(--mark), var(--digits) * 0.66em + 0.85em);
  --pitch: calc(var(--mark-width) + 0.6em);
  --scrollbar: 12px;
  --row: calc((100cqh - var(--scrollbar) - 3px) / 6);
  grid-area: lines;
  container-type: size;
  display: flex;
}

.names { flex: none; display: grid; grid-auto-rows: var(--row); padding: 0 0.6em 0 var(--side); }
.names > :global(span) { display: flex; align-items: center; gap: 0.5em; }
.name { font: italic 400 1.3em/1 var(--font-heading); }
.pillar { height: 2em; }
@container (width < 40em) { .pillar { display: none; } }

.scroller { flex: 1; min-width: 0; overflow: scroll hidden; overscroll-behavior: contain; border-left: 1px solid var(--edge); outline: none; }
.scroller::-webkit-scrollbar { height: var(--scrollbar); }
.scroller::-webkit-scrollbar-thumb { min-width: 3em; border: 2px solid transparent; border-radius: 6px; background: rgb(169 184 208 / 0.5) padding-box; }
.scroller:focus-visible::-webkit-scrollbar-thumb { background-color: var(--gold); }
@supports not selector(::-webkit-scrollbar) { .scroller { scrollbar-width: thin; } }

/* There's a spare column at the end, for the bars of cards that are still held. */
.sheet { position: relative; min-width: 100%; width: calc((var(--columns) + 1) * var(--pitch)); }
.line { position: relative; height: var(--row); background: linear-gradient(currentColor 0 0) center / 100% 1px no-repeat; }
.line:nth-child(odd) { background-color: rgb(255 255 255 / 0.025); }

.mark {
  all: unset;
  position: absolute;
  left: calc(var(--column) * var(--pitch));
  display: grid;
  place-items: center;
  width: var(--pitch);
  height: 100%;
  cursor: pointer;
}

/* A card that came before the chosen one lies on a tile that points back, and one that came after on
   a tile that points on. */
.mark::before { content: ""; position: absolute; inset: calc(50% - var(--mark) * 0.64) -0.13em; }
.before::before { background: #2f5c9c; clip-path: polygon(0.35em 0, 100% 0, calc(100% - 0.35em) 50%, 100% 100%, 0.35em 100%, 0 50%); }
.after::before { background: #a04a63; clip-path: polygon(0 0, calc(100% - 0.35em) 0, 100% 50%, calc(100% - 0.35em) 100%, 0 100%, 0.35em 50%); }
.chosen .face { z-index: 3; box-shadow: 0 0 0 0.1em var(--night), 0 0 0 0.24em white, 0 0 0.9em 0.35em currentColor; }
@media (hover: hover) { .mark:not(.chosen):hover .face { box-shadow: 0 0 0 0.1em var(--night), 0 0 0 0.18em var(--faded); } }

.arrow, .bar { position: absolute; z-index: 1; box-sizing: border-box; pointer-events: none; }
.bar {
  top: calc((var(--line) + 0.5) * var(--row));
  left: calc((var(--from) + 0.5) * var(--pitch));
  width: calc((var(--to) - var(--from)) * var(--pitch));
  height: 0.75em;
  translate: 0 -50%;
  background: currentColor;
  box-shadow: 0 0 0 0.1em var(--night), 0 0 0.8em currentColor;
}

.bar.endless { width: calc((var(--to) - var(--from) + 0.5) * var(--pitch)); box-shadow: none; mask: linear-gradient(to left, transparent, black 2em); }

/* An arrow keeps off the marks. It crosses the lines between two columns, runs along beside its
   club's line at the height of `--lane`, and turns in at the landing. */
.arrow {
  --stroke: 0.2em;
  --tip: calc(var(--mark) / 2 + 0.2em);
  --lane: calc(min(var(--row) / 2 + 0.1em, var(--tip) + 1.1em) + var(--raised, 0em) * var(--way, 1));
  --bend: 0.55em;
  top: calc((var(--line) + 0.5) * var(--row));
  left: calc((var(--from) + 1) * var(--pitch) - var(--stroke) / 2);
  width: calc((var(--to) - var(--from) - 0.5) * var(--pitch) + var(--stroke));
  height: calc(var(--lines) * var(--row));
}

.arrow.rising { --way: -1; scale: 1 -1; }
.arrow::before, .arrow::after { content: ""; position: absolute; box-sizing: border-box; border: 0 solid; }
.arrow::before { inset: 0 var(--bend) calc(var(--lane) - var(--stroke)) 0; border-width: 0 0 var(--stroke) var(--stroke); border-bottom-left-radius: 0.8em; }
.arrow::after { right: 0; bottom: calc(var(--tip) + 0.3em); width: var(--bend); height: calc(var(--lane) - var(--tip) - 0.3em); border-width: var(--stroke) var(--stroke) 0 0; border-top-right-radius: var(--bend); }
.head { position: absolute; right: calc(var(--stroke) / 2 - 0.45em); bottom: var(--tip); width: 0.9em; height: 0.6em; background: currentColor; clip-path: polygon(0 0, 100% 0, 50% 100%); }

/* With two cards, the second's arrows are dashed, and each card has a lane and a side of the line. */
.trips:has(+ .second) { --raised: 0.2em; }
.second { --raised: -0.2em; }
.second .arrow::before { border-style: dashed; }
.trips:has(+ .second) .bar { height: 0.5em; translate: 0 -120%; }
.second .bar { height: 0.5em; translate: 0 20%; }

.story { position: absolute; top: 0; left: calc(var(--column) * var(--pitch)); width: var(--pitch); height: 1px; scroll-margin-inline: var(--pitch); }

/* A face takes its card's color from the color of text. */
.face {
  position: relative;
  z-index: 2;
  box-sizing: border-box;
  display: grid;
  place-items: center;
  width: calc(var(--mark-width) / 1.1);
  height: calc(var(--mark) / 1.1);
  border-radius: 2em;
  box-shadow: 0 0 0 0.07em var(--night);
  font: 700 1.1em/1 var(--font-sans);
  font-variant-numeric: tabular-nums;
}

.stamp, .disc { background: currentColor; -webkit-text-fill-color: var(--night); }
.stamp { border: 0.14em dotted var(--night); border-radius: 0; background: linear-gradient(currentColor 0 0) center / calc(100% - 0.2em) calc(100% - 0.2em) no-repeat, var(--paper); }
.ring { border: 0.17em solid; background: var(--night); }
.cross { border: 0.09em dashed; border-radius: 0.25em; background: var(--night); }
.cross::after {
  --stroke: transparent 40%, #ff4538 0 60%, transparent 0;
  content: "";
  position: absolute;
  top: -0.45em;
  right: -0.3em;
  width: 0.8em;
  height: 0.8em;
  border-radius: 50%;
  background: linear-gradient(45deg, var(--stroke)), linear-gradient(-45deg, var(--stroke)), var(--night);
}

.shapes { --mark: 1.3em; --mark-width: 1.3em; display: flex; gap: 1.1em; margin: 0; padding: 0; list-style: none; }
.shapes li { display: flex; align-items: center; gap: 0.4em; margin: 0; white-space: nowrap; }

.key { margin: 0; color: inherit; white-space: nowrap; }
.key span::before { content: ""; display: inline-block; box-sizing: border-box; width: 1.3em; height: 1.2em; margin-right: 0.35em; vertical-align: -0.25em; }
.key span + span { margin-left: 0.4em; }
.key .neither::before { background: linear-gradient(var(--faded) 0 0) center / 100% 1px no-repeat; }
