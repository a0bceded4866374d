/* A column is wide enough for the longest number, so marks never touch. */
.lines {
  --mark: 2.05em;
  --mark-width: max(var(--mark), var(--digits) * 0.66em + 0.85em);
  --pitch: calc(var(--mark-width) + 0.6em);
  --scrollbar: 12px;
  --row: calc((100cqh - var(--scrollbar) - 3px) / 6);
  grid-area: lines;
  container-type: size;
  display: flex;
}

.names { flex: none; display: grid; grid-auto-rows: var(--row); padding: 0 0.6em 0 var(--side); }
.names > :global(span) { display: flex; align-items: center; gap: 0.5em; }
.name { font: italic 400 1.3em/1 var(--font-heading); }
.pillar { height: 2em; }
@container (width < 40em) { .pillar { display: none; } }

.scroller { flex: 1; min-width: 0; overflow: scroll hidden; overscroll-behavior: contain; border-left: 1px solid var(--edge); outline: none; }
.scroller::-webkit-scrollbar { height: var(--scrollbar); }
.scroller::-webkit-scrollbar-thumb { min-width: 3em; border: 2px solid transparent; border-radius: 6px; background: rgb(169 184 208 / 0.5) padding-box; }
.scroller:focus-visible::-webkit-scrollbar-thumb { background-color: var(--gold); }
@supports not selector(::-webkit-scrollbar) { .scroller { scrollbar-width: thin; } }

/* There's a spare column at the end, for the bars of cards that are still held. */
.sheet { position: relative; min-width: 100%; width: calc((var(--columns) + 1) * var(--pitch)); }
.line { position: relative; height: var(--row); background: linear-gradient(currentColor 0 0) center / 100% 1px no-repeat; }
.line:nth-child(odd) { background-color: rgb(255 255 255 / 0.025); }

.mark {
  all: unset;
  position: absolute;
  left: calc(var(--column) * var(--pitch));
  display: grid;
  place-items: center;
  width: var(--pitch);
  height: 100%;
  cursor: pointer;
}

/* A face takes its card's color from the color of text. */
.face {
  position: relative;
  z-index: 2;
  box-sizing: border-box;
  display: grid;
  place-items: center;
  width: calc(var(--mark-width) / 1.1);
  height: calc(var(--mark) / 1.1);
  border-radius: 2em;
  font: 700 1.1em/1 var(--font-sans);
  font-variant-numeric: tabular-nums;
}

.stamp, .disc { background: currentColor; -webkit-text-fill-color: var(--night); }
.stamp { border: 0.14em dotted var(--night); border-radius: 0; background: linear-gradient(currentColor 0 0) center / calc(100% - 0.2em) calc(100% - 0.2em) no-repeat, var(--paper); }
.ring { border: 0.17em solid; background: var(--night); }
.cross { border: 0.09em dashed; border-radius: 0.25em; background: var(--night); }
.cross::after {
  --stroke: transparent 40%, #ff4538 0 60%, transparent 0;
  content: "";
  position: absolute;
  top: -0.45em;
  right: -0.3em;
  width: 0.8em;
  height: 0.8em;
  border-radius: 50%;
  background: linear-gradient(45deg, var(--stroke)), linear-gradient(-45deg, var(--stroke)), var(--night);
}

.shapes { --mark: 1.3em; --mark-width: 1.3em; display: flex; gap: 1.1em; margin: 0; padding: 0; list-style: none; }
.shapes li { display: flex; align-items: center; gap: 0.4em; margin: 0; white-space: nowrap; }
