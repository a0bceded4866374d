/* It's sized in ems, so that the whole card shrinks with the window. It widens if its counts need more room.
   rooms.stet keeps room for it by the sizes here, and type_size.stet sets its type. */
.postcard {
  --ink: #1d2440;
  position: absolute;
  right: var(--margin);
  bottom: var(--margin);
  display: grid;
  grid-template-columns: 1fr auto;
  gap: 0.25em 0.6em;
  width: min-content;
  min-width: 21.5em;
  padding: 0.6em 0.8em;
  border: 0.4em solid transparent;
  border-radius: 0.35em;
  background: var(--airmail);
  box-shadow: 0 0.4em 1.4em rgb(0 0 0 / 0.5);
  color: var(--ink);
  line-height: 1.3;
  rotate: -1deg;
  pointer-events: none;
  transition: box-shadow 0.4s;
}

.postcard.opened { box-shadow: 0 0 2em rgb(255 200 100 / 0.65); }
.postcard p { grid-column: 1 / -1; margin: 0; }
h2 { margin: 0; font: 600 1.2em/1.2 var(--font-heading); color: inherit; letter-spacing: 0; }
q { grid-column: 1; margin-bottom: 0.3em; font: italic 1.1em/1.2 var(--font-heading); }

.stamp { grid-area: 1 / 2 / 3; rotate: 4deg; }
.stamp b { display: grid; place-items: center; min-width: 2.3em; height: 2.7em; outline: 2px dotted #eadfc4; outline-offset: -1px; }

/* A count's background is its club's color, which it inherits as the color of text. */
b { background: currentColor; -webkit-text-fill-color: var(--ink); font-variant-numeric: tabular-nums; }
.count-row { display: grid; margin: 0; color: inherit; min-width: max-content; grid-template-columns: 1fr repeat(6, auto); gap: 0.15em; align-items: center; white-space: nowrap; }
.count-row b { display: block; min-width: 1.85em; border-radius: 0.25em; text-align: center; }
.count-row.long b { font-size: calc(3.12em / var(--digits)); min-width: calc(0.5925em * var(--digits)); line-height: calc(0.4175 * var(--digits)); }
.count-row b.short { background: var(--ink); -webkit-text-fill-color: currentColor; box-shadow: 0 0 0 2px #c4261b; }
.postcard .fate { margin-top: 0.25em; font-weight: 600; }

.brief q, .brief .stamp { display: none; }

/* In a tall window, a long fate widens it before it takes another line. */
.postcard.upright { right: 50%; translate: 50% 0; bottom: 8px; width: max-content; max-width: min(100% - 16px, 36em); rotate: none; }
