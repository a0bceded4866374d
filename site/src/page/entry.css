/* It keeps room for what it usually says, so the lines stay still as cards are chosen. If it needs
   more, they give it up. */
article.entry {
  --ink: #1d2440;
  grid-area: entry;
  display: grid;
  grid-template-columns: minmax(21em, max-content) minmax(0, 1fr);
  align-items: center;
  gap: 0.4em 1.4em;
  min-height: 8.5em;
  margin: 0 var(--side) var(--side);
  padding: 0.45em 1em;
  border: 0.4em solid transparent;
  border-radius: 0.35em;
  background: var(--airmail);
  box-shadow: 0 0.4em 1.4em rgb(0 0 0 / 0.5);
  color: var(--ink);
}

.subject { display: grid; gap: 0.3em; }
.entry hgroup { display: grid; gap: 0.1em 0.6em; margin: 0; }
.entry h3 { margin: 0; font: 600 1.5em/1.15 var(--font-heading); letter-spacing: 0; color: inherit; }
h3 :global(svg) { display: inline; width: 0.8em; height: 0.8em; margin-right: 0.25em; vertical-align: -0.05em; }
q, .entry .hint { margin: 0; font: italic 1.1em/1.2 var(--font-heading); color: inherit; }

.fates, .verdict { align-self: stretch; display: grid; align-content: center; margin: 0; padding: 0 0 0 1.4em; border-left: 1px solid rgb(29 36 64 / 0.3); color: inherit; }
.fates { list-style: none; font-weight: 600; }
.verdict { gap: 0.1em; }
.verdict :first-child { font-size: 1.1em; font-weight: 700; }
.fates li { display: flex; gap: 0.45em; margin: 0; }
.seal { display: block; width: 0.75em; height: 0.75em; margin-top: 0.27em; border-radius: 50%; background: currentColor; box-shadow: 0 0 0 1px var(--ink); }

@media (orientation: portrait), (max-width: 640px), (max-height: 450px) {
  article.entry { grid-template: auto 1fr / minmax(0, 1fr); align-items: start; min-height: 14.2em; padding: 0.45em 0.6em; }
  .entry h3 { font-size: 1.25em; }
  .entry hgroup { display: flex; justify-content: space-between; align-items: baseline; white-space: nowrap; }
  q { display: none; }
  .fates, .verdict { align-content: start; padding: 0.4em 0 0; border: 0; border-top: 1px solid rgb(29 36 64 / 0.3); }
}

@media (max-height: 450px) and (min-width: 641px) {
  .fates, .verdict { gap: 0.35em; }
}
